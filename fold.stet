// Writes played bars as a repeat.

import ./bar { Bar }
import ./block { Block, Pass, ending_of, has_endings, notate, played_in, repeated }

// How played bars divide into passes. Each pass has the same `body` bars, and then an ending.
// `endings` has an item for each pass, which is the number of bars in its ending, and may be 0.
pub data Shape { body: Int, endings: List<Int> }

// Where a pass begins among the played bars.
pub spec fn pass_start(shape: Shape, pass: Int) -> Int {
  require 0 <= pass <= shape.endings.size

  shape.endings[..pass].sum(size => shape.body + size)
}

pub spec fn has_body_at(played: [Bar], body: Int, start: Int) -> Bool {
  body >= 1 and 0 <= start <= played.size - body and played[start..start + body] == played[..body]
}

// Whether a repeat of this shape could play `played`: its passes cover those bars, and all begin
// with the same body.
pub spec fn fits(played: [Bar], shape: Shape) -> Bool {
  shape.endings.size >= 2
    and pass_start(shape, shape.endings.size) == played.size
    and every pass, size in shape.endings {
      size >= 0 and has_body_at(played, shape.body, pass_start(shape, pass))
    }
}

// Returns a repeat of this shape that plays exactly `played`, or none if there isn't one. Passes
// whose endings have the same bars share one.
pub fn folded(played: [Bar], shape: Shape) -> List<Block>? {
  claim if result is some(blocks) { played_in(blocks) == played }
  claim (result is not none) == fits(played, shape)

  if not 1 <= shape.body <= played.size or shape.endings.size < 2 { return none }

  body = played[..shape.body]
  var endings = List<List<Bar>>(), passes = List<Pass>(), done = 0
  for pass, size in shape.endings {
    invariant done == pass_start(shape, pass)
    invariant every earlier in 0..pass {
      shape.endings[earlier] >= 0 and has_body_at(played, shape.body, pass_start(shape, earlier))
    }

    invariant 0 <= done <= played.size and has_endings(passes, endings.size)
    invariant repeated(body, endings, passes) == played[..done]

    if not 0 <= size <= played.size - done - body.size { return none }
    if played[done..done + body.size] != body { return none }

    ending = played[done + body.size..done + body.size + size]
    add_pass(body, edit endings, edit passes, ending)
    done += body.size + size
  }

  if done < played.size { return none }
  notate(body, endings, passes)
}

fn add_pass(body: [Bar], edit endings: List<List<Bar>>, edit passes: List<Pass>, ending: [Bar]) {
  proved require has_endings(passes, endings.size)
  claim has_endings(passes, endings.size)
  claim repeated(body, endings, passes) == repeated(body, old endings, old passes) + body + ending

  at = endings.find_where(other => other == ending) else endings.size
  if at == endings.size { endings.push(copy ending) }
  proof block.same_endings(body, endings, passes, old endings, passes)
  passes.push(at)
}
