// Writes played bars as a repeat.

import ./bar { Bar }
import ./block { Block, Pass, has_endings, notate, played_in, repeated }
import ./performance { restates, restates_all }

// How played bars divide into passes. Each pass has the same `body` bars, and then an ending.
// `endings` has an item for each pass, which is the number of bars in its ending, and may be 0.
pub data Shape { body: Int, endings: List<Int> }

// A repeat, and whether it plays a key change on some pass that had none.
pub data Folded { blocks: List<Block>, adds_key_change: Bool }

// Where a pass begins among the played bars.
pub spec fn pass_start(shape: Shape, pass: Int) -> Int {
  require 0 <= pass <= shape.endings.size

  shape.endings[..pass].sum(size => shape.body + size)
}

// A later pass may leave out the `to` key change that the first one opens with.
pub spec fn has_body_at(played: [Bar], body: Int, start: Int) -> Bool {
  body >= 1
    and 0 <= start <= played.size - body
    and restates(played[0], played[start])
    and played[start + 1..start + body] == played[1..body]
}

// Whether a repeat of this shape could play `played`: its passes cover those bars, and all begin
// with the same body.
pub spec fn fits(played: [Bar], shape: Shape) -> Bool {
  shape.endings.size >= 2
    and pass_start(shape, shape.endings.size) == played.size
    and every pass, size in shape.endings {
      size >= 0 and has_body_at(played, shape.body, pass_start(shape, pass))
    }
}

// The same, with no key change left out.
pub spec fn fits_exactly(played: [Bar], shape: Shape) -> Bool {
  fits(played, shape)
    and every pass in 0..shape.endings.size { played.get(pass_start(shape, pass)) == played.get(0) }
}

// `played`, with each of its first `count` passes beginning just as the first does.
pub spec fn opened_alike(played: [Bar], shape: Shape, count: Int) -> [Bar] {
  claim result.size == played.size

  if not 0 < count <= shape.endings.size { return played }
  earlier = opened_alike(played, shape, count - 1)
  start = pass_start(shape, count - 1)
  if 0 <= start < played.size { earlier.with_item_at(start, played[0]) } else { earlier }
}

// Returns a repeat of this shape that plays `played`, or none if there isn't one. If `played` opens
// with a `to` key change, the repeat plays it on every pass, even those that left it out. Passes
// whose endings have the same bars share one.
pub fn folded(played: [Bar], shape: Shape) -> Folded? {
  claim (result is not none) == fits(played, shape)
  claim if result is some(repeat) {
    played_in(repeat.blocks) == opened_alike(played, shape, shape.endings.size)
      and restates_all(played_in(repeat.blocks), played)
      and repeat.adds_key_change == not fits_exactly(played, shape)
      and (repeat.adds_key_change or played_in(repeat.blocks) == played)
  }

  if not 1 <= shape.body <= played.size or shape.endings.size < 2 { return none }

  body = played[..shape.body]
  var endings = List<List<Bar>>(), passes = List<Pass>(), done = 0, adds_key_change = false
  for pass, size in shape.endings {
    invariant done == pass_start(shape, pass)
    invariant every earlier in 0..pass {
      shape.endings[earlier] >= 0 and has_body_at(played, shape.body, pass_start(shape, earlier))
    }

    invariant repeated(body, endings, passes) + played[done..] == opened_alike(played, shape, pass)
    invariant restates_all(repeated(body, endings, passes), played[..done])
    invariant adds_key_change or repeated(body, endings, passes) == played[..done]
    invariant adds_key_change
      == any earlier in 0..pass { played.get(pass_start(shape, earlier)) != played.get(0) }

    if not 0 <= size <= played.size - done - body.size { return none }
    if played[done + 1..done + body.size] != body[1..] { return none }
    if played[done] != body[0] {
      if not leaves_out_key(played[done], body[0]) { return none }
      adds_key_change = true
    }

    ending = played[done + body.size..done + body.size + size]
    add_pass(body, edit endings, edit passes, ending)
    done += body.size + size
  }

  if done < played.size { return none }
  Folded { blocks: notate(body, endings, passes), adds_key_change }
}

// Only a `to` key change can be left out, since a `by` would climb on every pass.
fn leaves_out_key(later: Bar, first: Bar) -> Bool {
  first.key_change is some(:to(_)) and later.key_change is none and later.slots == first.slots
}

fn add_pass(body: [Bar], edit endings: List<List<Bar>>, edit passes: List<Pass>, ending: [Bar]) {
  proved require has_endings(passes, endings.size)
  claim has_endings(passes, endings.size)
  claim repeated(body, endings, passes) == repeated(body, old endings, old passes) + body + ending

  at = endings.find_where(other => other == ending) else endings.size
  if at == endings.size { endings.push(copy ending) }
  proof block.same_endings(body, endings, passes, old endings, passes)
  passes.push(at)
}
