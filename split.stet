// Changes what's played on just one pass, by splitting that pass from the rest of its repeat.

import ./bar { Bar }
import ./block { Block, Repeat, notate, played_for, played_in, repeated }

// Returns blocks that play as `block` does, but with `bar` for the played bar at `at`. That bar
// gets a written bar of its own, which no other pass reads.
pub fn with_played_bar(block: Block, at: Size, bar: Bar) -> List<Block> {
  proved require at < played_for(block).size
  claim played_in(result) == played_for(block).with_item_at(at, bar)

  :repeat(repeat) = block else return [:plain(bar)]
  (pass, offset) = find_pass(repeat, at)
  var bars = pass_bars(repeat, pass)
  bars[offset] = bar

  if offset < repeat.body.size { return with_pass_written_out(repeat, pass, bars) }

  // The body is the same as ever, so only the ending has to be split.
  with_own_ending(repeat, pass, bars[repeat.body.size..])
}

// Returns the bar that's played at `at` in a block.
pub fn played_bar(block: Block, at: Size) -> Bar {
  proved require at < played_for(block).size
  claim result == played_for(block)[at]

  match block {
    :plain(bar) => bar
    :repeat(repeat) => {
      (pass, offset) = find_pass(repeat, at)
      pass_bars(repeat, pass)[offset]
    }
  }
}

spec fn played_before(repeat: Repeat, pass: Int) -> [Bar] {
  require 0 <= pass <= repeat.passes.size

  repeated(repeat.body, repeat.endings, repeat.passes[..pass])
}

spec fn played_on(repeat: Repeat, pass: Int) -> [Bar] {
  require 0 <= pass < repeat.passes.size

  repeat.body + block.ending_of(repeat.endings, repeat.passes[pass])
}

spec fn played_after(repeat: Repeat, pass: Int) -> [Bar] {
  require 0 <= pass < repeat.passes.size

  repeated(repeat.body, repeat.endings, repeat.passes[pass + 1..])
}

// Returns the pass that has the played bar at `at`, and the bar's position in that pass.
fn find_pass(repeat: Repeat, at: Size) -> (Size, Size) {
  proved require at < played_for(:repeat(repeat)).size
  claim result.0 < repeat.passes.size and result.1 < played_on(repeat, result.0).size
  claim played_before(repeat, result.0).size + result.1 == at

  var left = at
  for number, pass in repeat.passes {
    invariant left >= 0 and played_before(repeat, number).size + left == at

    size = repeat.pass_size(pass)
    if left < size { return (number, left) }
    left -= size
  }

  panic("the bar is played in the repeat")
}

fn pass_bars(repeat: Repeat, pass: Size) -> List<Bar> {
  require pass < repeat.passes.size
  claim result == played_on(repeat, pass)

  if repeat.passes[pass] is some(at) { repeat.body + repeat.endings[at] } else { repeat.body }
}

// The passes on each side stay repeats, if there are at least two of them.
fn with_pass_written_out(repeat: Repeat, pass: Size, bars: [Bar]) -> List<Block> {
  require pass < repeat.passes.size
  claim played_in(result) == played_before(repeat, pass) + bars + played_after(repeat, pass)

  before = notate(repeat.body, repeat.endings, repeat.passes[..pass])
  after = notate(repeat.body, repeat.endings, repeat.passes[pass + 1..])
  before + block.plain_blocks(bars) + after
}

fn with_own_ending(repeat: Repeat, pass: Size, ending: [Bar]) -> List<Block> {
  require pass < repeat.passes.size
  claim played_in(result)
    == played_before(repeat, pass) + (repeat.body + ending) + played_after(repeat, pass)

  endings = repeat.endings + [copy ending]
  var passes = copy repeat.passes
  passes[pass] = repeat.endings.size

  proof {
    block.same_endings(repeat.body, endings, passes[..pass], repeat.endings, repeat.passes[..pass])
    block.same_endings(
      repeat.body,
      endings,
      passes[pass + 1..],
      repeat.endings,
      repeat.passes[pass + 1..],
    )
  }

  notate(repeat.body, endings, passes)
}
