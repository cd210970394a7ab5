// A named part of a song, and the edits that are made inside one. Bars are given by their position
// among the section's written bars, which this module turns into blocks.

import ./bar { Bar }
import ./block { Block, played_in }
import ./problem { Problem }

pub data Section { name: Text, blocks: List<Block> = [] }

// Returns the position of the block that begins at a written bar. One past the last bar counts as
// one past the last block.
fn Section.boundary(self, bar: Int) -> Size fails Problem {
  claim if succeeds { result <= @blocks.size }

  if bar < 0 { fail :no_such_bar }

  var left = bar
  for at, block in @blocks {
    if left == 0 { return at }
    left -= block.written_size()
    if left < 0 { fail :inside_repeat }
  }

  if left > 0 { fail :no_such_bar }
  @blocks.size
}

pub fn Section.add_bars(edit self, before: Int, bars: [Bar]) fails Problem {
  at = @boundary(before)
  @blocks.replace_range(at, at, block.plain_blocks(bars))
}
