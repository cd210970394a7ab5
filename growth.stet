// How many played bars each edit adds to a section, for the claims about the song's limit. Each
// number is negative for an edit that shortens the song, and 0 if there's no such bar or repeat.

import ./bar { Bar }
import ./block { Block, Pass, Repeat, ending_of, ending_start, repeated, written_for }

// The block that holds a written bar, and the bar's position among that block's.
pub spec fn holder(blocks: [Block], bar: Int) -> (Block, Int)? {
  first = blocks.first() else return none
  size = written_for(first).size
  if bar < size { (first, bar) } else { holder(blocks[1..], bar - size) }
}

// Replacing a written bar with `count` others.
pub spec fn by_replacing(blocks: [Block], bar: Int, count: Int) -> Int {
  (block, offset) = holder(blocks, bar) else return 0
  (count - 1) * times_played(block, offset)
}

// How many passes play one of a block's written bars.
pub spec fn times_played(block: Block, at: Int) -> Int {
  :repeat(repeat) = block else return 1
  if at < repeat.body.size { return repeat.passes.size }
  repeat.passes.count(pass => {
    pass is some(ending)
      and ending < repeat.endings.size
      and ending_start(repeat, ending) <= at < ending_start(repeat, ending + 1)
  })
}

// Giving `count` passes to the repeat that holds a bar.
pub spec fn by_passes(blocks: [Block], bar: Int, count: Int) -> Int {
  (:repeat(repeat), _) = holder(blocks, bar) else return 0
  before_last(repeat, count)
}

// The same for a repeat, whose passes are added or dropped just before its last.
pub spec fn before_last(repeat: Repeat, count: Int) -> Int {
  earlier = repeat.passes[..repeat.passes.size - 1]
  if count < repeat.passes.size {
    return -repeated(repeat.body, repeat.endings, earlier[max(count - 1, 0)..]).size
  }

  ending = ending_of(repeat.endings, earlier[earlier.size - 1])
  (count - repeat.passes.size) * (repeat.body.size + ending.size)
}

// Giving the `chosen` passes an ending of `size` bars, in the repeat that holds a bar.
pub spec fn by_ending(blocks: [Block], bar: Int, chosen: [Int], size: Int) -> Int {
  (:repeat(repeat), _) = holder(blocks, bar) else return 0
  on_passes(repeat, repeat.passes.size, chosen, size)
}

// The same, on just the first `count` passes.
pub spec fn on_passes(repeat: Repeat, count: Int, chosen: [Int], size: Int) -> Int {
  require 0 <= count <= repeat.passes.size
  decreases count

  if count == 0 { return 0 }
  last = count - 1
  added = if chosen.has(last) {
    size - ending_of(repeat.endings, repeat.passes[last]).size
  } else {
    0
  }

  on_passes(repeat, last, chosen, size) + added
}

// Each pass plays the body once.
pub proof fn with_other_body(body: [Bar], other: [Bar], endings: [List<Bar>], passes: [Pass]) {
  claim repeated(other, endings, passes).size
    == repeated(body, endings, passes).size + (other.size - body.size) * passes.size

  if passes.size > 0 {
    with_other_body(body, other, endings, passes[..passes.size - 1])
  }
}

// An ending is played once for each pass that takes it.
pub proof fn with_other_ending(
  body: [Bar],
  endings: [List<Bar>],
  at: Size,
  other: List<Bar>,
  passes: [Pass],
) {
  require at < endings.size
  claim repeated(body, endings.with_item_at(at, other), passes).size
    == repeated(body, endings, passes).size
      + (other.size - endings[at].size) * passes.count(pass => pass == at)

  if passes.size > 0 {
    with_other_ending(body, endings, at, other, passes[..passes.size - 1])
  }
}

// Passes that share an ending, or have none, each play as many bars.
pub proof fn with_one_ending(body: [Bar], endings: [List<Bar>], passes: [Pass], shared: Pass) {
  require every pass in passes { pass == shared }
  claim repeated(body, endings, passes).size
    == (body.size + ending_of(endings, shared).size) * passes.size

  if passes.size > 0 {
    with_one_ending(body, endings, passes[..passes.size - 1], shared)
  }
}

// A repeat grows by just the passes that are added before its last, or shrinks by those dropped.
pub proof fn with_other_passes(repeat: Repeat, passes: [Pass]) {
  spec was = repeat.passes

  require passes.size >= 2 and passes[passes.size - 1] == was[was.size - 1]
  require every i in 0..passes.size - 1 { passes[i] == was[min(i, was.size - 2)] }

  claim repeated(repeat.body, repeat.endings, passes).size
    == repeated(repeat.body, repeat.endings, was).size + before_last(repeat, passes.size)

  kept = min(passes.size, was.size) - 1
  added = passes[kept..passes.size - 1]
  with_one_ending(repeat.body, repeat.endings, added, was[was.size - 2])
  prove passes == was[..kept] + added + [was[was.size - 1]]
}

// Blocks play at least as many bars as they have on the page.
pub proof fn plays_all_written(blocks: [Block]) {
  claim block.written_in(blocks).size <= block.played_in(blocks).size

  if blocks.size > 0 { plays_all_written(blocks[..blocks.size - 1]) }
  if blocks.last() is some(:repeat(repeat)) {
    plays_endings(repeat.body, repeat.endings, repeat.passes, repeat.endings.size)
  }
}

// That's because each of the first `count` endings is on some pass.
proof fn plays_endings(body: [Bar], endings: [List<Bar>], passes: [Pass], count: Int) {
  require 0 <= count <= endings.size and passes.size >= 1
  require every at in 0..count { passes.has(at) }
  decreases count
  claim repeated(body, endings[..count], passes).size
    >= body.size + endings[..count].flat_map(ending => ending).size

  if count > 0 {
    plays_endings(body, endings, passes, count - 1)
    with_other_ending(body, endings[..count], count - 1, [], passes)
    block.same_endings(
      body,
      endings[..count - 1],
      passes,
      endings[..count].with_item_at(count - 1, []),
      passes,
    )
  }
}

// Without a repeat, each written bar is played once.
pub proof fn plain_plays_written(blocks: [Block]) {
  require every block in blocks { block is :plain(_) }
  claim block.played_in(blocks) == block.written_in(blocks)
}
