// A section of a song, and the edits that are made inside one. Bars are given by their position
// among the section's written bars, which this module turns into blocks.

import ./bar { Bar }
import ./block { Block, Pass, Repeat, notate, played_for, played_in, written_for, written_in }
import ./fold { Folded, Shape }
import ./growth { holder }
import ./performance { total_beats }
import ./pitch { KeyChange }
import ./problem { Problem }
import ./split
import ./tally { PlayedBeats }

// What a section plays in place of bars of its own. `source` is the position of an ordinary
// section, which is one that isn't a recall. A key change replaces any on the first played bar.
pub data Recall { source: Size, key_change: KeyChange? = none }

pub data Section { name: Text, blocks: List<Block> = [], recall: Recall? = none }

// A fold that's been worked out, but not yet made: a repeat to replace the blocks `from..to`.
pub data FoldPlan { from: Size, to: Size, repeat: Folded }

// Returns whether some bytes can be a section's name, which is whether they're UTF-8. Any other
// call stops on a name that isn't, but this one takes any bytes, and touches no chart.
export fn is_section_name(name: [u8]) -> Bool {
  claim never panics
  claim never allocates

  name.utf8() is not none
}

// Refuses to add more played bars than the song has `room` for. An edit calls this after its other
// checks, and before it takes memory for what it adds.
pub fn check_room(added: i128, room: Size) fails Problem {
  if added > room { fail :too_many_bars }
}

// Whether `count` written bars, from `first` on, are just those of the blocks `from..to`.
pub spec fn are_blocks(blocks: [Block], first: Int, count: Int, from: Int, to: Int) -> Bool {
  claim if result { first + count <= written_in(blocks).size }

  0 <= from < to <= blocks.size
    and written_in(blocks[..from]).size == first
    and written_in(blocks[..to]).size == first + count
}

// Returns the position of the block that begins at a written bar. One past the last bar counts as
// one past the last block.
fn Section.boundary(self, bar: Int) -> Size fails Problem {
  claim if succeeds {
    result <= @blocks.size and written_in(@blocks[..result]).size == bar
  }

  claim every at in 0..=@blocks.size {
    if written_in(@blocks[..at]).size == bar { succeeds and result == at }
  }

  proof written_grows(@blocks)
  if bar < 0 { fail :no_such_bar }

  var left = bar
  for at, block in @blocks {
    invariant left >= 0 and left + written_in(@blocks[..at]).size == bar

    if left == 0 { return at }
    left -= block.written_size()
    if left < 0 { fail :inside_repeat }
  }

  if left > 0 { fail :no_such_bar }
  @blocks.size
}

// Returns the blocks that hold `count` written bars, from `first` on, as a start and an end.
fn Section.blocks_holding(self, first: Int, count: Int) -> (Size, Size) fails Problem {
  claim never fails :too_many_bars
  claim never fails :changes_key
  claim if succeeds { are_blocks(@blocks, first, count, result.0, result.1) }
  claim every to in 0..=@blocks.size {
    every from in 0..to {
      if are_blocks(@blocks, first, count, from, to) and first + count <= Size.largest() {
        succeeds and result.0 == from and result.1 == to
      }
    }
  }

  if count < 1 { fail :no_such_bar }
  end = first.checked_add(count) else fail :no_such_bar
  (@boundary(first), @boundary(end))
}

// Returns the block that holds a written bar, and the bar's position among that block's.
pub fn Section.find_written(self, bar: Int) -> (Size, Size) fails Problem {
  claim succeeds == (0 <= bar < written_in(@blocks).size)
  claim if succeeds {
    result.0 < @blocks.size
      and result.1 < written_for(@blocks[result.0]).size
      and written_in(@blocks[..result.0]).size + result.1 == bar
      and holder(@blocks, bar) is some((block, offset))
      and block == @blocks[result.0]
      and offset == result.1
  }

  if bar < 0 { fail :no_such_bar }

  var left = bar
  for at, block in @blocks {
    invariant left >= 0 and written_in(@blocks[..at]).size + left == bar

    size = block.written_size()
    if left < size { return (at, left) }
    left -= size
  }

  fail :no_such_bar
}

// Returns the repeat that holds a written bar, and its position among the blocks.
fn Section.find_repeat(self, bar: Int) -> (Size, Repeat) fails Problem {
  claim never fails :too_many_bars
  claim if succeeds {
    result.0 < @blocks.size and @blocks[result.0] == :repeat(result.1)
  }

  claim if succeeds {
    holder(@blocks, bar) is some((:repeat(repeat), _)) and repeat == result.1
  }

  (at, _) = @find_written(bar)
  :repeat(repeat) = @blocks[at] else fail :no_repeat
  (at, repeat)
}

// A list keeps its capacity, so without shrinking, every section could take the memory of the
// longest song.
fn Section.replace_blocks(edit self, from: Int, to: Int, take blocks: List<Block>) {
  spec before = old @blocks

  require 0 <= from <= to <= @blocks.size
  claim played_in(@blocks)
    == played_in(before[..from]) + played_in(blocks) + played_in(before[to..])
  claim played_in(before)
    == played_in(before[..from]) + played_in(before[from..to]) + played_in(before[to..])

  is_shorter = blocks.size < to - from
  @blocks.replace_range(from, to, blocks)
  if is_shorter { @blocks.shrink_to_fit() }
}

pub fn Section.add_bars(edit self, before: Int, bars: [Bar], room: Size) fails Problem {
  spec added = bars.size

  claim if succeeds {
    played_in(@blocks).size == played_in(old @blocks).size + added and added <= room
  }

  claim if fails :too_many_bars { added > room }

  at = @boundary(before)
  check_room(bars.size, room)
  @replace_blocks(at, at, block.plain_blocks(bars))
}

// Removes the bars from `first` on, and returns them as a section of their own.
pub fn Section.split_off(edit self, first: Int, name: Str) -> Section fails Problem {
  rest = @blocks.split_off(@boundary(first))
  @blocks.shrink_to_fit()
  Section { name, blocks: rest }
}

pub fn Section.written_bar(self, bar: Int) -> Bar fails Problem {
  (at, offset) = @find_written(bar)
  @blocks[at].written()[offset]
}

pub fn Section.replace_bar(edit self, bar: Int, bars: [Bar], room: Size) fails Problem {
  spec added = growth.by_replacing(old @blocks, bar, bars.size)

  claim if succeeds {
    played_in(@blocks).size == played_in(old @blocks).size + added and added <= room
  }

  claim if fails :too_many_bars { added > room }

  (at, offset) = @find_written(bar)
  check_room((bars.size - 1) * @blocks[at].times_played(offset), room)
  @replace_blocks(at, at + 1, @blocks[at].with_bars(offset, bars))
}

pub fn Section.add_repeat(edit self, first: Int, count: Int, passes: Int, room: Size)
    fails Problem {
  spec added = (passes - 1) * count

  claim if succeeds {
    played_in(@blocks).size == played_in(old @blocks).size + added and added <= room
  }

  claim if fails :too_many_bars { added > room }

  (from, to) = @blocks_holding(first, count)
  if @blocks[from..to].any(block => block is :repeat(_)) { fail :nested_repeat }
  if passes < 2 { fail :too_few_passes }
  check_room((passes - 1) * count, room)

  body = block.written(@blocks[from..to])
  proof growth.with_one_ending(body, [], List<Pass>.filled(passes, none), none)
  proof growth.plain_plays_written(@blocks[from..to])
  prove body.size == count
  @replace_blocks(from, to, notate(body, [], List<Pass>.filled(passes, none)))
}

pub fn Section.remove_repeat(edit self, bar: Int) fails Problem {
  claim played_in(@blocks).size <= played_in(old @blocks).size

  (at, _) = @find_repeat(bar)
  proof growth.plays_all_written(@blocks[at..at + 1])
  @replace_blocks(at, at + 1, block.plain_blocks(@blocks[at].written()))
}

pub fn Section.set_passes(edit self, bar: Int, count: Int, room: Size) fails Problem {
  spec added = growth.by_passes(old @blocks, bar, count)

  claim if succeeds {
    played_in(@blocks).size == played_in(old @blocks).size + added and added <= room
  }

  claim if fails :too_many_bars { added > room }
  claim block.keeps_last_passes(@blocks, old @blocks)

  (at, repeat) = @find_repeat(bar)
  if count < 2 { fail :too_few_passes }

  // Only more passes can be too many, and only fewer can drop an ending.
  last = repeat.passes.size - 1
  check_room((count - repeat.passes.size) * repeat.pass_size(repeat.passes[last - 1]), room)

  var passes = List<Pass>.filled_by(count - 1, pass => repeat.passes[min(pass, last - 1)])
  passes.push(repeat.passes[last])
  for ending in 0..repeat.endings.size {
    if not passes.has(ending) { fail :ending_in_use }
  }

  proof growth.with_other_passes(repeat, passes)
  @replace_blocks(at, at + 1, notate(repeat.body, repeat.endings, passes))
}

pub fn Section.set_ending(edit self, bar: Int, chosen: [Int], bars: [Bar], room: Size)
    fails Problem {
  spec more = growth.by_ending(old @blocks, bar, chosen, bars.size)

  claim if succeeds {
    played_in(@blocks).size == played_in(old @blocks).size + more and more <= room
  }

  claim if fails :too_many_bars { more > room }

  (at, repeat) = @find_repeat(bar)
  if chosen.is_empty() { fail :no_such_pass }

  var passes = copy repeat.passes
  for done, pass in chosen {
    invariant passes.size == repeat.passes.size
    invariant every i in 0..passes.size {
      if chosen[..done].has(i) {
        passes[i] == repeat.endings.size
      } else {
        passes[i] == repeat.passes[i]
      }
    }

    if not 0 <= pass < passes.size { fail :no_such_pass }
    passes[pass] = repeat.endings.size
  }

  // A pass may be chosen twice, so this goes by the passes that changed.
  var added: i128 = 0
  for number, pass in repeat.passes {
    invariant added == growth.on_passes(repeat, number, chosen, bars.size)
    invariant block.repeated(repeat.body, repeat.endings + [bars], passes[..number]).size
      == block.repeated(repeat.body, repeat.endings, repeat.passes[..number]).size + added

    if passes[number] != pass {
      added += repeat.body.size + bars.size - repeat.pass_size(pass)
    }
  }

  check_room(added, room)
  @replace_blocks(at, at + 1, notate(repeat.body, repeat.endings + [copy bars], passes))
}

pub fn Section.unfold(edit self, bar: Int) fails Problem {
  claim played_in(@blocks) == played_in(old @blocks)

  (at, _) = @find_repeat(bar)
  @replace_blocks(at, at + 1, block.plain_blocks(@blocks[at].played()))
}

// Works out how to fold `count` written bars, from `first` on. Making the fold is a step of its
// own, since it takes the whole song to tell whether that would change a key.
pub fn Section.plan_fold(self, first: Int, count: Int, shape: Shape) -> FoldPlan fails Problem {
  claim if succeeds { are_blocks(@blocks, first, count, result.from, result.to) }
  claim every to in 0..=@blocks.size {
    every from in 0..to {
      if are_blocks(@blocks, first, count, from, to) and first + count <= Size.largest() {
        succeeds == fold.fits(played_in(@blocks[from..to]), shape)
          and if succeeds { result.from == from and result.to == to }
      }
    }
  }

  (from, to) = @blocks_holding(first, count)
  repeat = fold.folded(block.played(@blocks[from..to]), shape) else fail :not_repeated
  FoldPlan { from, to, repeat }
}

pub fn Section.fold(edit self, take plan: FoldPlan) {
  require plan.from <= plan.to <= @blocks.size

  @replace_blocks(plan.from, plan.to, plan.repeat.blocks)
}

pub fn Section.played_size(self) -> Size {
  proved require played_in(@blocks).size <= Size.largest()
  claim never panics
  claim result == played_in(@blocks).size

  var size: Size = 0
  for block in @blocks { size += block.played_size() }

  size
}

pub fn Section.played_beats(self) -> PlayedBeats {
  claim result == total_beats(played_in(@blocks))

  var beats: PlayedBeats = 0
  for block in @blocks { beats = tally.sum_played_beats(beats, block.played_beats()) }

  beats
}

// Returns the block that has one of the section's played bars, and the bar's position among those
// that are played for that block.
fn Section.find_played(self, position: Size) -> (Size, Size) {
  proved require position < played_in(@blocks).size <= Size.largest()
  claim result.0 < @blocks.size and result.1 < played_for(@blocks[result.0]).size
  claim played_in(@blocks[..result.0]).size + result.1 == position

  var left = position
  for at, block in @blocks {
    // `left` is the bar's position among those that are played from this block on.
    invariant played_in(@blocks[..at]).size + left == position

    size = block.played_size()
    if left < size { return (at, left) }
    left -= size
  }

  panic("the bar is played in the section")
}

pub fn Section.played_bar(self, position: Size) -> Bar {
  proved require position < played_in(@blocks).size <= Size.largest()
  claim result == played_in(@blocks)[position]

  (at, offset) = @find_played(position)
  split.played_bar(@blocks[at], offset)
}

pub fn Section.set_played_bar(edit self, position: Size, bar: Bar) {
  proved require position < played_in(@blocks).size <= Size.largest()
  claim played_in(@blocks) == played_in(old @blocks).with_item_at(position, bar)

  (at, offset) = @find_played(position)
  @replace_blocks(at, at + 1, split.with_played_bar(@blocks[at], offset, bar))
}

// Puts a key change on the first played bar, if there is one, and on no other pass.
pub fn Section.open_with(edit self, change: KeyChange) {
  proved require played_in(@blocks).size <= Size.largest()
  claim played_in(@blocks) == performance.opened_by(change, played_in(old @blocks))

  if @played_size() == 0 { return }
  first = @played_bar(0)
  if first.key_change != change { @set_played_bar(0, Bar { ..first, key_change: change }) }
}

// Returns whether a recall of this section that had `change` would be taken back to the key that
// the section opens in.
pub fn Section.drops_back(self, change: KeyChange) -> Bool {
  claim result == performance.drops_back(change, played_in(@blocks))

  changes = block.key_changes(@blocks)
  opening = changes.first() else return false
  opening is some(:to(_)) and opening != change and changes[1..].has(opening)
}

// Every block has a written bar, so no two begin at the same one.
proof fn written_grows(blocks: [Block]) {
  claim every to in 0..=blocks.size {
    every from in 0..to {
      written_in(blocks[..from]).size < written_in(blocks[..to]).size
    }
  }

  if blocks.size > 0 { written_grows(blocks[..blocks.size - 1]) }
}
