// A section is a row of blocks, each of which is one plain bar or one whole repeat. This module
// says what a block looks like on the page, and what's played for it.

import ./bar { Bar }
import ./growth
import ./performance { changes_in, count_beats, total_beats }
import ./pitch { KeyChange }
import ./tally { PlayedBeats }

// The ending that a pass takes, as a position in its repeat's endings, or none for a pass that's
// just the body.
pub type Pass = Size?

// The body is written first, and then each ending, in the order that they're first played.
pub type Repeat {
  pub readonly body: List<Bar>,
  pub readonly endings: List<List<Bar>>,
  pub readonly passes: List<Pass>,
}
  claim @body.size >= 1 and @passes.size >= 2
  claim has_endings(@passes, @endings.size)

  // No ending is empty, or written but never played.
  claim every at, ending in @endings { ending.size >= 1 and @passes.has(at) }

pub type Block = plain(Bar) | repeat(Repeat)

pub spec fn has_endings(passes: [Pass], count: Int) -> Bool {
  every pass in passes {
    if pass is some(at) { at < count }
  }
}

pub spec fn ending_of(endings: [List<Bar>], pass: Pass) -> [Bar] {
  if pass is some(at) and at < endings.size { endings[at] } else { [] }
}

// What's played for a repeat: for each pass, the body and then that pass's ending.
pub spec fn repeated(body: [Bar], endings: [List<Bar>], passes: [Pass]) -> [Bar] {
  passes.flat_map(pass => body + ending_of(endings, pass))
}

pub spec fn played_for(block: Block) -> [Bar] {
  match block {
    :plain(bar) => [bar]
    :repeat(repeat) => repeated(repeat.body, repeat.endings, repeat.passes)
  }
}

pub spec fn played_in(blocks: [Block]) -> [Bar] { blocks.flat_map(block => played_for(block)) }

// What's played on a block's last pass. A plain bar has only the one.
pub spec fn last_pass(block: Block) -> [Bar] {
  :repeat(repeat) = block else return played_for(block)
  repeat.body + ending_of(repeat.endings, repeat.passes.last() else none)
}

// Whether each block ends with the same pass as it did.
pub spec fn keeps_last_passes(now: [Block], before: [Block]) -> Bool {
  now.size == before.size and every at, block in now { last_pass(block) == last_pass(before[at]) }
}

pub spec fn written_for(block: Block) -> [Bar] {
  match block {
    :plain(bar) => [bar]
    :repeat(repeat) => repeat.body + repeat.endings.flat_map(ending => ending)
  }
}

pub spec fn written_in(blocks: [Block]) -> [Bar] { blocks.flat_map(block => written_for(block)) }

// Where an ending begins among its repeat's written bars.
pub spec fn ending_start(repeat: Repeat, at: Int) -> Int {
  require 0 <= at <= repeat.endings.size

  repeat.body.size + repeat.endings[..at].flat_map(ending => ending).size
}

// Returns the bars that are played for some blocks, in order.
pub fn played(blocks: [Block]) -> List<Bar> {
  claim result == played_in(blocks)

  blocks.flat_map(block => block.played())
}

pub fn Block.played(self) -> List<Bar> {
  claim result == played_for(self)

  match self {
    :plain(bar) => [bar]
    :repeat(repeat) => play_passes(repeat.body, repeat.endings, repeat.passes)
  }
}

// Returns the key change, or none, of each bar that's played for some blocks.
pub fn key_changes(blocks: [Block]) -> List<KeyChange?> {
  claim result == changes_in(played_in(blocks))

  var changes = List<KeyChange?>()
  for block in blocks {
    match block {
      :plain(bar) => changes.push(bar.key_change)
      :repeat(repeat) => changes.append(repeat.key_changes())
    }
  }

  changes
}

fn Repeat.key_changes(self) -> List<KeyChange?> {
  claim result == changes_in(repeated(@body, @endings, @passes))

  var changes = List<KeyChange?>()
  for pass in @passes {
    changes.append(@body.map(bar => bar.key_change))
    if pass is some(at) { changes.append(@endings[at].map(bar => bar.key_change)) }
  }

  changes
}

// Returns the bars of some blocks as they stand on the page.
pub fn written(blocks: [Block]) -> List<Bar> {
  claim result == written_in(blocks)

  blocks.flat_map(block => block.written())
}

pub fn Block.written(self) -> List<Bar> {
  claim result == written_for(self)

  match self {
    :plain(bar) => [bar]
    :repeat(repeat) => {
      var bars = copy repeat.body
      for ending in repeat.endings { bars.extend(ending) }

      bars
    }
  }
}

pub fn Block.written_size(self) -> Size {
  claim result == written_for(self).size

  :repeat(repeat) = self else return 1
  var size: Size = repeat.body.size
  for ending in repeat.endings { size = tally.sum_bars(size, ending.size) }

  size
}

pub fn Block.played_size(self) -> Size {
  proved require played_for(self).size <= Size.largest()
  claim never panics
  claim result == played_for(self).size

  :repeat(repeat) = self else return 1
  var size: Size = 0
  for pass in repeat.passes { size += repeat.pass_size(pass) }

  size
}

pub fn Block.played_beats(self) -> PlayedBeats {
  claim result == total_beats(played_for(self))

  match self {
    :plain(bar) => bar.beats()
    :repeat(repeat) => repeat.played_beats()
  }
}

fn Repeat.played_beats(self) -> PlayedBeats {
  claim result == total_beats(repeated(@body, @endings, @passes))

  body = count_beats(@body)
  var beats: PlayedBeats = 0
  for pass in @passes {
    beats = tally.sum_played_beats(beats, body)
    if pass is some(at) {
      beats = tally.sum_played_beats(beats, count_beats(@endings[at]))
    }
  }

  beats
}

pub fn Repeat.pass_size(self, pass: Pass) -> Size {
  proved require if pass is some(at) { at < @endings.size }

  @body.size + if pass is some(at) { @endings[at].size } else { 0 }
}

// Returns where each ending begins among the repeat's written bars.
pub fn Repeat.ending_starts(self) -> List<Size> {
  spec written = written_for(:repeat(self))

  claim result.size == @endings.size
  claim every at, start in result { start == ending_start(self, at) }
  claim every at, start in result {
    start + @endings[at].size <= written.size
      and written[start..start + @endings[at].size] == @endings[at]
  }

  var starts = List<Size>(), start: Size = @body.size
  for at, ending in @endings {
    invariant start == ending_start(self, at)

    starts.push(start)
    start = tally.sum_bars(start, ending.size)
  }

  starts
}

// Returns the ending that holds one of the written bars after the body, and the bar's position in
// it.
fn Repeat.find_ending(self, at: Size) -> (Size, Size) {
  proved require @body.size <= at < written_for(:repeat(self)).size
  claim never panics except [tally.too_large]
  claim result.0 < @endings.size and result.1 < @endings[result.0].size
  claim ending_start(self, result.0) + result.1 == at

  starts = @ending_starts()
  prove starts.size >= 1 and starts[0] <= at
  ending = starts.find_last_where(start => start <= at) else panic("the bar is in an ending")
  (ending, at - starts[ending])
}

// Returns how many passes play one of the block's written bars.
pub fn Block.times_played(self, at: Size) -> Size {
  require at < @written_size()
  claim result == growth.times_played(self, at)

  :repeat(repeat) = self else return 1
  if at < repeat.body.size { return repeat.passes.size }
  (ending, _) = repeat.find_ending(at)
  repeat.passes.count(pass => pass == ending)
}

// Returns this block with one written bar replaced by any number of others, on every pass.
pub fn Block.with_bars(self, at: Size, bars: [Bar]) -> List<Block> {
  require at < @written_size()
  claim played_in(result).size
    == played_for(self).size + (bars.size - 1) * growth.times_played(self, at)

  :repeat(repeat) = self else return plain_blocks(bars)
  var body = copy repeat.body, endings = copy repeat.endings
  if at < body.size {
    body.replace_range(at, at + 1, copy bars)
    proof growth.with_other_body(repeat.body, body, endings, repeat.passes)
  } else {
    (ending, offset) = repeat.find_ending(at)
    endings[ending].replace_range(offset, offset + 1, copy bars)
    proof growth.with_other_ending(body, repeat.endings, ending, endings[ending], repeat.passes)
  }

  notate(body, endings, repeat.passes)
}

// Returns the body and then the ending, for each pass in turn.
fn play_passes(body: [Bar], endings: [List<Bar>], passes: [Pass]) -> List<Bar> {
  proved require has_endings(passes, endings.size)
  claim result == repeated(body, endings, passes)

  var bars = List<Bar>()
  for pass in passes {
    bars.extend(body)
    if pass is some(at) { bars.extend(endings[at]) }
  }

  bars
}

pub fn plain_blocks(bars: [Bar]) -> List<Block> {
  claim played_in(result) == bars and written_in(result) == bars

  bars.map(bar => Block.plain(bar))
}

// Returns the blocks that play `body` once for each pass, followed by that pass's ending. That's a
// repeat, unless there's no body or no second pass. Every repeat is made here, so an edit can leave
// an ending empty or unused, and it won't reach the page.
pub fn notate(body: [Bar], endings: [List<Bar>], passes: [Pass]) -> List<Block> {
  proved require has_endings(passes, endings.size)
  claim played_in(result) == repeated(body, endings, passes)
  claim if body.size >= 1 and passes.size >= 2 {
    result.size == 1 and last_pass(result[0]) == body + ending_of(endings, passes[passes.size - 1])
  }

  if body.is_empty() or passes.size < 2 { return plain_blocks(play_passes(body, endings, passes)) }

  used = used_endings(endings, passes)
  repeat = Repeat {
    body,
    endings: used.map(at => endings[at]),
    passes: passes.map(pass => renumbered(pass, used)),
  }

  proof same_endings(body, endings, passes, repeat.endings, repeat.passes)
  [:repeat(repeat)]
}

// Returns the position of each ending that has bars and is played, in the order of first use.
fn used_endings(endings: [List<Bar>], passes: [Pass]) -> List<Size> {
  proved require has_endings(passes, endings.size)
  claim every at in result {
    at < endings.size and endings[at].size >= 1 and passes.has(at)
  }

  claim every pass in passes {
    if pass is some(at) and endings[at].size >= 1 { result.has(at) }
  }

  claim every i, at in result {
    every j in 0..i { result[j] != at }
  }

  var used = List<Size>()
  for pass in passes {
    if pass is some(at) and not endings[at].is_empty() { used.push_unique(at) }
  }

  used
}

fn renumbered(pass: Pass, used: [Size]) -> Pass { used.find(try pass) }

// What's played depends on the bars of each pass's ending, and not on how the endings are numbered.
pub proof fn same_endings(
  body: [Bar],
  endings: [List<Bar>],
  passes: [Pass],
  other_endings: [List<Bar>],
  other_passes: [Pass],
) {
  require passes.size == other_passes.size
  require every i in 0..passes.size {
    ending_of(endings, passes[i]) == ending_of(other_endings, other_passes[i])
  }

  claim repeated(body, endings, passes) == repeated(body, other_endings, other_passes)
}
