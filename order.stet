// Links each played bar to the written bar that it's read from.

import ./bar { Bar }
import ./block {
  Block, Repeat, ending_start, played_for, played_in, repeated, written_for, written_in,
}
import ./tally

// A played bar: its position among the written bars, and its pass, which is 0 outside a repeat.
pub data Step { bar: Size, pass: Size }

// The same for claims, whose numbers have no limit.
pub spec data Visit { bar: Int, pass: Int }

pub spec fn visits(steps: [Step]) -> [Visit] {
  steps.map(step => Visit { bar: step.bar, pass: step.pass })
}

// Reading `count` bars straight through, from `first` on.
pub spec fn straight(first: Int, count: Int, pass: Int) -> [Visit] {
  range_list(first, first + count).map(bar => Visit { bar, pass })
}

// One pass through a repeat that's written at `first`: its body, and then that pass's ending.
pub spec fn pass_route(repeat: Repeat, first: Int, pass: Int) -> [Visit] {
  body = straight(first, repeat.body.size, pass)
  if 0 <= pass < repeat.passes.size
      and repeat.passes[pass] is some(at)
      and at < repeat.endings.size {
    body + straight(first + ending_start(repeat, at), repeat.endings[at].size, pass)
  } else {
    body
  }
}

pub spec fn block_route(block: Block, first: Int) -> [Visit] {
  match block {
    :plain(_) => [Visit { bar: first, pass: 0 }]
    :repeat(repeat) =>
      range_list(0, repeat.passes.size).flat_map(pass => pass_route(repeat, first, pass))
  }
}

// The way that the band goes through some blocks. It depends on where bars are written, and not on
// what they hold, so it tells equal bars apart.
pub spec fn route(blocks: [Block]) -> [Visit] {
  last = blocks.last() else return []
  before = blocks[..blocks.size - 1]
  route(before) + block_route(last, written_in(before).size)
}

// Whether going this way through `written`, which begins at `first`, plays `played`.
pub spec fn reads(way: [Visit], first: Int, written: [Bar], played: [Bar]) -> Bool {
  way.size == played.size and every i, visit in way {
    first <= visit.bar < first + written.size and written[visit.bar - first] == played[i]
  }
}

// `count` written bars, from `first` on, that are read straight through on one pass. A pass has at
// most two runs, however many bars it has.
pub data Run { first: Size, count: Size, pass: Size }

pub spec fn through(runs: [Run]) -> [Visit] {
  runs.flat_map(run => straight(run.first, run.count, run.pass))
}

// Returns a step for each bar that's played for some blocks.
pub fn steps(blocks: [Block]) -> List<Step> {
  claim visits(result) == route(blocks)
  claim reads(visits(result), 0, written_in(blocks), played_in(blocks))

  var all = List<Step>()
  for run in runs(blocks) { all.append(run.steps()) }

  all
}

fn Run.steps(self) -> List<Step> {
  claim visits(result) == straight(@first, @count, @pass)

  List.filled_by(@count, i => Step { bar: tally.sum_bars(@first, i), pass: @pass })
}

// Returns the written bar that's read for the played bar at `position`.
pub fn written_at(blocks: [Block], position: Size) -> Size {
  proved require position < played_in(blocks).size
  claim position < route(blocks).size and result == route(blocks)[position].bar

  all = runs(blocks)
  var left = position
  for at, run in all {
    invariant through(all[..at]).size + left == position

    if left < run.count { return tally.sum_bars(run.first, left) }
    left -= run.count
  }

  panic("the bar is played in the blocks")
}

// Returns the runs that are played for some blocks, in order.
pub fn runs(blocks: [Block]) -> List<Run> {
  claim through(result) == route(blocks)
  claim reads(through(result), 0, written_in(blocks), played_in(blocks))

  var all = List<Run>(), first: Size = 0
  for at, block in blocks {
    invariant first == written_in(blocks[..at]).size

    all.append(block_runs(block, first))
    first = tally.sum_bars(first, block.written_size())
  }

  all
}

fn block_runs(block: Block, first: Size) -> List<Run> {
  claim through(result) == block_route(block, first)
  claim reads(through(result), first, written_for(block), played_for(block))

  match block {
    :plain(_) => [Run { first, count: 1, pass: 0 }]
    :repeat(repeat) => repeat_runs(repeat, first)
  }
}

fn repeat_runs(repeat: Repeat, first: Size) -> List<Run> {
  spec written = written_for(:repeat(repeat))

  claim through(result) == block_route(:repeat(repeat), first)
  claim reads(through(result), first, written, played_for(:repeat(repeat)))

  starts = repeat.ending_starts()
  var all = List<Run>()
  for number, pass in repeat.passes {
    invariant reads(
      through(all),
      first,
      written,
      repeated(repeat.body, repeat.endings, repeat.passes[..number]),
    )

    all.push(Run { first, count: repeat.body.size, pass: number })
    if pass is some(at) {
      start = tally.sum_bars(first, starts[at])
      all.push(Run { first: start, count: repeat.endings[at].size, pass: number })
    }
  }

  all
}

pub spec fn reaches(way: [Visit], bar: Int) -> Bool { way.any(visit => visit.bar == bar) }

// The band comes to every bar that's written.
pub proof fn route_reaches(blocks: [Block], bar: Int) {
  require 0 <= bar < written_in(blocks).size
  claim reaches(route(blocks), bar)

  before = blocks[..blocks.size - 1]
  first = written_in(before).size
  if bar < first {
    route_reaches(before, bar)
  } else if blocks[blocks.size - 1] is :repeat(repeat) {
    repeat_reaches(repeat, first, bar, repeat.endings.size)
  }
}

// It comes to a repeat's body on the first pass, and to each of its first `count` endings on a pass
// that takes it.
proof fn repeat_reaches(repeat: Repeat, first: Int, bar: Int, count: Int) {
  require 0 <= count <= repeat.endings.size and first <= bar < first + ending_start(repeat, count)
  decreases count
  claim reaches(block_route(:repeat(repeat), first), bar)

  if count == 0 {
    prove pass_route(repeat, first, 0)[bar - first].bar == bar
    pass_reaches(repeat, first, bar, 0)
  } else if bar < first + ending_start(repeat, count - 1) {
    repeat_reaches(repeat, first, bar, count - 1)
  } else if repeat.passes.find_where(pass => pass is some(at) and at == count - 1) is some(pass) {
    prove pass_route(repeat, first, pass)[
      repeat.body.size + bar - first - ending_start(repeat, count - 1)
    ].bar == bar

    // The bar is on that pass, so it's on the way through the whole repeat.
    pass_reaches(repeat, first, bar, pass)
  }
}

proof fn pass_reaches(repeat: Repeat, first: Int, bar: Int, pass: Int) {
  require 0 <= pass < repeat.passes.size and reaches(pass_route(repeat, first, pass), bar)
  claim reaches(block_route(:repeat(repeat), first), bar)
}
