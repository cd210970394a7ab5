// Links each played bar to the written bar that it's read from.

import ./bar { Bar }
import ./block {
  Block, Repeat, ending_start, played_for, played_in, repeated, written_for, written_in,
}
import ./tally

// A played bar: its position among the written bars, and its pass, which is 0 outside a repeat.
pub data Step { bar: Size, pass: Size }

// The same for claims, whose numbers have no limit.
pub spec data Visit { bar: Int, pass: Int }

pub spec fn visits(steps: [Step]) -> [Visit] {
  steps.map(step => Visit { bar: step.bar, pass: step.pass })
}

// Reading `count` bars straight through, from `first` on.
pub spec fn straight(first: Int, count: Int, pass: Int) -> [Visit] {
  range_list(first, first + count).map(bar => Visit { bar, pass })
}

// One pass through a repeat that's written at `first`: its body, and then that pass's ending.
pub spec fn pass_route(repeat: Repeat, first: Int, pass: Int) -> [Visit] {
  body = straight(first, repeat.body.size, pass)
  if 0 <= pass < repeat.passes.size
      and repeat.passes[pass] is some(at)
      and at < repeat.endings.size {
    body + straight(first + ending_start(repeat, at), repeat.endings[at].size, pass)
  } else {
    body
  }
}

pub spec fn block_route(block: Block, first: Int) -> [Visit] {
  match block {
    :plain(_) => [Visit { bar: first, pass: 0 }]
    :repeat(repeat) =>
      range_list(0, repeat.passes.size).flat_map(pass => pass_route(repeat, first, pass))
  }
}

// The way that the band goes through some blocks. It depends on where bars are written, and not on
// what they hold, so it tells equal bars apart.
pub spec fn route(blocks: [Block]) -> [Visit] {
  last = blocks.last() else return []
  before = blocks[..blocks.size - 1]
  route(before) + block_route(last, written_in(before).size)
}

// Whether following `steps` through `written`, which begins at `first`, plays `played`.
pub spec fn reads(steps: [Step], first: Int, written: [Bar], played: [Bar]) -> Bool {
  steps.size == played.size and every i, step in steps {
    first <= step.bar < first + written.size and written[step.bar - first] == played[i]
  }
}

// Returns a step for each bar that's played for some blocks.
pub fn steps(blocks: [Block]) -> List<Step> {
  claim visits(result) == route(blocks)
  claim reads(result, 0, written_in(blocks), played_in(blocks))

  var all = List<Step>(), first: Size = 0
  for at, block in blocks {
    invariant first == written_in(blocks[..at]).size
    invariant visits(all) == route(blocks[..at])

    all.append(block_steps(block, first))
    first = tally.add_bars(first, block.written_size())
  }

  all
}

fn block_steps(block: Block, first: Size) -> List<Step> {
  claim visits(result) == block_route(block, first)
  claim reads(result, first, written_for(block), played_for(block))

  match block {
    :plain(_) => [Step { bar: first, pass: 0 }]
    :repeat(repeat) => repeat_steps(repeat, first)
  }
}

fn repeat_steps(repeat: Repeat, first: Size) -> List<Step> {
  spec written = written_for(:repeat(repeat))

  claim visits(result) == block_route(:repeat(repeat), first)
  claim reads(result, first, written, played_for(:repeat(repeat)))

  starts = repeat.ending_starts()
  var all = List<Step>()
  for number, pass in repeat.passes {
    invariant reads(
      all,
      first,
      written,
      repeated(repeat.body, repeat.endings, repeat.passes[..number]),
    )

    all.append(run(first, repeat.body.size, number))
    if pass is some(at) {
      all.append(run(tally.add_bars(first, starts[at]), repeat.endings[at].size, number))
    }
  }

  all
}

fn run(first: Size, count: Size, pass: Size) -> List<Step> {
  claim visits(result) == straight(first, count, pass)

  List.filled_by(count, i => Step { bar: tally.add_bars(first, i), pass })
}

pub spec fn reaches(way: [Visit], bar: Int) -> Bool { way.any(visit => visit.bar == bar) }

// The band comes to every bar that's written.
pub proof fn route_reaches(blocks: [Block], bar: Int) {
  require 0 <= bar < written_in(blocks).size
  claim reaches(route(blocks), bar)

  before = blocks[..blocks.size - 1]
  first = written_in(before).size
  if bar < first {
    route_reaches(before, bar)
  } else if blocks[blocks.size - 1] is :repeat(repeat) {
    repeat_reaches(repeat, first, bar, repeat.endings.size)
  }
}

// It comes to a repeat's body on the first pass, and to each of its first `count` endings on a pass
// that takes it.
proof fn repeat_reaches(repeat: Repeat, first: Int, bar: Int, count: Int) {
  require 0 <= count <= repeat.endings.size and first <= bar < first + ending_start(repeat, count)
  decreases count
  claim reaches(block_route(:repeat(repeat), first), bar)

  if count == 0 {
    prove pass_route(repeat, first, 0)[bar - first].bar == bar
    pass_reaches(repeat, first, bar, 0)
  } else if bar < first + ending_start(repeat, count - 1) {
    repeat_reaches(repeat, first, bar, count - 1)
  } else if repeat.passes.find_where(pass => pass is some(at) and at == count - 1) is some(pass) {
    prove pass_route(repeat, first, pass)[
      repeat.body.size + bar - first - ending_start(repeat, count - 1)
    ].bar == bar

    // The bar is on that pass, so it's on the way through the whole repeat.
    pass_reaches(repeat, first, bar, pass)
  }
}

proof fn pass_reaches(repeat: Repeat, first: Int, bar: Int, pass: Int) {
  require 0 <= pass < repeat.passes.size and reaches(pass_route(repeat, first, pass), bar)
  claim reaches(block_route(:repeat(repeat), first), bar)
}
