// Links each played bar to the written bar that it's read from.

import ./bar { Bar }
import ./block { Block, Repeat, played_for, played_in, repeated, written_for, written_in }

// A played bar: its position among the written bars, and its pass, which is 0 outside a repeat.
pub data Step { bar: Size, pass: Size }

// Whether following `steps` through `written` plays `played`.
pub spec fn reads(steps: [Step], written: [Bar], played: [Bar]) -> Bool {
  steps.size == played.size
    and every i, step in steps { step.bar < written.size and written[step.bar] == played[i] }
}

// Returns a step for each bar that's played for some blocks.
pub fn steps(blocks: [Block]) -> List<Step> {
  claim reads(result, written_in(blocks), played_in(blocks))

  var all = List<Step>(), first = 0
  for at, block in blocks {
    invariant first == written_in(blocks[..at]).size
    invariant reads(all, written_in(blocks[..at]), played_in(blocks[..at]))

    all.append(block_steps(block).map(step => Step { ..step, bar: first + step.bar }))
    first += block.written_size()
  }

  all
}

fn block_steps(block: Block) -> List<Step> {
  claim reads(result, written_for(block), played_for(block))

  match block {
    :plain(_) => [Step { bar: 0, pass: 0 }]
    :repeat(repeat) => repeat_steps(repeat)
  }
}

fn repeat_steps(repeat: Repeat) -> List<Step> {
  spec written = written_for(:repeat(repeat))

  claim reads(result, written, played_for(:repeat(repeat)))

  starts = repeat.ending_starts()
  var all = List<Step>()
  for number, pass in repeat.passes {
    invariant reads(all, written, repeated(repeat.body, repeat.endings, repeat.passes[..number]))

    all.append(run(0, repeat.body.size, number))
    if pass is some(at) { all.append(run(starts[at], repeat.endings[at].size, number)) }
  }

  all
}

fn run(first: Size, count: Size, pass: Size) -> List<Step> {
  List.filled_by(count, i => Step { bar: first + i, pass })
}
