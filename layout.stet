// What a host needs in order to print a section: its written bars, and the signs that go on them.

import ./bar { Bar }
import ./block { Repeat, ending_start, written_for, written_in }
import ./order { Visit, block_route, pass_route, route, straight }
import ./section { Recall, Section }
import ./tally

// The bracket over an ending's `size` bars, and the passes that take it, in rising order.
pub data EndingBracket { first: Size, size: Size, passes: List<Size> }

// A repeat covers `size` written bars, from `first` on. The last of them are its endings, if it
// has any, and the rest are its body.
pub data RepeatSigns { first: Size, size: Size, passes: Size, endings: List<EndingBracket> }

// Each `first` in `repeats` is a position in `bars`. A recall has no bars or repeats.
pub data SectionLayout {
  name: Text,
  bars: List<Bar>,
  repeats: List<RepeatSigns>,
  recall: Recall? = none,
}

// What a player reads on one pass: up to the first bracket, and then the bracket that lists the
// pass.
pub spec fn read_pass(repeat: RepeatSigns, pass: Int) -> [Visit] {
  body_size = if repeat.endings.first() is some(ending) {
    ending.first - repeat.first
  } else {
    repeat.size
  }

  body = straight(repeat.first, body_size, pass)
  bracket = repeat.endings.find_where(ending => ending.passes.any(listed => listed == pass))
    else return body
  body + straight(repeat.endings[bracket].first, repeat.endings[bracket].size, pass)
}

pub spec fn read_repeat(repeat: RepeatSigns) -> [Visit] {
  range_list(0, repeat.passes).flat_map(pass => read_pass(repeat, pass))
}

// What a player reads in the first `size` bars of a section, going by nothing but the printed
// signs.
pub spec fn read_signs(repeats: [RepeatSigns], size: Int) -> [Visit] {
  last = repeats.last() else return straight(0, size, 0)
  end = last.first + last.size
  read_signs(repeats[..repeats.size - 1], last.first)
    + read_repeat(last)
    + straight(end, size - end, 0)
}

pub fn of_section(section: Section) -> SectionLayout {
  claim result.name == section.name and result.bars == written_in(section.blocks)
  claim result.recall == section.recall
  claim read_signs(result.repeats, result.bars.size) == route(section.blocks)

  var repeats = List<RepeatSigns>(), first: Size = 0
  for at, block in section.blocks {
    invariant first == written_in(section.blocks[..at]).size
    invariant if repeats.last() is some(last) { last.first + last.size <= first }
    invariant read_signs(repeats, first) == route(section.blocks[..at])

    size = block.written_size()
    if block is :repeat(repeat) { repeats.push(signs(repeat, first, size)) }
    first = tally.sum_bars(first, size)
  }

  SectionLayout {
    name: section.name,
    bars: block.written(section.blocks),
    repeats,
    recall: section.recall,
  }
}

// Whether `brackets` are over the repeat's endings, and each lists those of the first `passes`
// passes that take it.
spec fn are_brackets(brackets: [EndingBracket], repeat: Repeat, first: Int, passes: Int) -> Bool {
  brackets.size == repeat.endings.size
    and passes <= repeat.passes.size
    and every at, bracket in brackets {
      bracket.first == first + ending_start(repeat, at)
        and bracket.size == repeat.endings[at].size
        and (every pass in bracket.passes { pass < passes and repeat.passes[pass] == at })
        and every pass in 0..passes {
          if repeat.passes[pass] == at { bracket.passes.has(pass) }
        }
    }
}

fn signs(repeat: Repeat, first: Size, size: Size) -> RepeatSigns {
  proved require size == written_for(:repeat(repeat)).size
  claim result.first == first and result.size == written_for(:repeat(repeat)).size
  claim read_repeat(result) == block_route(:repeat(repeat), first)

  starts = repeat.ending_starts()
  var endings = List.filled_by(starts.size, at => EndingBracket {
    first: tally.sum_bars(first, starts[at]),
    size: repeat.endings[at].size,
    passes: [],
  })

  for number, pass in repeat.passes {
    // Each pass so far is on the bracket of its ending.
    invariant are_brackets(endings, repeat, first, number)

    if pass is some(at) { endings[at].passes.push(number) }
  }

  marks = RepeatSigns { first, size, passes: repeat.passes.size, endings }
  proof signs_lead_the_way(marks, repeat)
  marks
}

proof fn signs_lead_the_way(marks: RepeatSigns, repeat: Repeat) {
  require marks.passes == repeat.passes.size and marks.size == written_for(:repeat(repeat)).size
  require are_brackets(marks.endings, repeat, marks.first, marks.passes)
  claim read_repeat(marks) == block_route(:repeat(repeat), marks.first)

  prove every pass in 0..marks.passes {
    read_pass(marks, pass) == pass_route(repeat, marks.first, pass)
  }
}
