// What a host needs in order to print a section: its written bars, and the signs that go on them.

import ./bar { Bar }
import ./block { Repeat }
import ./section { Section }

// The bracket over an ending's `size` bars, and the passes that take it, in rising order.
pub data EndingBracket { first: Size, size: Size, passes: List<Size> }

// A repeat covers `size` written bars, from `first` on. The last of them are its endings, if it
// has any, and the rest are its body.
pub data RepeatSigns { first: Size, size: Size, passes: Size, endings: List<EndingBracket> }

// Each `first` in `repeats` is a position in `bars`.
pub data SectionLayout { name: Text, bars: List<Bar>, repeats: List<RepeatSigns> }

pub fn of_section(section: Section) -> SectionLayout {
  claim result.bars == block.written_in(section.blocks)

  var repeats = List<RepeatSigns>(), first = 0
  for part in section.blocks {
    if part is :repeat(repeat) { repeats.push(signs(repeat, first)) }
    first += part.written_size()
  }

  SectionLayout { name: section.name, bars: block.written(section.blocks), repeats }
}

fn signs(repeat: Repeat, first: Size) -> RepeatSigns {
  var endings = List<EndingBracket>(), size = repeat.body.size
  for ending in repeat.endings {
    endings.push(EndingBracket { first: first + size, size: ending.size, passes: [] })
    size += ending.size
  }

  for number, pass in repeat.passes {
    if pass is some(at) { endings[at].passes.push(number) }
  }

  RepeatSigns { first, size, passes: repeat.passes.size, endings }
}
