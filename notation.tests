// A short way to write bars in tests, such as "1 4_5 by2:6m". Spaces separate bars, and `_` splits
// a bar's four beats between two chords. A prefix such as `byb2:` or `to1:` is a key change.

import ./bar { Bar, Beats, Chord, Slot }
import ./layout { SectionLayout }
import ./pitch { Accidental, Degree, KeyChange, Number }

// Returns the degree at the start of `text`, and what follows it.
fn read_degree(text: Str) -> (Degree, Str) {
  accidental: Accidental = match text[0] {
    'b' => :flat
    '#' => :sharp
    else => :natural
  }

  at = if accidental is :natural { 0 } else { 1 }
  number = Number.of(Int(text[at]) - '0') else panic("not a degree")
  (Degree { number, accidental }, text[at + 1..])
}

fn read_slot(text: Str, beats: Beats) -> Slot {
  if text == "x" { return Slot { chord: none, beats } }
  (root, quality) = read_degree(text)
  Slot { chord: Chord { root, quality }, beats }
}

pub fn one_bar(text: Str) -> Bar {
  (prefix, rest) = text.cut(':')
  if rest is some(chords) {
    degree = read_degree(prefix[2..]).0
    change: KeyChange = if prefix.starts_with("by") { :by(degree) } else { :to(degree) }
    return Bar { ..one_bar(chords), key_change: change }
  }

  (first, second) = text.cut('_')
  if second is some(chord) {
    return Bar { slots: [read_slot(first, 2), read_slot(chord, 2)] }
  }

  Bar { slots: [read_slot(first, 4)] }
}

pub fn bars(text: Str) -> List<Bar> { text.words().map(word => one_bar(word)) }

fn degree_text(degree: Degree) -> Text {
  "{["b", "", "#"][degree.accidental.sharps + 1]}{degree.number}"
}

fn bar_text(bar: Bar) -> Text {
  change = match bar.key_change {
    some(:by(degree)) => "by{degree_text(degree)}:"
    some(:to(degree)) => "to{degree_text(degree)}:"
    none => ""
  }

  chords = bar.slots.map(slot => {
    slot.chord.map(chord => "{degree_text(chord.root)}{chord.quality}") else "x"
  })

  change + chords.join("_")
}

// Shows a section as in "|: 1 4 [0,1] 5 [2] 1 :|x3", where brackets list an ending's passes.
pub fn page(section: SectionLayout) -> Text {
  var words = section.bars.map(bar => bar_text(bar))
  for repeat in section.repeats {
    words[repeat.first].insert(0, "|: ")
    words[repeat.first + repeat.size - 1].add(" :|x{repeat.passes}")
    for ending in repeat.endings {
      words[ending.first].insert(0, "[{ending.passes.map(pass => "{pass}").join(",")}] ")
    }
  }

  words.join(" ")
}
