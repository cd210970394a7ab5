// A short way to write bars in tests, such as "1 4_5 by2:6m". Spaces separate bars, and `_` splits
// a bar's four beats between two chords. A prefix such as `byb2:` or `to1:` is a key change. A
// chord may have a bass note and its own number of beats, as in "5/7*3".

import ./bar { Bar, Beats, Chord, Slot }
import ./layout { SectionLayout }
import ./pitch { Accidental, Degree, KeyChange, Number }

// Returns the degree at the start of `text`, and what follows it.
fn read_degree(text: Str) -> (Degree, Str) {
  accidental: Accidental = match text[0] {
    'b' => :flat
    '#' => :sharp
    else => :natural
  }

  at = if accidental is :natural { 0 } else { 1 }
  number = Number.of(Int(text[at]) - '0') else panic("not a degree")
  (Degree { number, accidental }, text[at + 1..])
}

fn read_slot(text: Str, usual_beats: Beats) -> Slot {
  (chord, count) = text.cut('*')
  beats =
    count.map(digits => Beats(u32(digits.to_int() else panic("not a count")))) else usual_beats
  if chord == "x" { return Slot { chord: none, beats } }

  (upper, bass) = chord.cut('/')
  (root, quality) = read_degree(upper)
  Slot { chord: Chord { root, quality, bass: bass.map(degree => read_degree(degree).0) }, beats }
}

pub fn one_bar(text: Str) -> Bar {
  (prefix, rest) = text.cut(':')
  if rest is some(chords) {
    degree = read_degree(prefix[2..]).0
    change: KeyChange = if prefix.starts_with("by") { :by(degree) } else { :to(degree) }
    return Bar { ..one_bar(chords), key_change: change }
  }

  (first, second) = text.cut('_')
  if second is some(chord) {
    return Bar { slots: [read_slot(first, 2), read_slot(chord, 2)] }
  }

  Bar { slots: [read_slot(first, 4)] }
}

pub fn bars(text: Str) -> List<Bar> { text.words().map(word => one_bar(word)) }

// Bars that are easy to take for one another. Each differs from some other in just one respect.
pub table Lookalike | text: Str {
  even              | "4_5"
  uneven            | "4*3_5*1"
  short             | "4_5*1"
  swapped           | "5_4"
  flat              | "4_b5"
  minor             | "4_5m"
  inverted          | "4_5/7"
  other_bass        | "4_5/2"
  flat_bass         | "4_5/b7"
  rest              | "4_x"
  half              | "4*2"
  lifted            | "by2:4_5"
  higher            | "by3:4_5"
  moved             | "to2:4_5"
}

fn degree_text(degree: Degree) -> Text {
  "{["b", "", "#"][degree.accidental.sharps + 1]}{degree.number}"
}

fn chord_text(chord: Chord) -> Text {
  bass = chord.bass.map(degree => "/{degree_text(degree)}") else ""
  "{degree_text(chord.root)}{chord.quality}{bass}"
}

fn change_text(change: KeyChange?) -> Text {
  match change {
    some(:by(degree)) => "by{degree_text(degree)}:"
    some(:to(degree)) => "to{degree_text(degree)}:"
    none => ""
  }
}

fn bar_text(bar: Bar) -> Text {
  chords = bar.slots.map(slot => {
    beats = if Int(slot.beats) * bar.slots.size == 4 { "" } else { "*{slot.beats}" }
    (slot.chord.map(chord => chord_text(chord)) else "x") + beats
  })

  change_text(bar.key_change) + chords.join("_")
}

// Shows a section as in "|: 1 4 [0,1] 5 [2] 1 :|x3", where brackets list an ending's passes. A
// recall of section 2 is shown as "(2)", after any key change.
pub fn section_text(section: SectionLayout) -> Text {
  if section.recall is some(recall) { return "{change_text(recall.key_change)}({recall.source})" }

  var words = section.bars.map(bar => bar_text(bar))
  for repeat in section.repeats {
    words[repeat.first].insert(0, "|: ")
    words[repeat.first + repeat.size - 1].add(" :|x{repeat.passes}")
    for ending in repeat.endings {
      words[ending.first].insert(0, "[{ending.passes.map(pass => "{pass}").join(",")}] ")
    }
  }

  words.join(" ")
}
