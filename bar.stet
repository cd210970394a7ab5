// What's written in a bar, and what it's called in a key.

import ./pitch { Degree, Key, KeyChange, Note, note_text }
import ./tally

// A chord in numbers. `quality` is what follows the root in its name, such as "m7" or "sus4", and
// is empty for a major triad. `bass` is the number under the slash, which also counts from the key.
pub data Chord { root: Degree, quality: Text = "", bass: Degree? = none }

pub type Beats = u32 where it >= 1

// A chord and how long it's held. With no chord, it's a rest (N.C.).
pub data Slot { chord: Chord?, beats: Beats }

// A bar is as long as its slots, so bars in different meters need no other mark. A key change takes
// effect on the bar's first beat.
pub data Bar { slots: List<Slot>, key_change: KeyChange? = none }
  where not slots.is_empty(), "a bar needs a chord or a rest"

// Returns the bar's length in beats. Like any call, this one stops if its argument breaks a type's
// rule. It touches no chart, so a host can use it to try out a bar that a user has typed.
export fn Bar.beats(self) -> Int {
  claim never panics except [tally.too_large]
  claim result == @slots.sum(slot => Int(slot.beats))

  var beats = 0
  for slot in @slots { beats = tally.sum_beats(beats, slot.beats) }

  beats
}

// A chord in letters. `text` is its whole name, such as "F#m7/C#", with its notes in ASCII. The
// other fields are for a host that sets its own sharps, flats and superscripts.
pub data ChordName { text: Text, root: Note, quality: Text, bass: Note? }

// A chord in print: its root, its quality, and any bass note after a slash.
pub spec fn printed(root: Note, quality: [u8], bass: Note?) -> [u8] {
  set_apart = if begins_with_sign(quality) { ['('] + quality + [')'] } else { quality }
  slash = if bass is some(note) { ['/'] + note_text(note.letter, note.sharps) } else { [] }
  note_text(root.letter, root.sharps) + set_apart + slash
}

// Whether a player would take the start of `text` for a sign on the note before it.
pub spec fn begins_with_sign(text: [u8]) -> Bool {
  text.starts_with("b")
    or text.starts_with("#")
    or text.starts_with("♭")
    or text.starts_with("♯")
    or text.starts_with("♮")
    or text.starts_with("𝄫")
    or text.starts_with("𝄪")
    or text.starts_with("＃")
    or text.starts_with("ｂ")
    or text.starts_with("﹟")
}

// Whether `name` is `chord` in `key`, both in its parts and in its text.
pub spec fn names_chord(name: ChordName, key: Key, chord: Chord) -> Bool {
  has_bass = match chord.bass {
    some(degree) => name.bass is some(note) and pitch.spells(note, key, degree)
    none => name.bass is none
  }

  pitch.spells(name.root, key, chord.root)
    and name.quality == chord.quality
    and has_bass
    and name.text == printed(name.root, name.quality, name.bass)
}

// Returns the chord's name in a key.
export fn Chord.name(self, key: Key) -> ChordName {
  claim never panics
  claim names_chord(result, key, self)

  // **Nothing after the root makes it read as another note.**
  claim not begins_with_sign(
    result.text.bytes[note_text(result.root.letter, result.root.sharps).size..]
  )

  root = key.note(@root)
  bass = @bass.map(degree => key.note(degree))
  ChordName { text: chord_text(root, @quality, bass), root, quality: @quality, bass }
}

const accidental_signs: List<Text> = ["b", "#", "♭", "♯", "♮", "𝄫", "𝄪", "＃", "ｂ", "﹟"]

fn chord_text(root: Note, quality: Str, bass: Note?) -> Text {
  claim result == printed(root, quality, bass)

  var text = root.name()

  // Without the parentheses, a C with a flat five would read as a C flat power chord.
  looks_like_accidental = accidental_signs.any(sign => quality.starts_with(sign))
  if looks_like_accidental { text.add("({quality})") } else { text.add(quality) }

  if bass is some(note) { text.add("/{note.name()}") }
  text
}
