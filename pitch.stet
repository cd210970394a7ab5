// Turns scale numbers into notes.
//
// Spelling is done on the line of fifths (… Bb F C G D A E B F# …), where C is 0 and each step to
// the right is a fifth higher. Unlike a count of semitones, it tells F# from Gb, and moving by an
// interval is still just an addition.

pub table Letter | semitones: Int | fifths: Int | symbol: Str {
  c              | 0              | 0           | "C"
  d              | 2              | 2           | "D"
  e              | 4              | 4           | "E"
  f              | 5              | -1          | "F"
  g              | 7              | 1           | "G"
  a              | 9              | 3           | "A"
  b              | 11             | 5           | "B"
}

// `natural` comes first, so that it's what a C initializer gets by leaving the field out.
pub table Accidental | sharps: Int {
  natural            | 0
  flat               | -1
  sharp              | 1
}

// A key, named by the note that's its 1. Numbers always count up that note's major scale.
pub data Key { letter: Letter, accidental: Accidental = :natural }

pub type Number = Int where 1 <= it <= 7

// A step of the scale, such as 4 or b7.
pub data Degree { number: Number, accidental: Accidental = :natural }

// Negative for flats, so B double flat has -2. The most is three, as for #7 in G#.
pub type Sharps = Int where -3 <= it <= 3

// A spelled note.
pub data Note { letter: Letter, sharps: Sharps }

// A change of key, which makes a degree the new 1. `by` counts from the key in force, so `by` 2
// goes up a whole step each time that it's played. `to` counts from the key that the song began in,
// so `to` 1 goes back there.
pub type KeyChange = by(Degree) | to(Degree)

const letters_by_fifths: [Letter; 7] = [:f, :c, :g, :d, :a, :e, :b]

fn Key.fifths(self) -> Int { @letter.fifths + 7 * @accidental.sharps }

table major_scale_fifths(number: Number) -> Int {
  1 => 0
  2 => 2
  3 => 4
  4 => -1
  5 => 1
  6 => 3
  7 => 5
}

fn Degree.fifths(self) -> Int { major_scale_fifths(@number) + 7 * @accidental.sharps }

fn note_at(fifths: Int) -> Note {
  // From F triple flat to B triple sharp.
  require -22 <= fifths <= 26

  from_f = fifths + 1
  Note { letter: letters_by_fifths[from_f.floor_mod(7)], sharps: from_f.floor_div(7) }
}

// How many semitones a step of the major scale is above its 1.
pub spec fn major_scale_semitones(number: Int) -> Int {
  if number <= 3 { 2 * (number - 1) } else { 2 * (number - 1) - 1 }
}

// The piano key, from 0 for C to 11 for B, that `degree` stands for in `key`.
pub spec fn pitch_of(key: Key, degree: Degree) -> Int {
  above = major_scale_semitones(degree.number) + degree.accidental.sharps
  (key.letter.semitones + key.accidental.sharps + above).floor_mod(12)
}

// Whether `note` has the letter that's reached by counting up from the key's, and the right pitch.
pub spec fn spells(note: Note, key: Key, degree: Degree) -> Bool {
  Int(note.letter) == (Int(key.letter) + degree.number - 1).floor_mod(7)
    and (note.letter.semitones + note.sharps).floor_mod(12) == pitch_of(key, degree)
    and -3 <= note.sharps <= 3
}

// Returns the note that a degree stands for in this key.
pub fn Key.note(self, degree: Degree) -> Note {
  claim spells(result, self, degree)

  note_at(@fifths() + degree.fifths())
}

// A note in print: its letter, and then a sign for each sharp or flat.
pub spec fn note_text(letter: Letter, sharps: Int) -> [u8] {
  signs = if sharps < 0 { repeated_byte('b', -sharps) } else { repeated_byte('#', sharps) }
  ["CDEFGAB"[Int(letter)]] + signs
}

// Returns the note's name in ASCII, such as "F#" or "Bbb".
pub fn Note.name(self) -> Text {
  claim result == note_text(@letter, @sharps)

  sign = if @sharps < 0 { "b" } else { "#" }
  "{@letter.symbol}{sign.repeat(@sharps.abs())}"
}

// Whether a note is the name of a major key that has at most six sharps or flats.
pub spec fn is_usual_key(letter: Letter, sharps: Int) -> Bool {
  match sharps {
    -1 => letter is :g | :d | :a | :e | :b
    0 => true
    1 => letter is :f
    else => false
  }
}

// Returns the key after this change, in a song that began in `home` and is now in `current`.
pub fn KeyChange.new_key(self, home: Key, current: Key) -> Key {
  spec tonic = Degree { number: 1 }
  spec counted = match self {
    :by(degree) => current.note(degree)
    :to(degree) => home.note(degree)
  }

  claim pitch_of(result, tonic) == match self {
    :by(degree) => pitch_of(current, degree)
    :to(degree) => pitch_of(home, degree)
  }

  // The opening pitch has the opening key's name. Any other has a usual name, which is the one
  // that's reached by counting, if that's usual.
  claim if pitch_of(result, tonic) == pitch_of(home, tonic) {
    result == home
  } else if is_usual_key(counted.letter, counted.sharps) {
    result.letter == counted.letter and result.accidental.sharps == counted.sharps
  } else {
    is_usual_key(result.letter, result.accidental.sharps)
  }

  var fifths = match self {
    :by(degree) => current.fifths() + degree.fifths()
    :to(degree) => home.fifths() + degree.fifths()
  }

  // Twelve fifths come back to the same pitch, so these only choose how the key is spelled.
  if (fifths - home.fifths()).floor_mod(12) == 0 { return home }
  if fifths > 6 { fifths = 6 - (6 - fifths).floor_mod(12) }
  if fifths < -6 { fifths = (fifths + 6).floor_mod(12) - 6 }

  note = note_at(fifths)
  accidental: Accidental = if note.sharps < 0 {
    :flat
  } else if note.sharps > 0 {
    :sharp
  } else {
    :natural
  }

  Key { letter: note.letter, accidental }
}

// Returns a bar's key, from any key change on it and the `current` key before it.
pub fn next_key(change: KeyChange?, home: Key, current: Key) -> Key {
  if change is some(made) { made.new_key(home, current) } else { current }
}

// Returns the key's name in ASCII, such as "Eb".
export fn Key.name(self) -> Text {
  claim never panics
  claim result == note_text(@letter, @accidental.sharps)

  note_at(@fifths()).name()
}
