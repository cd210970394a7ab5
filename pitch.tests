fn scale(key: Key) -> Text {
  List.filled_by(7, step => key.note(Degree { number: step + 1 }).name()).join(" ")
}

test scale {
  Key { letter: :c }                     => "C D E F G A B"
  Key { letter: :e }                     => "E F# G# A B C# D#"
  Key { letter: :f }                     => "F G A Bb C D E"
  Key { letter: :f, accidental: :sharp } => "F# G# A# B C# D# E#"
  Key { letter: :g, accidental: :flat }  => "Gb Ab Bb Cb Db Eb F"
  Key { letter: :g, accidental: :sharp } => "G# A# B# C# D# E# F##"
}

test "a flat or sharp number keeps its letter" {
  expect Key { letter: :e }.note(Degree { number: 7, accidental: :flat }).name() == "D"
  expect Key { letter: :f }.note(Degree { number: 4, accidental: :sharp }).name() == "B"

  d_flat = Key { letter: :d, accidental: :flat }
  expect d_flat.note(Degree { number: 6, accidental: :flat }).name() == "Bbb"
}
