fn in_a(number: pitch.Number, quality: Str, bass: pitch.Number?) -> Text {
  chord = Chord { root: Degree { number }, quality, bass: bass.map(n => Degree { number: n }) }
  chord.name(Key { letter: :a }).text
}

test in_a {
  1, "", none     => "A"
  6, "m7", none   => "F#m7"
  5, "", some(7)  => "E/G#"
  2, "m", some(4) => "Bm/D"
  1, "b5", none   => "A(b5)"
  4, "#11", none  => "D(#11)"
  5, "7b9", none  => "E7b9"
}
