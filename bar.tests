fn in_a(number: pitch.Number, quality: Str, bass: pitch.Number?) -> Text {
  chord = Chord { root: Degree { number }, quality, bass: bass.map(n => Degree { number: n }) }
  chord.name(Key { letter: :a }).text
}

test in_a {
  1, "", none     => "A"
  6, "m7", none   => "F#m7"
  5, "", some(7)  => "E/G#"
  2, "m", some(4) => "Bm/D"
  1, "b5", none   => "A(b5)"
  4, "#11", none  => "D(#11)"
  5, "7b9", none  => "E7b9"
  1, "♭5", none   => "A(♭5)"
  4, "♯11", none  => "D(♯11)"
  5, "7♭9", none  => "E7♭9"
  7, "°7", none   => "G#°7"
}

fn over(key: Key, root: pitch.Number, quality: Str, bass: Degree) -> Text {
  Chord { root: Degree { number: root }, quality, bass }.name(key).text
}

fn one_in_c(quality: Str, bass: pitch.Number?) -> Text {
  chord = Chord { root: Degree { number: 1 }, quality, bass: bass.map(n => Degree { number: n }) }
  chord.name(Key { letter: :c }).text
}

// A full-width or small sign is set apart too, but not every wide character is a sign.
test one_in_c {
  "＃11", none   => "C(＃11)"
  "﹟9", none    => "C(﹟9)"
  "ｂ5", some(3) => "C(ｂ5)/E"
  "7＃9", none   => "C7＃9"
  "ｍ7", none    => "Cｍ7"
  "Δ7", none     => "CΔ7"
  "ø7", none     => "Cø7"
}

const d_flat = Key { letter: :d, accidental: :flat }
const g_sharp = Key { letter: :g, accidental: :sharp }

// A bass note keeps all its flats and sharps.
test over {
  d_flat, 2, "m", Degree { number: 4 }                      => "Ebm/Gb"
  d_flat, 4, "m", Degree { number: 6, accidental: :flat }   => "Gbm/Bbb"
  d_flat, 1, "b5", Degree { number: 4, accidental: :sharp } => "Db(b5)/G"
  g_sharp, 5, "7", Degree { number: 7 }                     => "D#7/F##"
}
