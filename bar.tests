import ./notation { one_bar }

const a = Key { letter: :a }
const c = Key { letter: :c }
const d_flat = Key { letter: :d, accidental: :flat }
const g_sharp = Key { letter: :g, accidental: :sharp }

fn name_in(key: Key, numbers: Str) -> Text {
  chord = one_bar(numbers).slots[0].chord else panic("not a chord")
  chord.name(key).text
}

test name_in {
  a, "1"           => "A"
  a, "6m7"         => "F#m7"
  a, "5/7"         => "E/G#"
  a, "2m/4"        => "Bm/D"
  a, "1b5"         => "A(b5)"
  a, "4#11"        => "D(#11)"
  a, "57b9"        => "E7b9"
  a, "1♭5"         => "A(♭5)"
  a, "4♯11"        => "D(♯11)"
  a, "57♭9"        => "E7♭9"
  a, "7°7"         => "G#°7"

  // A full-width or small sign is set apart too, but not every wide character is a sign.
  c, "1＃11"       => "C(＃11)"
  c, "1﹟9"        => "C(﹟9)"
  c, "1ｂ5/3"      => "C(ｂ5)/E"
  c, "17＃9"       => "C7＃9"
  c, "1ｍ7"        => "Cｍ7"
  c, "1Δ7"         => "CΔ7"
  c, "1ø7"         => "Cø7"

  // A bass note keeps all its flats and sharps.
  d_flat, "2m/4"   => "Ebm/Gb"
  d_flat, "4m/b6"  => "Gbm/Bbb"
  d_flat, "1b5/#4" => "Db(b5)/G"
  g_sharp, "57/7"  => "D#7/F##"
}
