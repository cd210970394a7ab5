import ./notation { bars }

const c = Key { letter: :c }
const b_flat = Key { letter: :b, accidental: :flat }
const c_sharp = Key { letter: :c, accidental: :sharp }
const g_flat = Key { letter: :g, accidental: :flat }

fn names(numbers: Str, home: Key) -> Text {
  name_bars(bars(numbers), home)
    .map(bar => bar.slots.map(slot => slot.chord?.text else "N.C.").join("_"))
    .join(" ")
}

test names {
  "", c                          => ""
  "1 4_5 x 6m", b_flat           => "Bb Eb_F N.C. Gm"
  "1 5 by2:1 5", c               => "C G D A"
  "1 by2:1 by2:1 to1:1", c       => "C D E C"
  "1 to2:1 to2:1", c             => "C D D"
  "1 byb2:1 4 byb2:1 4", c       => "C Db Gb D G"
  "1 byb2:1 4", b_flat           => "Bb B E"
  "1 to5:1 to4:1 to1:1", c_sharp => "C# Ab F# C#"
  "1 byb2:1 by7:1", g_flat       => "Gb G Gb"
  "1 by#4:1 tob5:1", c           => "C F# Gb"
}

test "a key change never leads to a key with more than six sharps or flats, except home" (
  change: pitch.KeyChange,
  home: Key,
  current: Key,
) {
  usual = "Gb Db Ab Eb Bb F C G D A E B F#"
  key = change.new_key(home, current)
  expect key == home or usual.words().has(key.name())
}

test "running time counts rests and short bars, and rounds only once" {
  short = Bar { slots: [Slot { chord: none, beats: 2 }] }
  expect running_time(count_beats(bars("1 4_5 x") + [short]), 120) == 7s
  expect running_time(count_beats(bars("1 1 1 1 1 1 1")), 7) == 4m
  expect running_time(count_beats([]), 120) == 0s
}

test "a time that's too long to hold is none" {
  longest = Bar { slots: [Slot { chord: none, beats: u32.max_value() }] }
  expect running_time(count_beats(List.filled(4, longest)), 1) is not none
  expect running_time(count_beats(List.filled(5, longest)), 1) is none
  expect running_time(count_beats(List.filled(500, longest)), 1) is none
}
