import ./layout
import ./notation { bars, one_bar }
import ./section { Section }

// Plays a b7 at one position in "|: 1 4 [0,1,2] 5 [3] 2m [4] 6m :|x5".
fn changed_at(at: Size) -> Text {
  [repeat] = notate(bars("1 4"), [bars("5"), bars("2m"), bars("6m")], [0, 0, 0, 1, 2])
    else panic("no repeat")
  blocks = with_played_bar(repeat, at, one_bar("b7"))
  notation.section_text(layout.of_section(Section { name: "", blocks }))
}

// A change to the body takes that pass out of the repeat.
test changed_at {
  0  => "b7 4 5 |: 1 4 [0,1] 5 [2] 2m [3] 6m :|x4"
  4  => "1 4 5 1 b7 5 |: 1 4 [0] 5 [1] 2m [2] 6m :|x3"
  6  => "|: 1 4 [0,1] 5 :|x2 b7 4 5 |: 1 4 [0] 2m [1] 6m :|x2"
  13 => "|: 1 4 [0,1,2] 5 [3] 2m :|x4 1 b7 6m"
}

test "a change to a shared ending gives that pass its own" {
  expect changed_at(5) == "|: 1 4 [0,2] 5 [1] b7 [3] 2m [4] 6m :|x5"
}

test "an ending that's played once is changed where it stands" {
  expect changed_at(11) == "|: 1 4 [0,1,2] 5 [3] b7 [4] 6m :|x5"
}
