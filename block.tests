import ./notation { bars }

test "each pass plays the body and then its own ending" {
  blocks = notate(bars("1 4"), [bars("5"), bars("2m 5")], [0, 1, none, 0])
  expect played(blocks) == bars("1 4 5  1 4 2m 5  1 4  1 4 5")
  expect written(blocks) == bars("1 4 5 2m 5")
}

test "endings are written in the order that they're first played" {
  expect written(notate(bars("1"), [bars("4"), bars("5")], [1, 0, 1])) == bars("1 5 4")
}

test "an ending that's empty or never played is left off the page" {
  [:repeat(repeat)] = notate(bars("1"), [[], bars("4"), bars("5")], [0, 2]) else panic("no repeat")
  expect repeat.endings == [bars("5")] and repeat.passes == [none, 0]
}

test "without a body or a second pass, the bars are written plain" {
  endings = [bars("4"), bars("5")]
  expect notate(bars("1"), endings, [1]) == plain_blocks(bars("1 5"))
  expect notate([], endings, [0, 1, 0]) == plain_blocks(bars("4 5 4"))
  expect notate(bars("1"), endings, []).is_empty()
}
