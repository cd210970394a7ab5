import ./bar { Bar }
import ./charts { at, chart_of, in_g, listed, page, titles }
import ./fold { Shape }
import ./notation { bars, one_bar }
import ./numchart { Chart, Link, Passage }
import ./pitch { Degree, Key, KeyChange }

fn change(text: Str) -> KeyChange? { one_bar("{text}:1").key_change }

test "a recall plays its source's repeats, endings and key changes, as they're edited" {
  var chart = chart_of(["", "6m"])
  expect chart.add_recall("Again", 0) == 2
  expect in_g(chart) == "Em"

  chart.add_bars(at(0, 0), bars("1"))
  chart.add_repeat(at(0, 0), 1, 2)
  chart.set_ending(at(0, 0), [1], bars("by2:5"))
  expect page(chart) == "|: 1 [1] by2:5 :|x2 / 6m / (0)" and titles(chart) == "A B Again"
  expect in_g(chart) == "G G E F#m A A F#" and chart.running_time(120) == 14s
  expect chart.order()[6] == Link { written: at(0, 1), pass: 1, playing: 2 }
  expect chart.plays_of(at(0, 0)) == [0, 1, 4, 5]
  expect chart.layout()[2].bars.is_empty() and chart.layout()[2].repeats.is_empty()
}

test "a pass that's added to a source is played in its recall, in the recall's key" {
  var chart = chart_of(["1 4", "by2:(0)"])
  chart.add_repeat(at(0, 0), 2, 2)
  for pass, ending in ["5", "1"] { chart.set_ending(at(0, 0), [pass], bars(ending)) }

  chart.set_passes(at(0, 0), 3)
  expect page(chart) == "|: 1 4 [0,1] 5 [2] 1 :|x3 / by2:(0)"
  expect in_g(chart) == "G C D G C D G C G A D E A D E A D A"
  expect chart.plays_of(at(0, 2)) == [2, 5, 11, 14] and chart.running_time(120) == 36s
}

test "a recall of a recall, or a copy of one, has the same source" {
  var chart = chart_of(["5", "1 4", "(1)", "(2)"])
  expect chart.copy_section(3) == 4 and chart.copy_section(1) == 5
  chart.rename_section(2, "Tag")
  expect page(chart) == "5 / 1 4 / (1) / (1) / (1) / 1 4" and titles(chart) == "A B Tag D D B"
  expect chart.add_recall("Tag", each(-1, 6, Int.max_value())) fails :no_such_section
}

test "a recall keeps its source as sections are moved, split, joined and removed" {
  var chart = chart_of(["1 5", "4", "(1)"])
  chart.move_section(2, 0)
  expect page(chart) == "(2) / 1 5 / 4"
  chart.split_section(at(1, 1), "Tag")
  expect page(chart) == "(3) / 1 / 5 / 4"
  chart.join_sections(1)
  expect page(chart) == "(2) / 1 5 / 4"
  chart.remove_section(1)
  expect page(chart) == "(1) / 4" and in_g(chart) == "C C"
}

test "a recall has no written places" {
  var chart = chart_of(["1 1 1", "(0)"])
  chart.add_repeat(at(0, 0), 1, 2)
  place = at(1, each(-1, 0, 1))
  expect chart.bar(place) fails :is_recall
  expect chart.plays_of(place) fails :is_recall
  expect chart.add_bars(place, bars("5")) fails :is_recall
  expect chart.replace_bar(place, bars("5")) fails :is_recall
  expect chart.add_repeat(place, 1, 2) fails :is_recall
  expect chart.remove_repeat(place) fails :is_recall
  expect chart.set_passes(place, 3) fails :is_recall
  expect chart.set_ending(place, [0], bars("5")) fails :is_recall
  expect chart.unfold(place) fails :is_recall
  expect chart.split_section(place, "Tag") fails :is_recall
  expect chart.fold(Passage {
    first: place,
    count: 2,
    shape: Shape { body: 1, endings: [0, 0] },
  }) fails :is_recall

  expect chart.foldable().map(suggestion => suggestion.passage.first) == [at(0, 0)]
}

test "a recall or a source can't be joined to either neighbor" {
  var chart = chart_of(["1", "4", "5", "(1)", "6m", "(1)"])
  expect chart.join_sections(each(0, 1)) fails :has_recalls
  expect chart.join_sections(each(2, 3)) fails :is_recall
  expect chart.join_sections(5) fails :no_such_section
}

test "a recall's bars count toward the limit" {
  var chart = chart_of(["1"])
  chart.add_repeat(at(0, 0), 1, 2_499)
  for position in 1..=3 { expect chart.add_recall("Again", 0) == position }
  expect chart.add_recall("Again", 0) fails :too_many_bars
  expect chart.copy_section(1) fails :too_many_bars
  expect chart.add_bars(at(0, 1), bars("4 5")) fails :too_many_bars

  chart.add_bars(at(0, 1), bars("4"))
  expect chart.played().size == 10_000
  chart.change_pass(9_999, one_bar("5").slots)
  expect page(chart) == "|: 1 :|x2499 4 / (0) / (0) / |: 1 :|x2499 5"
}

test "a recall's key change replaces the one on its first bar, until it's cleared" {
  var chart = chart_of(["by2:1 4", "(0)"])
  expect in_g(chart) == "A D B E"
  chart.set_recall_key(1, change("by4"))
  expect in_g(chart) == "A D D G" and page(chart) == "by2:1 4 / by4:(0)"
  chart.set_recall_key(1, change("to4"))
  expect in_g(chart) == "A D C F"
  chart.set_recall_key(1, none)
  expect in_g(chart) == "A D B E"
}

test "a recall's key change isn't on later passes, and its key lasts" {
  var chart = chart_of(["by2:1", "to1:(0)", "1"])
  chart.add_repeat(at(0, 0), 1, 2)
  expect chart.played() == bars("by2:1 by2:1 to1:1 by2:1 1")
  expect in_g(chart_of(["1", "by2:(0)", "1"])) == "G A A"
}

test "a recall's key change waits for its source to have a bar" {
  var chart = chart_of(["", "by2:(0)", "1"])
  expect in_g(chart) == "G"
  chart.add_bars(at(0, 0), bars("5"))
  expect in_g(chart) == "D E A"
}

test "a copy of a recall has its key change, and a recall of it doesn't" {
  var chart = chart_of(["1", "by2:(0)", "(1)"])
  expect chart.copy_section(1) == 3
  expect page(chart) == "1 / by2:(0) / (0) / by2:(0)"
}

test "only a recall has a key change of its own" {
  var chart = chart_of(["1", "(0)"])
  expect chart.set_recall_key(0, each(change("by2"), none)) fails :not_recall
  expect chart.set_recall_key(each(-1, 2), none) fails :no_such_section
}

// Gives a recall a key change, and returns the words of any refusal, or else the song's names.
fn lift(edit chart: Chart, section: Int, text: Str) -> Text {
  before = copy chart
  chart.set_recall_key(section, change(text)) catch problem {
    expect chart == before
    return problem.describe()
  }

  in_g(chart)
}

const goes_back = "that source goes back to its own key, so write the recall out first"

// Returns a chart whose first section is two passes of `body`, and whose second recalls that.
fn repeat_recalled(body: Str) -> Chart {
  var chart = chart_of([body, "(0)"])
  chart.add_repeat(at(0, 0), bars(body).size, 2)
  chart
}

test "a recall can't be lifted if its second pass would drop back, until it's written out" {
  var chart = repeat_recalled("to2:1 4")
  expect lift(edit chart, 1, each("to3", "by2")) == goes_back
  expect in_g(chart) == "A D A D A D A D" and lift(edit chart, 1, "to2") == "A D A D A D A D"
  chart.set_recall_key(1, none)
  expect chart == repeat_recalled("to2:1 4")

  chart.write_out(1)
  chart.replace_bar(at(1, 0), bars("to3:1"))
  expect page(chart) == "|: to2:1 4 :|x2 / |: to3:1 4 :|x2" and in_g(chart) == "A D A D B E B E"
}

fn lifted_to_three(source: Str) -> Text {
  var chart = chart_of([source, "(0)"])
  lift(edit chart, 1, "to3")
}

test lifted_to_three {
  "to2:1 4 to2:1 4"  => goes_back
  "to2:1 4 5 to2:6m" => goes_back
  "to2:1 4 1 4"      => "A D A D B E B E"
  "to2:1 4"          => "A D B E"
  "to3:1 to3:4"      => "B E B E"
  ""                 => ""

  // Only a return to the `to` key change on the first bar counts.
  "to2:1 to4:1"      => "A C B C"
  "to2:1 by2:1"      => "A B B Db"
  "by2:1 by2:1"      => "A B B Db"
  "1 to2:1 to2:1"    => "G A A B A A"
}

test "a recall can't be lifted while an ending goes back to its source's key" {
  var chart = chart_of(["to2:1 4", "(0)"])
  chart.add_repeat(at(0, 1), 1, 2)
  chart.set_ending(at(0, 1), [1], bars("to2:5"))
  expect chart.set_recall_key(1, change("to3")) fails :drops_back

  chart.set_ending(at(0, 1), [1], [])
  expect lift(edit chart, 1, "to3") == "A D D B E E"
}

test "a recall of a repeat with no key change is lifted on every pass" {
  var chart = repeat_recalled("1 4")
  expect lift(edit chart, 1, "to3") == "G C G C B E B E"
}

type Changes = List<KeyChange?> where it.size <= 3

test "passes that sound alike through their opening `to` still do so in a recall" (
  opening: Degree,
  rest: Changes,
  own: KeyChange?,
  home: Key,
) {
  body = [Bar { ..one_bar("1"), key_change: :to(opening) }]
    + rest.map(key_change => Bar { ..one_bar("4"), key_change })
  var chart = chart_of(["", "(0)"])
  chart.add_bars(at(0, 0), body)
  chart.add_repeat(at(0, 0), body.size, 2)
  chart.set_recall_key(1, own) catch _ {}

  recalled = chart.names(home).last_items(2 * body.size)
  expect recalled[..body.size] == recalled[body.size..]
}

test "editing a source or turning a section can still give a recall that drops back" {
  var chart = chart_of(["to2:1 4", "to3:(0)", "to3:1 4 to2:1 4"])
  chart.add_repeat(at(0, 0), 2, 2)
  chart.make_recall(2, 0)
  expect page(chart) == "|: to2:1 4 :|x2 / to3:(0) / to3:(0)"
  expect in_g(chart) == "A D A D B E A D B E A D"

  // Its key change can be cleared, but not set again.
  expect lift(edit chart, 1, "to3") == goes_back
  chart.set_recall_key(1, none)
  expect in_g(chart) == "A D A D A D A D B E A D"
}

// Writes out a recall of "|: … [1] 5 :|x3", which has this key change and body.
fn written_out(prefix: Str, body: Str) -> Text {
  var chart = chart_of([body, "{prefix}(0)", "(0)"])
  chart.add_repeat(at(0, 0), 2, 3)
  chart.set_ending(at(0, 0), [1], bars("5"))
  before = copy chart
  chart.write_out(1)
  expect chart.played() == before.played() and titles(chart) == "A B C"
  expect chart.layout()[0] == before.layout()[0] and chart.layout()[2] == before.layout()[2]
  notation.section_text(chart.layout()[1])
}

test written_out {
  "", "1 4"         => "|: 1 4 [1] 5 :|x3"
  "", "by2:1 4"     => "|: by2:1 4 [1] 5 :|x3"
  "by2:", "1 4"     => "by2:1 4 |: 1 4 [0] 5 :|x2"
  "by2:", "by2:1 4" => "|: by2:1 4 [1] 5 :|x3"
  "to2:", "by2:1 4" => "to2:1 4 |: by2:1 4 [0] 5 :|x2"
}

test "a recall of an empty section is written out as an empty section" {
  var chart = chart_of(["", "by2:(0)", "1"])
  chart.write_out(1)
  expect chart == chart_of(["", "", "1"])
  expect chart.write_out(each(0, 1)) fails :not_recall
  expect chart.write_out(each(-1, 3)) fails :no_such_section
}

// Returns a source with three recalls, of which only the first has a key change.
fn three_recalls() -> Chart {
  var chart = chart_of(["1 4", "(0)", "(1)", "(0)"])
  chart.set_recall_key(1, change("by2"))
  expect page(chart) == "1 4 / by2:(0) / (0) / (0)" and in_g(chart) == "G C A D A D A D"
  chart
}

// Changes one played bar of that chart, and returns its page and its names.
fn changed(position: Int, chord: Str) -> (Text, Text) {
  var chart = three_recalls()
  chart.change_pass(position, one_bar(chord).slots)
  expect titles(chart) == "A B C D"
  (page(chart), in_g(chart))
}

test changed {
  5, "4" => ("1 4 / by2:(0) / (0) / (0)", "G C A D A D A D")
  5, "5" => ("1 4 / by2:(0) / 1 5 / (0)", "G C A D A E A D")
  1, "5" => ("1 5 / by2:(2) / 1 4 / (2)", "G D A D A D A D")
  0, "1" => ("1 4 / by2:(0) / (0) / (0)", "G C A D A D A D")
  2, "1" => ("1 4 / by2:(0) / (0) / (0)", "G C A D A D A D")
  2, "5" => ("1 4 / by2:5 4 / (0) / (0)", "G C E D A D A D")
}

test "changing a source's bar and changing it back leaves its recalls handed over" {
  var chart = chart_of(["1 4", "(0)", "(0)"])
  for chord in ["5", "4"] { chart.change_pass(1, one_bar(chord).slots) }
  expect page(chart) == "1 4 / 1 4 / (1)" and chart.recallable().is_empty()
}

test "splitting a pass gives it a written bar that no other section plays" {
  var chart = three_recalls()
  position = each(0..8)
  expect chart.plays_of(chart.split_pass(position)) == [position]
  expect chart.played() == three_recalls().played()
}

test "removing a source hands its recalls over" {
  var chart = three_recalls()
  chart.remove_section(0)
  expect page(chart) == "by2:(1) / 1 4 / (1)" and titles(chart) == "B C D"
  expect in_g(chart) == "A D A D A D"

  chart = three_recalls()
  for section in [3, 2, 0] { chart.remove_section(section) }
  expect page(chart) == "by2:1 4" and titles(chart) == "B"
}

test "if all of a source's recalls have key changes, all are written out" {
  var chart = chart_of(["by2:1 4", "by2:(0)", "5", "to4:(0)", "(2)"])
  chart.move_section(0, 2)
  chart.remove_section(2)
  expect page(chart) == "by2:1 4 / 5 / to4:1 4 / (1)"
}

test "a refusal leaves the recalls as they were" {
  var chart = three_recalls()
  expect chart.add_bars(at(1, 0), bars("5")) fails :is_recall
  expect chart.join_sections(0) fails :has_recalls
  expect chart.write_out(0) fails :not_recall
  expect chart.change_pass(each(0, 2), []) fails :empty_bar
  expect chart == three_recalls()
}

// Splits the source of a recall that has a key change, and returns the page.
fn split_at(bar: Int) -> Text {
  var chart = chart_of(["1 4 2m 5", "by2:(0)"])
  chart.split_section(at(0, bar), "Channel")
  expect titles(chart) == "A Channel B Channel" and in_g(chart) == "G C Am D A D Bm E"
  page(chart)
}

test split_at {
  2 => "1 4 / 2m 5 / by2:(0) / (1)"
  0 => " / 1 4 2m 5 / (0) / by2:(1)"
  4 => "1 4 2m 5 /  / by2:(0) / (1)"
}

test "the halves of a source can't be joined again, and nor can its recall's" {
  var chart = chart_of(["1 4 5 1", "(0)"])
  chart.split_section(at(0, 2), "Tag")
  expect page(chart) == "1 4 / 5 1 / (0) / (1)"
  expect chart.join_sections(0) fails :has_recalls
  expect chart.join_sections(2) fails :is_recall
  expect in_g(chart) == "G C D G G C D G"
}

test "a split reaches recalls on each side of their source, and no others" {
  var chart = chart_of(["1 4", "6m", "(0)", "to2:(0)", "by2:(1)"])
  chart.move_section(3, 0)
  chart.move_section(2, 4)
  chart.split_section(at(1, 1), "Tag")
  expect page(chart) == "to2:(2) / (3) / 1 / 4 / (2) / (3) / by2:(7) / 6m"
  expect titles(chart) == "D Tag A Tag C Tag E B"
}

// Turns the first of two sections into a recall of the second.
fn turned(own: Str, source: Str) -> Text {
  var chart = chart_of([own, source])
  chart.make_recall(0, 1) catch :not_the_same { return "refused" }
  expect chart.played() == bars("{own} {source}") and titles(chart) == "A B"
  page(chart)
}

test turned {
  "1 4", "by2:1 4"     => "refused"
  "by2:1 4", "1 4"     => "by2:(1) / 1 4"
  "by2:1 4", "by2:1 4" => "(1) / by2:1 4"
  "to2:1 4", "by2:1 4" => "to2:(1) / by2:1 4"
  "1 4", "1 4"         => "(1) / 1 4"
  "", ""               => "(1) / "
  "1 by2:4", "1 4"     => "refused"
  "by2:5 4", "1 4"     => "refused"
  "by2:1 4", "1 4*3"   => "refused"
  "by2:1 4", "1 4 4"   => "refused"
  "by2:1", ""          => "refused"
  "", "1"              => "refused"
}

test "a section is turned into a recall of a recall's source, however each is folded" {
  var chart = chart_of(["1 4", "by2:(0)", "1 4 1 4"])
  chart.add_repeat(at(0, 0), 2, 2)
  chart.make_recall(2, 1)
  expect page(chart) == "|: 1 4 :|x2 / by2:(0) / (0)"
}

test "only an ordinary section that has no recalls can be turned, and not into its own recall" {
  var chart = chart_of(["1", "(0)", "1"])
  expect chart.make_recall(0, each(1, 2)) fails :has_recalls
  expect chart.make_recall(1, 2) fails :is_recall
  expect chart.make_recall(2, 2) fails :own_source
  missing = each(-1, 3)
  expect chart.make_recall(missing, 0) fails :no_such_section
  expect chart.make_recall(2, missing) fails :no_such_section
}

test "a song's repeated sections are found and turned, and then each is corrected once" {
  var chart = chart_of(["1 5", "1 4 1 5", "4 5 1", "1 5", "1 4 1 5", "4 5 1", "by2:4 5 1"])
  expect listed(chart) == [(3, 0, 2), (4, 1, 4), (5, 2, 3), (6, 2, 3)]
  for found in chart.recallable() { chart.make_recall(found.section, found.source) }
  expect page(chart) == "1 5 / 1 4 1 5 / 4 5 1 / (0) / (1) / (2) / by2:(2)"
  expect chart.layout().sum(section => section.bars.size) == 9 and chart.played().size == 21
  expect in_g(chart).ends_with(" D E A") and chart.running_time(120) == 42s

  expect chart.order()[19] == Link { written: at(2, 1), pass: 0, playing: 6 }
  expect chart.plays_of(at(2, 1)) == [7, 16, 19]
  chart.replace_bar(at(2, 2), bars("6m 1"))
  expect chart.played().size == 24 and in_g(chart).ends_with(" D E F#m A")

  chart.move_section(2, 6)
  expect page(chart) == "1 5 / 1 4 1 5 / (0) / (1) / (6) / by2:(6) / 4 5 6m 1"
  expect titles(chart) == "A B D E F G C"
  expect in_g(chart).ends_with(" C D Em G D E F#m A D E F#m A")
}

test "a recall that's written out is found again, and turns back as it was" {
  var chart = chart_of(["1 4", "by2:(0)"])
  chart.add_repeat(at(0, 0), 2, 3)
  expect in_g(chart) == "G C G C G C A D A D A D"

  original = copy chart
  chart.write_out(1)
  expect page(chart) == "|: 1 4 :|x3 / by2:1 4 |: 1 4 :|x2" and in_g(chart) == in_g(original)
  expect listed(chart) == [(1, 0, 4)]
  chart.make_recall(1, 0)
  expect chart == original
}

test "a section with no key change needs an earlier source with none" {
  expect listed(chart_of(["by2:1 4", "1 4"])).is_empty()
  expect listed(chart_of(["by2:1 4", "1 4", "1 4", "to4:1 4", "1 4"]))
    == [(2, 1, 2), (3, 0, 2), (4, 1, 2)]
}

test "an empty section, a recall or a source isn't listed" {
  expect listed(chart_of(["", "", "1", "(2)", "1", "(4)", "1"])) == [(6, 2, 1)]
}
