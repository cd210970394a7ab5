import ./charts { at, chart_of, in_g, page, titles, with_endings }
import ./notation { bars }

test "an empty chart plays nothing" {
  chart = Chart.new()
  expect chart.played().is_empty() and chart.running_time(120) == 0s
}

test "bars can be added at the start, middle or end of a section" {
  var chart = chart_of(["1 5", "6m"])
  chart.add_bars(at(0, 2), bars("1"))
  chart.add_bars(at(0, 1), bars("2m 4"))
  chart.add_bars(at(1, 0), bars("3m"))
  expect chart.played() == bars("1 2m 4 5 1 3m 6m")
  expect chart.running_time(120) == 14s
}

test "bars can't be added where the chart doesn't reach" {
  var chart = chart_of(["1 5"])
  expect chart.add_bars(at(each(-1, 1), 0), bars("4")) fails :no_such_section
  expect chart.add_bars(at(0, each(Int.min_value(), -1, 3)), bars("4")) fails :no_such_bar
}

test "a key change lasts into later sections" {
  expect in_g(chart_of(["1 by2:5", "", "1 4"])) == "G E A D"
}

test "removing a section takes its key change along, so later ones may be in another key" {
  var chart = chart_of(["1", "to2:1 4", "1 5"])
  expect in_g(chart) == "G A D A E"
  chart.remove_section(1)
  expect chart.played() == bars("1 1 5") and in_g(chart) == "G G D"
}

test "moving a section takes its key change along too" {
  var chart = chart_of(["1", "to2:1 4", "1 5"])
  chart.move_section(1, 2)
  expect in_g(chart) == "G G D A D"
}

test "a running time needs a tempo, and has to fit in a Duration" {
  var chart = chart_of(["1"])
  expect chart.running_time(each(Int.min_value(), -1, 0)) fails :bad_tempo

  longest = Bar { slots: [bar.Slot { chord: none, beats: u32.max_value() }] }
  chart.add_bars(at(0, 0), List.filled(5, longest))
  expect chart.running_time(1) fails :too_long
}

test "a running time counts short bars and rests, and is rounded down to a microsecond" {
  chart = chart_of(["1*3 x*2"])
  expect chart.running_time(7) == 42_857_142us and chart.running_time(90) == 3_333_333us
}

test "a small chart can play more beats than an Int holds" {
  slots = List.filled(500_000, bar.Slot { chord: none, beats: 1 << 31 })
  var chart = chart_of([""])
  chart.add_bars(at(0, 0), [Bar { slots }])
  chart.add_repeat(at(0, 0), 1, 10_000)
  expect chart.running_time(120) fails :too_long
  expect chart.running_time(1 << 31) == 5_000_000_000 * 1m
}

test "a repeat is written once, and played with each pass's ending" {
  chart = with_endings()
  expect page(chart) == "6m |: 1 4 [0,1] 5 [2] 2m 5 :|x3 1"
  expect chart.played() == bars("6m  1 4 5  1 4 5  1 4 2m 5  1")
  expect chart.running_time(60) == 48s
}

test "a repeat needs plain bars and two passes" {
  var chart = with_endings()
  expect chart.add_repeat(at(0, 0), 1, each(-1, 0, 1)) fails :too_few_passes
  expect chart.add_repeat(at(0, 6), each(-1, 0, 2, Int.max_value()), 2) fails :no_such_bar
  expect chart.add_repeat(at(0, 0), 2, 2) fails :inside_repeat
  expect chart.add_repeat(at(0, 0), 7, 2) fails :nested_repeat
  expect chart.add_bars(at(0, 2), bars("1")) fails :inside_repeat
}

test "an ending can be replaced or removed, for any of its passes" {
  var chart = with_endings()
  chart.set_ending(at(0, 5), [0, 2], bars("b7"))
  expect page(chart) == "6m |: 1 4 [0,2] b7 [1] 5 :|x3 1"
  chart.set_ending(at(0, 1), [1], [])
  expect page(chart) == "6m |: 1 4 [0,2] b7 :|x3 1"

  expect chart.set_ending(at(0, 1), [0, each(-1, 3)], bars("5")) fails :no_such_pass
  expect chart.set_ending(at(0, 1), [], bars("5")) fails :no_such_pass
  expect chart.set_ending(at(0, 0), [0], bars("5")) fails :no_repeat
}

test "passes are added and dropped just before the last one" {
  var chart = with_endings()
  chart.set_passes(at(0, 2), 4)
  expect chart.played() == bars("6m  1 4 5  1 4 5  1 4 5  1 4 2m 5  1")
  chart.set_passes(at(0, 2), 3)
  expect chart == with_endings()
  chart.set_passes(at(0, 2), 2)
  expect page(chart) == "6m |: 1 4 [0] 5 [1] 2m 5 :|x2 1"
  expect chart.set_passes(at(0, 2), 1) fails :too_few_passes
}

// Returns a repeat of "1 4", with a pass for each of these endings.
fn ending_in(endings: [Str]) -> Chart {
  var chart = chart_of(["1 4"])
  chart.add_repeat(at(0, 0), 2, endings.size)
  for pass, text in endings { chart.set_ending(at(0, 0), [pass], bars(text)) }
  chart
}

test "an added pass shares the ending before it, which counts toward the limit" {
  var chart = ending_in(["5", "1"])
  chart.set_passes(at(0, 0), 3)
  expect page(chart) == "|: 1 4 [0,1] 5 [2] 1 :|x3" and in_g(chart) == "G C D G C D G C G"
  chart.set_passes(at(0, 0), 2)
  expect chart == ending_in(["5", "1"])

  expect chart.set_passes(at(0, 0), 3_334) fails :too_many_bars
  chart.set_passes(at(0, 0), 3_333)
  expect chart.played().size == 9_999
}

fn in_three_passes(first: Str, last: Str) -> Text {
  var chart = ending_in([first, last])
  chart.set_passes(at(0, 0), 3)
  in_g(chart)
}

test in_three_passes {
  "5", "" => "G C D G C D G C"
  "", "5" => "G C G C G C D"
  "", ""  => "G C G C G C"
}

test "a pass can't be dropped if no other plays its ending" {
  var chart = ending_in(["5", "6m", "1"])
  expect chart.set_passes(at(0, 0), 2) fails :ending_in_use
  chart.set_passes(at(0, 0), 4)
  expect page(chart) == "|: 1 4 [0] 5 [1,2] 6m [3] 1 :|x4"
}

test "a mistyped number of passes is refused, before it can use up memory" {
  var chart = with_endings()
  passes = each(10_001, 1_000_001, 4_444_444_444_444, Int.max_value())
  expect chart.add_repeat(at(0, 0), 1, passes) fails :too_many_bars
  expect chart.set_passes(at(0, 2), passes) fails :too_many_bars
}

test "a chorus can't be given so many passes that the song is too long" {
  var chart = chart_of(["1 4 5 1 ".repeat(8)])
  expect chart.add_repeat(at(0, 0), 32, each(444_444, Int.max_value(), 313)) fails :too_many_bars
  expect chart.played().size == 32
  expect Problem.too_many_bars.describe().contains(max_played_bars.with_commas())
}

test "a song can be filled to the limit, and then edited in any way that doesn't lengthen it" {
  var chart = chart_of(["1 4 5 1 ".repeat(8), ""])
  chart.add_repeat(at(0, 0), 32, 312)
  expect chart.names(Key { letter: :g }).size == 9_984

  chart.add_bars(at(1, 0), bars("1 ".repeat(16)))
  expect chart.add_bars(at(1, 16), bars("1")) fails :too_many_bars
  expect chart.running_time(120) == 20_000s

  chart.replace_bar(at(0, 0), bars("6m"))
  chart.change_pass(40, notation.one_bar("2m").slots)
  chart.unfold(at(0, 64))
  expect chart.layout()[0].bars.size == 9_984 and chart.played().size == 10_000
}

test "a new bar counts once for each pass that plays it, less the ending that it replaces" {
  var chart = chart_of(["1 4"])
  chart.add_repeat(at(0, 0), 2, 4_000)
  expect chart.replace_bar(at(0, 0), bars("1 5")) fails :too_many_bars
  expect chart.set_passes(at(0, 0), 5_001) fails :too_many_bars

  chart.set_ending(at(0, 0), List.filled_by(2_000, pass => pass), bars("5"))
  chart.set_ending(at(0, 0), [0], bars("6m"))
  expect chart.set_ending(at(0, 0), [0], bars("6m 5")) fails :too_many_bars
  expect chart.played().size == 10_000
}

test "an ending can lengthen some passes of a full song, if it shortens others as much" {
  var chart = chart_of(["1"])
  chart.add_repeat(at(0, 0), 1, 9_998)
  chart.set_ending(at(0, 0), [1], bars("4 5"))
  chart.set_ending(at(0, 0), [0, 0, 1], bars("6m"))
  expect page(chart) == "|: 1 [0,1] 6m :|x9998"
}

test "a copy counts toward the limit, and any other reason to refuse an edit comes first" {
  var chart = chart_of(["1"])
  chart.add_repeat(at(0, 0), 1, 5_000)
  expect chart.copy_section(0) == 1
  expect chart.copy_section(0) fails :too_many_bars

  expect chart.add_repeat(at(0, 0), 1, 444_444) fails :nested_repeat
  expect chart.set_ending(at(0, 0), [0, 5_000], bars("5")) fails :no_such_pass
  expect chart.copy_section(2) fails :no_such_section
}

test "removing a repeat keeps its written bars" {
  var chart = with_endings()
  chart.remove_repeat(at(0, 3))
  expect page(chart) == "6m 1 4 5 2m 5 1"
}

test "the key in force follows the played order" {
  var rising = chart_of(["1 by2:5"])
  rising.add_repeat(at(0, 0), 2, 3)
  expect in_g(rising) == "G E A F# B Ab"

  // The second ending's key change isn't in force before then, and the first's outlasts its pass.
  var chart = chart_of(["1 1"])
  chart.add_repeat(at(0, 0), 1, 2)
  chart.set_ending(at(0, 0), [1], bars("to4:5"))
  expect in_g(chart) == "G G G C"
  chart.set_ending(at(0, 0), [0], bars("to2:5"))
  expect in_g(chart) == "G E A G C"
}

test "a key change in a repeat climbs on every pass with `by`, and not with `to`" {
  (change, played) = each(("by2:1", "A B Db"), ("to2:1", "A A A"))
  var chart = chart_of([change])
  chart.add_repeat(at(0, 0), 1, 3)
  expect in_g(chart) == played
}

test "played bars and written bars point to each other" {
  var chart = with_endings()
  chart.add_bars(at(chart.add_section("Tag"), 0), bars("1"))

  links = chart.order()
  expect links.map(link => link.written.bar) == [0, 1, 2, 3, 1, 2, 3, 1, 2, 4, 5, 6, 0]
  expect links.map(link => link.pass) == [0, 0, 0, 0, 1, 1, 1, 2, 2, 2, 2, 0, 0]
  expect links[11].written.section == 0 and links[12].written.section == 1

  expect chart.plays_of(at(0, 1)) == [1, 4, 7]
  expect chart.plays_of(at(0, 3)) == [3, 6]
  expect chart.plays_of(at(1, 0)) == [12]
  expect chart.plays_of(at(0, each(-1, 7))) fails :no_such_bar
}

fn replaced(bar: Int, text: Str) -> Text {
  var chart = with_endings()
  chart.replace_bar(at(0, bar), bars(text))
  page(chart)
}

test replaced {
  0, "1 3m"  => "1 3m |: 1 4 [0,1] 5 [2] 2m 5 :|x3 1"
  1, "3m 1"  => "6m |: 3m 1 4 [0,1] 5 [2] 2m 5 :|x3 1"
  2, "4 4m"  => "6m |: 1 4 4m [0,1] 5 [2] 2m 5 :|x3 1"
  3, "by2:5" => "6m |: 1 4 [0,1] by2:5 [2] 2m 5 :|x3 1"
  5, "5 x"   => "6m |: 1 4 [0,1] 5 [2] 2m 5 x :|x3 1"
  3, ""      => "6m |: 1 4 [2] 2m 5 :|x3 1"
  6, ""      => "6m |: 1 4 [0,1] 5 [2] 2m 5 :|x3"
}

test "two endings stay apart when they come to have the same bars" {
  expect replaced(4, "") == "6m |: 1 4 [0,1] 5 [2] 5 :|x3 1"

  var chart = with_endings()
  chart.set_ending(at(0, 1), [2], bars("5"))
  expect page(chart) == "6m |: 1 4 [0,1] 5 [2] 5 :|x3 1"
}

test "a repeat that loses its whole body has its endings written out" {
  var chart = with_endings()
  for _ in 0..2 { chart.replace_bar(at(0, 1), []) }
  expect page(chart) == "6m 5 5 2m 5 1"
}

test "only a bar that's written can be read or replaced" {
  var chart = with_endings()
  expect chart.bar(at(0, 4)) == notation.one_bar("2m")

  missing = at(0, each(-1, 7))
  expect chart.bar(missing) fails :no_such_bar
  expect chart.replace_bar(missing, []) fails :no_such_bar
}

test "sections can be copied, moved, renamed and removed" {
  var chart = chart_of(["1", "4", "5"])
  chart.add_repeat(at(1, 0), 1, 2)
  expect chart.copy_section(1) == 3
  chart.replace_bar(at(3, 0), bars("4m"))
  chart.move_section(0, 2)
  expect page(chart) == "|: 4 :|x2 / 5 / 1 / |: 4m :|x2"

  chart.move_section(3, 0)
  chart.remove_section(2)
  chart.rename_section(0, "Intro")
  expect chart.played() == bars("4m 4m 4 4 1")
  expect titles(chart) == "Intro B A"
}

test "a section can be split between repeats, and joined again" {
  var chart = with_endings()
  expect chart.split_section(at(0, 2), "Tag") fails :inside_repeat
  chart.split_section(at(0, 6), "Tag")
  expect page(chart) == "6m |: 1 4 [0,1] 5 [2] 2m 5 :|x3 / 1" and chart.layout()[1].name == "Tag"

  expect chart.join_sections(1) fails :no_such_section
  chart.join_sections(0)
  expect chart == with_endings()
}

test "a section that isn't there can't be edited" {
  var chart = chart_of(["1", "4"])
  missing = each(-1, 2, Int.max_value())
  expect chart.rename_section(missing, "Tag") fails :no_such_section
  expect chart.remove_section(missing) fails :no_such_section
  expect chart.copy_section(missing) fails :no_such_section
  expect chart.join_sections(missing) fails :no_such_section
  expect chart.move_section(missing, 0) fails :no_such_section
  expect chart.move_section(0, missing) fails :no_such_section
}

test "changing one pass splits its repeat" {
  var chart = chart_of(["5", "", "1 4"])
  chart.add_repeat(at(2, 0), 2, 5)
  chart.change_pass(6, notation.one_bar("4_4m").slots)
  expect page(chart) == "5 /  / |: 1 4 :|x2 1 4_4m |: 1 4 :|x2"
}

test "a change to the chords that are already there splits nothing" {
  var chart = with_endings()
  chart.change_pass(4, notation.one_bar("1").slots)
  expect chart == with_endings()
}

test "a changed bar keeps its key change" {
  var chart = chart_of(["by2:1 5"])
  chart.add_repeat(at(0, 0), 2, 2)
  chart.change_pass(0, notation.one_bar("6m").slots)
  expect in_g(chart) == "F#m E B F#"
}

test "only a bar that's played can be changed, and not to nothing" {
  var chart = with_endings()
  missing = each(-1, 12)
  expect chart.change_pass(missing, notation.one_bar("1").slots) fails :no_such_bar
  expect chart.split_pass(missing) fails :no_such_bar
  expect chart.change_pass(0, []) fails :empty_bar
}

test "the last chorus alone can go up a step" {
  var chart = chart_of(["1 5"])
  chart.add_repeat(at(0, 0), 2, 3)
  chart.replace_bar(chart.split_pass(4), bars("by2:1"))
  expect page(chart) == "|: 1 5 :|x2 by2:1 5"
  expect in_g(chart) == "G D G D A E"
}
