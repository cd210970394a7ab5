// Tests `fold` and `unfold`. The suggestions that `foldable` makes are tested in search.tests.

import ./charts { at, chart_of, in_g, page, passage, with_endings }
import ./notation { bars }
import ./numchart { Chart, Link, Passage, Place }
import ./pitch { Accidental, Key, Letter }

// ---- Shapes ----

test "a repeat unfolds, and folds back as it was" {
  var chart = with_endings()
  expect chart.unfold(at(0, 0)) fails :no_repeat
  chart.unfold(at(0, 3))
  expect page(chart) == "6m 1 4 5 1 4 5 1 4 2m 5 1"
  chart.fold(passage(1, 10, 2, [1, 1, 2]))
  expect chart == with_endings()
}

test "a fold can take in whole repeats, but not part of one" {
  var chart = chart_of(["1 4 1 4"])
  chart.add_repeat(at(0, 0), 2, 3)
  expect chart.fold(passage(1, 3, 2, [0, 0])) fails :inside_repeat
  chart.fold(passage(0, 4, 2, [0, 0, 0, 0]))
  expect page(chart) == "|: 1 4 :|x4"
}

test "a fold is refused if the bodies differ in a chord, its beats or a key change" {
  var chart = chart_of([each("1 4 1 5", "1 4 1 4m", "1 4 1 4_4", "1 4 by2:1 4")])
  expect chart.fold(passage(0, 4, 2, [0, 0])) fails :not_repeated
}

test "a fold is refused unless its shape covers the passage exactly" {
  var chart = chart_of(["1 1 1 1"])
  bad_body = each(Int.min_value(), 0, 1, 3, Int.max_value())
  expect chart.fold(passage(0, 4, bad_body, [0, 0])) fails :not_repeated
  expect chart.fold(passage(0, 4, 4, [0])) fails :not_repeated
  expect chart.fold(passage(0, 4, 2, [-1, 1])) fails :not_repeated
  expect chart.fold(passage(0, 4, 2, [0, Int.max_value()])) fails :not_repeated
}

test "a fold may have an ending that's longer than its body" {
  var chart = chart_of(["1 4 5 6m 2m 1 4 1"])
  chart.fold(passage(0, 8, 2, [3, 1]))
  expect page(chart) == "|: 1 4 [0] 5 6m 2m [1] 1 :|x2"
}

type Length = Int where 0 <= it <= 6

// An ending's bars, which are so many of one chord.
data Ending { size: Length, is_minor: Bool }

// With more passes than this, the song could be too long.
type Endings = List<Ending> where it.size <= 700

test "a repeat of any shape can be unfolded, and folded again" (
  body: Length,
  first: Ending,
  second: Ending,
  others: Endings,
) {
  var chart = chart_of(["x", "x {"1 ".repeat(body + 1)} x"])
  endings = [first, second] + others
  chart.add_repeat(at(1, 1), body + 1, endings.size)

  // Passes with the same bars share an ending, as they do after a fold.
  for ending in endings {
    passes = List.filled_by(endings.size, pass => pass).filter(pass => endings[pass] == ending)
    chord = if ending.is_minor { "6m " } else { "1 " }
    chart.set_ending(at(1, 1), passes, bars(chord.repeat(ending.size)))
  }

  original = copy chart
  chart.unfold(at(1, 1))
  shape = Shape { body: body + 1, endings: endings.map(ending => Int(ending.size)) }
  chart.fold(Passage { first: at(1, 1), count: chart.played().size - 3, shape })
  expect chart == original
}

// ---- An opening key change ----

test "a phrase that opens with a change to a key folds, and then has it on every pass" {
  var chart = chart_of(["1 4", "to2:4 5 1 4 5 1"])
  chart.fold(Passage { ..passage(0, 6, 3, [0, 0]), first: at(1, 0) })
  expect page(chart) == "1 4 / |: to2:4 5 1 :|x2"
  expect in_g(chart) == "G C D E A D E A" and chart.running_time(120) == 16s
  expect chart.played() == bars("1 4 to2:4 5 1 to2:4 5 1")
  expect chart.order()[2] == Link { written: at(1, 0), pass: 0, playing: 1 }
  expect chart.order()[5] == Link { written: at(1, 0), pass: 1, playing: 1 }
}

test "a phrase that opens with a change to a key can have endings" {
  var chart = chart_of(["tob3:1 4 5 1 4 1"])
  chart.fold(passage(0, 6, 2, [1, 1]))
  expect page(chart) == "|: tob3:1 4 [0] 5 [1] 1 :|x2" and in_g(chart) == "Bb Eb F Bb Eb Bb"
}

test "each later pass may have the opening key change or leave it out" {
  var chart = chart_of(["1 5 to2:1 4 1 4 to2:1 4 5"])
  chart.fold(passage(2, 6, 2, [0, 0, 0]))
  expect page(chart) == "1 5 |: to2:1 4 :|x3 5" and in_g(chart) == "G D A D A D A D E"
}

test "the passes that leave out the opening key change may be in a repeat" {
  var chart = chart_of(["to2:1 4 1 4"])
  chart.add_repeat(at(0, 2), 2, 2)
  chart.fold(passage(0, 4, 2, [0, 0, 0]))
  expect page(chart) == "|: to2:1 4 :|x3"
  chart.unfold(at(0, 0))
  expect page(chart) == "to2:1 4 to2:1 4 to2:1 4"
}

const not_alike = "those bars don't repeat in that way"
const other_key = "that would change the key of some bars"

// Returns the page once all of `text` is folded as two passes, or the words of its refusal.
fn folded_in_two(text: Str, ending: Int) -> Text {
  var chart = chart_of([text])
  size = bars(text).size
  chart.fold(passage(0, size, size / 2 - ending, [ending, ending])) catch problem {
    expect chart == chart_of([text])
    return problem.describe()
  }

  page(chart)
}

test "nothing else is overlooked in comparing passes" {
  text = each("by2:1 4 1 4", "1 4 to2:1 4", "to2:1 4 to3:1 4", "1 to2:4 1 4", "to2:1 4 1m 4")
  expect folded_in_two(text, 0) == not_alike
}

test folded_in_two {
  "to2:1 4 1*3 4", 0                     => not_alike

  // These would keep their keys, but don't just leave out an opening `to`.
  "by1:1 4 1 4", 0                       => not_alike
  "1 4 to1:1 4", 0                       => not_alike
  "to2:1 4 by1:1 4", 0                   => not_alike
  "to2:1 to2:4 1 4", 0                   => not_alike

  // The second pass begins in another key, or in some songs under another name.
  "to2:1 to3:4 1 to3:4", 0               => other_key
  "to2:1 by2:4 1 by2:4", 0               => other_key
  "to2:1 4 to3:5 1 4 1", 1               => other_key
  "to2:1 by2:1 byb7:1 1 by2:1 byb7:1", 0 => other_key

  // That's only the reason if there's no other.
  "to2:1 to3:4 1m to3:4", 0              => not_alike

  // Here it begins in the opening key.
  "to2:1 to3:4 to2:1 to3:4", 0           => "|: to2:1 to3:4 :|x2"
  "to2:1 to3:4 to2:5 1 to3:4 to2:5", 0   => "|: to2:1 to3:4 to2:5 :|x2"
  "to1:1 by2:4 byb7:5 1 by2:4 byb7:5", 0 => "|: to1:1 by2:4 byb7:5 :|x2"
  "to2:1 4 5 1 4 to3:1", 1               => "|: to2:1 4 [0] 5 [1] to3:1 :|x2"
}

// ---- Sources and their recalls ----

test "a source that opens with a change to a key folds, and keeps its recall" {
  var chart = chart_of(["to2:1 4 1 4", "(0)"])
  chart.fold(passage(0, 4, 2, [0, 0]))
  expect page(chart) == "|: to2:1 4 :|x2 / (0)" and in_g(chart) == "A D A D A D A D"
}

test "a fold is refused if its second pass would take a recall out of its own key" {
  sections: List<Str> = ["to2:1 4 1 4", "(0)", each("to3:(0)", "by2:(0)")]
  var chart = chart_of(sections)
  expect chart.fold(passage(0, 4, 2, [0, 0])) fails :changes_key
  expect chart == chart_of(sections)

  chart.write_out(2)
  chart.fold(passage(0, 4, 2, [0, 0]))
  expect in_g(chart) == "A D A D A D A D B E B E"
}

test "a recall's key change doesn't stop a fold if it leads to the same key" {
  own = each("to2:(0)", "by2:(0)")
  var chart = chart_of(["to2:1 4 1 4", "to1:5", own])
  chart.fold(passage(0, 4, 2, [0, 0]))
  expect page(chart) == "|: to2:1 4 :|x2 / to1:5 / {own}" and in_g(chart) == "A D A D D A D A D"
}

test "a recall's key change doesn't stop a fold that begins after it" {
  var chart = chart_of(["5 to2:1 4 1 4", "to3:(0)"])
  chart.fold(passage(1, 4, 2, [0, 0]))
  expect page(chart) == "5 |: to2:1 4 :|x2 / to3:(0)" and in_g(chart) == "D A D A D F# A D A D"
}

test "a section that leaves a key change out can't recall one that was folded with it" {
  var chart = chart_of(["to2:1 4 1 4", "to2:1 4 1 4"])
  chart.fold(passage(0, 4, 2, [0, 0]))
  expect chart.make_recall(1, 0) fails :not_the_same
  expect chart.recallable().is_empty()
}

// ---- Generated phrases ----
//
// These have key changes all over them. Each is written twice: pass by pass, and with repeat signs.
// The two charts say whether the one should fold into the other.

// Each is a bar. Some lead to the same key in different ways, and some undo each other.
table Mark | text: Str {
  plain    | "1"
  to_two   | "to2:1"
  to_one   | "to1:1"
  up       | "by2:1"
  down     | "byb7:1"
}

type Marks = List<Mark> where it.size <= 2

// How a later pass begins.
type Opening = unmarked | same | other(Mark)
data Later { opening: Opening, ending: Marks }
type Laters = List<Later> where 1 <= it.size <= 2

data Phrase { lead: Marks, opening: Mark, rest: Marks, ending: Marks, later: Laters }

fn bars_of(marks: [Mark]) -> List<Bar> { marks.flat_map(mark => bars(mark.text)) }

fn Phrase.opening_of(self, pass: Later) -> Mark {
  match pass.opening {
    :unmarked => :plain
    :same => @opening
    :other(mark) => mark
  }
}

fn Phrase.endings(self) -> List<Marks> { [@ending] + @later.map(pass => pass.ending) }

// Returns a chart with the phrase's lead and body, a section of `between`, and a recall of the
// first section that has the key change of `lift`. That's set first, so that it can't be refused.
fn begun(phrase: Phrase, between: Marks, lift: Mark) -> Chart {
  var chart = Chart.new()
  for name in ["Phrase", "Between"] { _ = chart.add_section(name) }
  chart.set_recall_key(chart.add_recall("Again", 0), bars(lift.text)[0].key_change)
  for section, marks in [phrase.lead + [phrase.opening] + phrase.rest, between] {
    chart.add_bars(Place { section, bar: 0 }, bars_of(marks))
  }

  chart
}

fn has_same_names(one: Chart, other: Chart) -> Bool {
  Letter.all.all(letter => Accidental.all.all(accidental => {
    one.names(Key { letter, accidental }) == other.names(Key { letter, accidental })
  }))
}

fn check_fold(phrase: Phrase, between: Marks, lift: Mark) {
  first = Place { section: 0, bar: phrase.lead.size }
  shape = Shape {
    body: 1 + phrase.rest.size,
    endings: phrase.endings().map(marks => Int(marks.size)),
  }

  var typed = begun(phrase, between, lift)
  more = phrase.ending
    + phrase.later.flat_map(pass => [phrase.opening_of(pass)] + phrase.rest + pass.ending)
  typed.add_bars(Place { ..first, bar: first.bar + shape.body }, bars_of(more))

  var signed = begun(phrase, between, lift)
  signed.add_repeat(first, shape.body, shape.endings.size)
  for ending in phrase.endings() {
    passes = List.filled_by(shape.endings.size, pass => pass)
    signed.set_ending(
      first,
      passes.filter(pass => phrase.endings()[pass] == ending),
      bars_of(ending),
    )
  }

  is_repeated = phrase.later.all(pass => {
    opening = phrase.opening_of(pass)
    opening == phrase.opening or (opening is :plain and phrase.opening.text.starts_with("to"))
  })

  whole = Passage { first, count: shape.body + more.size, shape }
  var chart = copy typed
  if is_repeated and has_same_names(typed, signed) {
    chart.fold(whole)
    expect chart == signed
    return
  }

  if is_repeated {
    expect chart.fold(whole) fails :changes_key
  } else {
    expect chart.fold(whole) fails :not_repeated
  }

  expect chart == typed
}

test "a phrase folds exactly if its passes match, and no name changes in any key" (
  phrase: Phrase,
  between: Marks,
  lift: Mark,
) {
  check_fold(phrase, between, lift)
}

test "a second pass with no key change is tried after every short way into it" {
  phrase = Phrase {
    lead: [],
    opening: each(Mark.to_one, Mark.to_two),
    rest: [each(Mark.all)],
    ending: [each(Mark.all)],
    later: [Later { opening: :unmarked, ending: [] }],
  }

  for between in Mark.all {
    for lift in Mark.all { check_fold(phrase, [between], lift) }
  }
}
