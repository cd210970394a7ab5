// Generates phrases with key changes all over them, and writes each twice: pass by pass, and with
// repeat signs. The two charts say whether the one should fold into the other.

import ./notation { bars }
import ./numchart { Chart, Passage, Place }
import ./pitch { Accidental, Key, Letter }

// Each is a bar. Some lead to the same key in different ways, and some undo each other.
table Mark | text: Str {
  plain    | "1"
  to_two   | "to2:1"
  to_one   | "to1:1"
  up       | "by2:1"
  down     | "byb7:1"
}

type Marks = List<Mark> where it.size <= 2

// How a later pass begins.
type Opening = unmarked | same | other(Mark)
data Later { opening: Opening, ending: Marks }
type Laters = List<Later> where 1 <= it.size <= 2

data Phrase { lead: Marks, opening: Mark, rest: Marks, ending: Marks, later: Laters }

fn bars_of(marks: [Mark]) -> List<Bar> { marks.flat_map(mark => bars(mark.text)) }

fn Phrase.opening_of(self, pass: Later) -> Mark {
  match pass.opening {
    :unmarked => :plain
    :same => @opening
    :other(mark) => mark
  }
}

fn Phrase.endings(self) -> List<Marks> { [@ending] + @later.map(pass => pass.ending) }

// Returns a chart with the phrase's lead and body, a section of `between`, and a recall of the
// first section that has the key change of `lift`. That's set first, so that it can't be refused.
fn begun(phrase: Phrase, between: Marks, lift: Mark) -> Chart {
  var chart = Chart.new()
  for name in ["Phrase", "Between"] { _ = chart.add_section(name) }
  chart.set_recall_key(chart.add_recall("Again", 0), bars(lift.text)[0].key_change)
  for section, marks in [phrase.lead + [phrase.opening] + phrase.rest, between] {
    chart.add_bars(Place { section, bar: 0 }, bars_of(marks))
  }

  chart
}

fn has_same_names(one: Chart, other: Chart) -> Bool {
  Letter.all.all(letter => Accidental.all.all(accidental => {
    one.names(Key { letter, accidental }) == other.names(Key { letter, accidental })
  }))
}

fn check_fold(phrase: Phrase, between: Marks, lift: Mark) {
  first = Place { section: 0, bar: phrase.lead.size }
  shape = Shape {
    body: 1 + phrase.rest.size,
    endings: phrase.endings().map(marks => Int(marks.size)),
  }

  var typed = begun(phrase, between, lift)
  more = phrase.ending
    + phrase.later.flat_map(pass => [phrase.opening_of(pass)] + phrase.rest + pass.ending)
  typed.add_bars(Place { ..first, bar: first.bar + shape.body }, bars_of(more))

  var signed = begun(phrase, between, lift)
  signed.add_repeat(first, shape.body, shape.endings.size)
  for ending in phrase.endings() {
    passes = List.filled_by(shape.endings.size, pass => pass)
    signed.set_ending(
      first,
      passes.filter(pass => phrase.endings()[pass] == ending),
      bars_of(ending),
    )
  }

  is_repeated = phrase.later.all(pass => {
    opening = phrase.opening_of(pass)
    opening == phrase.opening or (opening is :plain and phrase.opening.text.starts_with("to"))
  })

  passage = Passage { first, count: shape.body + more.size, shape }
  var chart = copy typed
  if is_repeated and has_same_names(typed, signed) {
    chart.fold(passage)
    expect chart == signed
    return
  }

  if is_repeated {
    expect chart.fold(passage) fails :changes_key
  } else {
    expect chart.fold(passage) fails :not_repeated
  }

  expect chart == typed
}

test "a phrase folds exactly if its passes match, and no name changes in any key" (
  phrase: Phrase,
  between: Marks,
  lift: Mark,
) {
  check_fold(phrase, between, lift)
}

test "a second pass with no key change is tried after every short way into it" {
  phrase = Phrase {
    lead: [],
    opening: each(Mark.to_one, Mark.to_two),
    rest: [each(Mark.all)],
    ending: [each(Mark.all)],
    later: [Later { opening: :unmarked, ending: [] }],
  }

  for between in Mark.all {
    for lift in Mark.all { check_fold(phrase, [between], lift) }
  }
}
