// Makes generated edits to a chart, and compares what they leave with the answers of model.tests.

import ./charts
import ./layout { SectionLayout }
import ./model { Edit, SectionEdit, bars_of }
import ./notation { one_bar }
import ./numchart { Chart, Place }

type Edits = List<Edit> where it.size <= 20
type Step = bars(Edit) | sections(SectionEdit)
type Steps = List<Step> where it.size <= 20

// ---- Charts to start from ----

// Returns "|: 1 4 [0,2] 5 [1] 1 4 :|x4 1 / 1 4 1 4 by2:1 |: 4 :|x3", and a tag that nearly repeats.
fn starting_chart() -> Chart {
  var chart = Chart.new()
  verse = Place { section: chart.add_section("Verse"), bar: 0 }
  chart.add_bars(verse, notation.bars("1 4 1"))
  chart.add_repeat(verse, 2, 4)
  chart.set_ending(verse, [0, 2], notation.bars("5"))
  chart.set_ending(verse, [1], notation.bars("1 4"))

  chorus = Place { section: chart.add_section("Chorus"), bar: 0 }
  chart.add_bars(chorus, notation.bars("1 4 1 4 by2:1 4"))
  chart.add_repeat(Place { ..chorus, bar: 5 }, 1, 3)

  tag = Place { section: chart.add_section("Tag"), bar: 0 }
  chart.add_bars(tag, notation.bars("4_5 4*3_5*1 4_5 4_5/b7 4_5"))
  chart
}

// Returns "by2:(2) / Verse / Chorus / (2) / (1) / to4:(1) / Verse / Tag".
fn chart_with_recalls() -> Chart {
  var chart = starting_chart()
  for source in [1, 0, 0] { _ = chart.add_recall("Recall of {source}", source) }
  chart.set_recall_key(5, one_bar("to4:1").key_change)
  _ = chart.copy_section(0)
  chart.move_section(2, 6)
  chart.set_recall_key(chart.add_recall("Intro", 1), one_bar("by2:1").key_change)
  chart.move_section(7, 0)
  chart
}

// Returns `chart_with_recalls`, with a Verse that goes to its own key on every pass, and one recall
// of it that already drops back.
fn chart_with_keyed_source() -> Chart {
  var chart = chart_with_recalls()
  chart.set_recall_key(4, one_bar("by2:1").key_change)
  chart.replace_bar(Place { section: 1, bar: 0 }, notation.bars("to4:1"))
  chart
}

// ---- Calling the library ----

fn pick_of(change: Edit) -> Int {
  match change {
    :add_bars(pick, _) | :replace_bar(pick, _) | :add_repeat(pick, _, _) => pick
    :remove_repeat(pick) | :set_passes(pick, _) | :set_ending(pick, _, _, _) | :unfold(pick) => pick
    :change_pass(_, _) | :split_pass(_) | :fold_each => 0
  }
}

fn make(edit chart: Chart, change: Edit, place: Place) {
  match change {
    :add_bars(_, words) => chart.add_bars(place, bars_of(words))
    :replace_bar(_, words) => chart.replace_bar(place, bars_of(words))
    :add_repeat(_, size, passes) => chart.add_repeat(place, size, passes)
    :remove_repeat(_) => chart.remove_repeat(place)
    :set_passes(_, passes) => chart.set_passes(place, passes)
    :set_ending(_, one, other, words) => chart.set_ending(place, [one, other], bars_of(words))
    :change_pass(pick, word) => {
      chart.change_pass(Int(pick) % chart.played().size, one_bar(word.text).slots)
    }
    :split_pass(pick) => {
      position = Int(pick) % chart.played().size
      own = chart.split_pass(position)
      expect chart.plays_of(own) == [position]
    }
    :unfold(_) => {
      repeats = chart.layout()[place.section].repeats.size
      chart.unfold(place)
      expect chart.layout()[place.section].repeats.size == repeats - 1
    }
    :fold_each => for _, suggestion in reverse chart.foldable() {
      written = model.places(chart.layout()).size
      chart.fold(suggestion.passage)
      expect suggestion.saved >= 2
        and model.places(chart.layout()).size == written - suggestion.saved
    }
  }
}

fn make_in_sections(edit chart: Chart, change: SectionEdit, name: Str) {
  end = chart.layout().size
  match change {
    :add => { expect chart.add_section(name) == end }
    :rename(at) => chart.rename_section(at, name)
    :remove(at) => chart.remove_section(at)
    :move(from, to) => chart.move_section(from, to)
    :duplicate(at) => {
      position = chart.copy_section(at)
      expect position == end
    }
    :split(section, bar) => chart.split_section(Place { section, bar }, name)
    :join(at) => chart.join_sections(at)
    :recall(source) => {
      position = chart.add_recall(name, source)
      expect position == end
    }
    :set_key(at, lift) => chart.set_recall_key(at, one_bar(lift.text).key_change)
    :write_out(at) => chart.write_out(at)
    :turn(at, source) => chart.make_recall(at, source)
  }
}

// Builds a chart from its page, in the way that README.md gives.
fn rebuilt(page: [SectionLayout]) -> Chart {
  var chart = Chart.new()
  for section in page { _ = chart.add_section(section.name) }
  for at, section in page {
    recall = section.recall else continue
    chart.make_recall(at, recall.source)
    chart.set_recall_key(at, recall.key_change)
  }

  for at, section in page {
    if section.recall is none { write_section(edit chart, at, section) }
  }

  chart
}

fn write_section(edit chart: Chart, at: Int, section: SectionLayout) {
  var written = 0
  for repeat in section.repeats {
    first = Place { section: at, bar: repeat.first }
    body_end = repeat.endings.first()?.first else (repeat.first + repeat.size)
    chart.add_bars(Place { section: at, bar: written }, section.bars[written..body_end])
    chart.add_repeat(first, body_end - repeat.first, repeat.passes)
    for ending in repeat.endings {
      bars = section.bars[ending.first..ending.first + ending.size]
      chart.set_ending(first, ending.passes.map(pass => Int(pass)), bars)
    }

    written = repeat.first + repeat.size
  }

  chart.add_bars(Place { section: at, bar: written }, section.bars[written..])
}

// ---- Comparing it with the model ----

// Makes an edit to bars or repeats, and compares what's then played with the model's answer.
fn check_edit(edit chart: Chart, change: Edit) {
  before = chart.layout()
  written = model.places(before)
  if written.is_empty() { return }

  place = written[pick_of(change) % written.size]
  if model.played_after(before, change, place) is some(played) {
    make(edit chart, change, place)
    expect chart.played() == played
  } else {
    expect make(edit chart, change, place) fails _
    expect chart.layout() == before
  }

  page = chart.layout()
  expect page.map(section => section.name) == before.map(section => section.name)
  if change is not (:change_pass(_, _) | :split_pass(_) | :fold_each) {
    for at, section in page { expect at == place.section or section == before[at] }
  }

  if change is :change_pass(pick, _) | :split_pass(pick) {
    if change is :change_pass(_, _) and model.play(page) == model.play(before) {
      expect page == before
      return
    }

    links = model.read_page(before)
    playing = links[Int(pick) % links.size].playing
    for at, section in model.handed_over(before, playing) {
      expect if at == playing { page[at].recall is none } else { page[at] == section }
    }
  }
}

fn check_section_edit(edit chart: Chart, change: SectionEdit, name: Str) {
  before = chart.layout()
  if model.page_after(before, change, name) is some(page) {
    make_in_sections(edit chart, change, name)
    expect chart.layout() == page
    if change is :write_out(_) | :turn(_, _) | :split(_, _) {
      expect chart.played() == model.play(before)
    }
  } else {
    expect make_in_sections(edit chart, change, name) fails _
    expect chart.layout() == before
  }
}

fn check_page(chart: Chart) {
  page = chart.layout()
  links = model.read_page(page)
  expect chart.order() == links and chart.played() == model.play(page)
  for repeat in page.flat_map(section => section.repeats) {
    expect repeat.endings.all(ending => ending.passes.is_sorted())
    expect repeat.endings.map(ending => ending.passes[0]).is_sorted()
  }

  for place in model.places(page) {
    plays = chart.plays_of(place)
    expect chart.bar(place) == model.bar_at(page, place) and not plays.is_empty()
    for position, link in links { expect plays.has(position) == (link.written == place) }
  }
}

fn check_recallable(chart: Chart) {
  expected = model.recallable(chart.layout())
  expect charts.listed(chart) == expected

  // None of them is another's source, so they can all be turned.
  var turned = copy chart
  for (at, source, _) in expected { turned.make_recall(at, source) }
  expect turned.played() == chart.played() and turned.recallable().is_empty()
}

fn check_steps(start: Chart, steps: [Step]) {
  var chart = copy start
  for number, step in steps {
    match step {
      :bars(change) => check_edit(edit chart, change)
      :sections(change) => check_section_edit(edit chart, change, "Part {number}")
    }

    check_page(chart)
    check_recallable(chart)
  }

  expect rebuilt(chart.layout()) == chart
}

test "after any edits, the chart plays what a player would read from its page" (edits: Edits) {
  var chart = starting_chart()
  for change in edits {
    check_edit(edit chart, change)
    check_page(chart)
  }
}

test "edits to sections carry their names, bars and signs along" (steps: Steps) {
  check_steps(starting_chart(), steps)
}

test "edits to a chart with recalls leave the page that the model gives" (steps: Steps) {
  check_steps(chart_with_recalls(), steps)
}

test "so do edits to a chart whose source goes back to its own key" (steps: Steps) {
  check_steps(chart_with_keyed_source(), steps)
}

// ---- The limit on played bars ----

// Returns the chart with a last section that leaves room for just `room` more played bars.
fn nearly_full(chart: Chart, room: Int) -> Chart {
  var full = copy chart
  vamp = Place { section: full.add_section("Vamp"), bar: 0 }
  full.add_bars(vamp, notation.bars("1"))
  full.add_repeat(vamp, 1, 10_000 - chart.played().size - room)
  full
}

// Makes a step, and returns the words of its refusal, if there is one.
fn refusal(edit chart: Chart, step: Step, place: Place) -> Text? {
  {
    match step {
      :bars(change) => make(edit chart, change, place)
      :sections(change) => make_in_sections(edit chart, change, "Part")
    }
  } catch problem {
    return problem.describe()
  }

  none
}

// The tests above say what a step does to a short song. This makes it again in a long song.
fn check_limit(start: Chart, steps: [Step]) {
  var chart = copy start
  for step in steps {
    before = copy chart
    written = model.places(before.layout())
    if written.is_empty() { return }

    place = written[if step is :bars(change) { pick_of(change) % written.size } else { 0 }]
    reason = refusal(edit chart, step, place)
    added = max(chart.played().size - before.played().size, 0)

    // A section that isn't there in the short song could be the long one's vamp.
    if step is :sections(_) and reason is not none { continue }

    var roomy = nearly_full(before, added)
    expect refusal(edit roomy, step, place) == reason
    if added == 0 { continue }

    var tight = nearly_full(before, added - 1)
    expect refusal(edit tight, step, place) is some(words) and words.contains("10,000")
    expect tight == nearly_full(before, added - 1)
  }
}

test "an edit is too long exactly if it would pass the limit, and has no other fault" (
  steps: Steps,
) {
  check_limit(starting_chart(), steps)
}

test "an edit to a source counts toward the limit once more for each recall" (steps: Steps) {
  check_limit(chart_with_recalls(), steps)
}
