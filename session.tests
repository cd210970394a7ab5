// Makes generated edits to a chart, and compares what they leave with the answers of model.tests.

import ./bar { Bar }
import ./layout { EndingBracket, RepeatSigns, SectionLayout }
import ./model { Edit, Few, bars_of }
import ./notation { one_bar }
import ./numchart { Chart, Link, Place }
import ./pitch { KeyChange }
import ./section { Recall }

type Edits = List<Edit> where it.size <= 20

fn make(edit chart: Chart, change: Edit, place: Place) {
  match change {
    :add_bars(_, words) => chart.add_bars(place, bars_of(words))
    :replace_bar(_, words) => chart.replace_bar(place, bars_of(words))
    :add_repeat(_, size, passes) => chart.add_repeat(place, size, passes)
    :remove_repeat(_) => chart.remove_repeat(place)
    :set_passes(_, passes) => chart.set_passes(place, passes)
    :set_ending(_, one, other, words) => chart.set_ending(place, [one, other], bars_of(words))
    :change_pass(pick, word) => {
      chart.change_pass(Int(pick) % chart.played().size, one_bar(word.text).slots)
    }
    :split_pass(pick) => {
      position = Int(pick) % chart.played().size
      own = chart.split_pass(position)
      expect chart.plays_of(own) == [position]
    }
    :unfold(_) => {
      repeats = chart.layout()[place.section].repeats.size
      chart.unfold(place)
      expect chart.layout()[place.section].repeats.size == repeats - 1
    }
    :fold_each => for _, suggestion in reverse chart.foldable() {
      written = model.places(chart.layout()).size
      chart.fold(suggestion.passage)
      expect suggestion.saved >= 2
        and model.places(chart.layout()).size == written - suggestion.saved
    }
  }
}

fn pick_of(change: Edit) -> Int {
  match change {
    :add_bars(pick, _) | :replace_bar(pick, _) | :add_repeat(pick, _, _) => pick
    :remove_repeat(pick) | :set_passes(pick, _) | :set_ending(pick, _, _, _) | :unfold(pick) => pick
    :change_pass(_, _) | :split_pass(_) | :fold_each => 0
  }
}

// Returns "|: 1 4 [0,2] 5 [1] 1 4 :|x4 1 / 1 4 1 4 by2:1 |: 4 :|x3", and a tag that nearly repeats.
fn starting_chart() -> Chart {
  var chart = Chart.new()
  verse = Place { section: chart.add_section("Verse"), bar: 0 }
  chart.add_bars(verse, notation.bars("1 4 1"))
  chart.add_repeat(verse, 2, 4)
  chart.set_ending(verse, [0, 2], notation.bars("5"))
  chart.set_ending(verse, [1], notation.bars("1 4"))

  chorus = Place { section: chart.add_section("Chorus"), bar: 0 }
  chart.add_bars(chorus, notation.bars("1 4 1 4 by2:1 4"))
  chart.add_repeat(Place { ..chorus, bar: 5 }, 1, 3)

  tag = Place { section: chart.add_section("Tag"), bar: 0 }
  chart.add_bars(tag, notation.bars("4_5 4*3_5*1 4_5 4_5/b7 4_5"))
  chart
}

// Makes an edit to bars or repeats, and compares what's then played with the model's answer.
fn check_edit(edit chart: Chart, change: Edit) {
  before = chart.layout()
  written = model.places(before)
  if written.is_empty() { return }

  place = written[pick_of(change) % written.size]
  if model.played_after(before, change, place) is some(played) {
    make(edit chart, change, place)
    expect chart.played() == played
  } else {
    expect make(edit chart, change, place) fails _
    expect chart.layout() == before
  }

  page = chart.layout()
  expect page.map(section => section.name) == before.map(section => section.name)
  if change is not (:change_pass(_, _) | :split_pass(_) | :fold_each) {
    for at, section in page { expect at == place.section or section == before[at] }
  }

  if change is :change_pass(pick, _) | :split_pass(pick) {
    if change is :change_pass(_, _) and model.play(page) == model.play(before) {
      expect page == before
      return
    }

    links = model.read_page(before)
    playing = links[Int(pick) % links.size].playing
    for at, section in handed_over(before, playing) {
      expect if at == playing { page[at].recall is none } else { page[at] == section }
    }
  }
}

// Returns a section that begins with a repeat, with that repeat's first pass split off.
fn first_pass_split(section: SectionLayout) -> SectionLayout {
  repeat = section.repeats[0]
  var bars = model.read_pass(repeat, 0).map(bar => section.bars[bar]), repeats = List<RepeatSigns>()
  if repeat.passes == 2 {
    bars.append(model.read_pass(repeat, 1).map(bar => section.bars[bar]))
  } else {
    first = bars.size
    bars.extend(section.bars[..repeat.endings.first()?.first else repeat.size])
    var endings = List<EndingBracket>()
    for pass in 1..repeat.passes {
      for ending in repeat.endings {
        passes: List<Size> = ending.passes.filter_map(listed => Size.of(listed - 1))
        if passes.first() != pass - 1 { continue }
        endings.push(EndingBracket { first: bars.size, size: ending.size, passes })
        bars.extend(section.bars[ending.first..ending.first + ending.size])
      }
    }

    repeats.push(RepeatSigns { first, size: bars.size - first, passes: repeat.passes - 1, endings })
  }

  repeats.append(moved_by(section.repeats[1..], bars.size - repeat.size))
  SectionLayout { name: section.name, bars: bars + section.bars[repeat.size..], repeats }
}

fn written_out(page: [SectionLayout], at: Int) -> SectionLayout {
  var section = SectionLayout { ..page[model.source_of(page, at)], name: page[at].name }
  change = page[at].recall?.key_change else return section
  if section.bars.is_empty() or section.bars[0].key_change == change { return section }
  if section.repeats.first()?.first == 0 { section = first_pass_split(section) }
  section.bars[0].key_change = change
  section
}

fn handed_over(before: [SectionLayout], source: Int) -> List<SectionLayout> {
  var page = copy before
  recalls = positions(page).filter(at => page[at].recall?.source == source)
  heir = recalls.first_where(at => before[at].recall?.key_change is none)
  for at in recalls {
    if heir is some(other) and other != at {
      page[at].recall = Recall { source: other, key_change: before[at].recall?.key_change }
    } else {
      page[at] = written_out(before, at)
    }
  }

  page
}

fn positions(page: [SectionLayout]) -> List<Int> { List.filled_by(page.size, at => at) }

// Returns a recall of an ordinary section that plays as the one at `at` does, by trying it with no
// key change, and then with each that's played.
fn recall_playing(page: [SectionLayout], at: Int, source: Int) -> Recall? {
  if page[at].recall is not none or model.is_source(page, at) or at == source { return none }

  played = model.play_each(page)
  var changes: List<KeyChange?> = [none], turned = copy page
  for bar in played[at] { changes.push_unique(bar.key_change) }
  for key_change in changes {
    turned[at] = recall_named("", Recall { source, key_change })
    if model.play_each(turned) == played { return turned[at].recall }
  }

  none
}

fn recall_named(name: Str, recall: Recall) -> SectionLayout {
  SectionLayout { name, bars: [], repeats: [], recall }
}

fn check_recallable(chart: Chart) {
  page = chart.layout()
  listed = positions(page).filter_map(at => {
    if page[at].bars.is_empty() { return none }
    source = try positions(page[..at]).find_where(
      earlier => page[earlier].recall is none and recall_playing(page, at, earlier) is not none
    )
    (at, Int(source), Int(page[at].bars.size))
  })

  expect chart.recallable().map(found => (Int(found.section), Int(found.source), Int(found.saved)))
    == listed

  // None of them is another's source, so they can all be turned.
  var turned = copy chart
  for (at, source, _) in listed { turned.make_recall(at, source) }
  expect turned.played() == chart.played() and turned.recallable().is_empty()
}

fn check_page(chart: Chart) {
  page = chart.layout()
  links = model.read_page(page)
  expect chart.order() == links and chart.played() == model.play(page)
  for repeat in page.flat_map(section => section.repeats) {
    expect repeat.endings.all(ending => ending.passes.is_sorted())
    expect repeat.endings.map(ending => ending.passes[0]).is_sorted()
  }

  for place in model.places(page) {
    plays = chart.plays_of(place)
    expect chart.bar(place) == model.bar_at(page, place) and not plays.is_empty()
    for position, link in links { expect plays.has(position) == (link.written == place) }
  }
}

test "after any edits, the chart plays what a player would read from its page" (edits: Edits) {
  var chart = starting_chart()
  for change in edits {
    check_edit(edit chart, change)
    check_page(chart)
  }
}

// A section or a bar that may not be there.
type Position = Int where -1 <= it <= 7

type SectionEdit =
  | add
  | rename(Few)
  | remove(Few)
  | move(Few, Few)
  | duplicate(Few)
  | split(Few, Position)
  | join(Few)
  | recall(Position)
  | set_key(Position, Lift)
  | write_out(Position)
  | turn(Position, Position)

// Each is a bar with that key change.
table Lift | text: Str {
  cleared  | "1"
  by_two   | "by2:1"
  to_four  | "to4:1"
}

type Step = bars(Edit) | sections(SectionEdit)
type Steps = List<Step> where it.size <= 20

fn moved_by(repeats: [RepeatSigns], bars: Int) -> List<RepeatSigns> {
  repeats.map(signs => RepeatSigns {
    ..signs,
    first: signs.first + bars,
    endings: signs.endings.map(ending => EndingBracket { ..ending, first: ending.first + bars }),
  })
}

// Returns the sections at some positions, in that order, with each recall following its source.
fn arranged(page: [SectionLayout], order: [Int]) -> List<SectionLayout> {
  order.map(at => {
    recall = page[at].recall else return page[at]
    source = order.find(recall.source) else panic("a recall has lost its source")
    recall_named(page[at].name, Recall { ..recall, source })
  })
}

// Returns the page with a section's two halves in its place, and its recalls split to match.
fn halved(
  before: [SectionLayout],
  source: Int,
  head: SectionLayout,
  tail: SectionLayout,
) -> List<SectionLayout> {
  var page = replaced(before, source, head) + [tail], order = List<Int>()
  for at, section in before {
    order.push(at)
    if at == source { order.push(before.size) }
    if section.recall?.source != source { continue }

    var second = Recall { source: before.size }
    if head.bars.is_empty() {
      second.key_change = section.recall?.key_change
      page[at].recall = Recall { source }
    }

    order.push(page.size)
    page.push(recall_named(tail.name, second))
  }

  arranged(page, order)
}

fn replaced(page: [SectionLayout], at: Int, section: SectionLayout) -> List<SectionLayout> {
  page[..at] + [section] + page[at + 1..]
}

// Returns the page after an edit to its sections, or none if it should be refused.
fn expected_page(page: [SectionLayout], change: SectionEdit, name: Str) -> List<SectionLayout>? {
  all = positions(page)
  match change {
    :add => page + [SectionLayout { name, bars: [], repeats: [] }]
    :rename(at) => {
      renamed = SectionLayout { ..(try page.get(at)), name }
      page[..at] + [renamed] + page[at + 1..]
    }
    :remove(at) => if at < page.size {
      arranged(handed_over(page, at), all[..at] + all[at + 1..])
    } else {
      none
    }
    :move(from, to) => {
      if max(from, to) >= page.size { return none }
      others = all[..from] + all[from + 1..]
      arranged(page, others[..to] + [all[from]] + others[to..])
    }
    :duplicate(at) => page + [try page.get(at)]
    :split(at, bar) => {
      whole = try page.get(at)
      if whole.recall is not none or not 0 <= bar <= whole.bars.size { return none }
      if whole.repeats.any(signs => signs.first < bar < signs.first + signs.size) { return none }

      earlier = whole.repeats.filter(signs => signs.first < bar)
      later = moved_by(whole.repeats[earlier.size..], -bar)
      head = SectionLayout { name: whole.name, bars: whole.bars[..bar], repeats: earlier }
      tail = SectionLayout { name, bars: whole.bars[bar..], repeats: later }
      halved(page, at, head, tail)
    }
    :join(at) => {
      head = try page.get(at)
      tail = try page.get(at + 1)
      if head.recall is not none or tail.recall is not none { return none }
      if model.is_source(page, at) or model.is_source(page, at + 1) { return none }

      repeats = head.repeats + moved_by(tail.repeats, head.bars.size)
      whole = SectionLayout { ..head, bars: head.bars + tail.bars, repeats }
      arranged(replaced(page, at, whole), all[..at + 1] + all[at + 2..])
    }
    :recall(at) =>
      page + [recall_named(name, Recall { source: model.source_of(page, try all.get(at)) })]
    :set_key(at, lift) => {
      recall = Recall { ..(try page.get(at)?.recall), key_change: one_bar(lift.text).key_change }
      marks = model.play_each(page)[recall.source].map(bar => bar.key_change)
      if marks.first() is some(some(:to(degree))) and marks[1..].has(:to(degree)) {
        if recall.key_change is some(own) and own != :to(degree) { return none }
      }

      replaced(page, at, recall_named(page[at].name, recall))
    }
    :write_out(at) => if page.get(at)?.recall is none {
      none
    } else {
      replaced(page, at, written_out(page, at))
    }
    :turn(at, source) => {
      recall = try recall_playing(page, try all.get(at), model.source_of(page, try all.get(source)))
      replaced(page, at, recall_named(page[at].name, recall))
    }
  }
}

fn make_in_sections(edit chart: Chart, change: SectionEdit, name: Str) {
  end = chart.layout().size
  match change {
    :add => { expect chart.add_section(name) == end }
    :rename(at) => chart.rename_section(at, name)
    :remove(at) => chart.remove_section(at)
    :move(from, to) => chart.move_section(from, to)
    :duplicate(at) => {
      position = chart.copy_section(at)
      expect position == end
    }
    :split(section, bar) => chart.split_section(Place { section, bar }, name)
    :join(at) => chart.join_sections(at)
    :recall(source) => {
      position = chart.add_recall(name, source)
      expect position == end
    }
    :set_key(at, lift) => chart.set_recall_key(at, one_bar(lift.text).key_change)
    :write_out(at) => chart.write_out(at)
    :turn(at, source) => chart.make_recall(at, source)
  }
}

fn check_section_edit(edit chart: Chart, change: SectionEdit, name: Str) {
  before = chart.layout()
  if expected_page(before, change, name) is some(page) {
    make_in_sections(edit chart, change, name)
    expect chart.layout() == page
    if change is :write_out(_) | :turn(_, _) | :split(_, _) {
      expect chart.played() == model.play(before)
    }
  } else {
    expect make_in_sections(edit chart, change, name) fails _
    expect chart.layout() == before
  }
}

// Returns "by2:(2) / Verse / Chorus / (2) / (1) / to4:(1) / Verse / Tag".
fn chart_with_recalls() -> Chart {
  var chart = starting_chart()
  for source in [1, 0, 0] { _ = chart.add_recall("Recall of {source}", source) }
  chart.set_recall_key(5, one_bar("to4:1").key_change)
  _ = chart.copy_section(0)
  chart.move_section(2, 6)
  chart.set_recall_key(chart.add_recall("Intro", 1), one_bar("by2:1").key_change)
  chart.move_section(7, 0)
  chart
}

// Builds a chart from its page, in the way that README.md gives.
fn rebuilt(page: [SectionLayout]) -> Chart {
  var chart = Chart.new()
  for section in page { _ = chart.add_section(section.name) }
  for at, section in page {
    recall = section.recall else continue
    chart.make_recall(at, recall.source)
    chart.set_recall_key(at, recall.key_change)
  }

  for at, section in page {
    if section.recall is none { write_section(edit chart, at, section) }
  }

  chart
}

fn write_section(edit chart: Chart, at: Int, section: SectionLayout) {
  var written = 0
  for repeat in section.repeats {
    first = Place { section: at, bar: repeat.first }
    body_end = repeat.endings.first()?.first else (repeat.first + repeat.size)
    chart.add_bars(Place { section: at, bar: written }, section.bars[written..body_end])
    chart.add_repeat(first, body_end - repeat.first, repeat.passes)
    for ending in repeat.endings {
      bars = section.bars[ending.first..ending.first + ending.size]
      chart.set_ending(first, ending.passes.map(pass => Int(pass)), bars)
    }

    written = repeat.first + repeat.size
  }

  chart.add_bars(Place { section: at, bar: written }, section.bars[written..])
}

fn check_steps(start: Chart, steps: [Step]) {
  var chart = copy start
  for number, step in steps {
    match step {
      :bars(change) => check_edit(edit chart, change)
      :sections(change) => check_section_edit(edit chart, change, "Part {number}")
    }

    check_page(chart)
    check_recallable(chart)
  }

  expect rebuilt(chart.layout()) == chart
}

test "edits to sections carry their names, bars and signs along" (steps: Steps) {
  check_steps(starting_chart(), steps)
}

test "edits to a chart with recalls leave the page that the model gives" (steps: Steps) {
  check_steps(chart_with_recalls(), steps)
}

// Returns `chart_with_recalls`, with a Verse that goes to its own key on every pass, and one recall
// of it that already drops back.
fn chart_with_keyed_source() -> Chart {
  var chart = chart_with_recalls()
  chart.set_recall_key(4, one_bar("by2:1").key_change)
  chart.replace_bar(Place { section: 1, bar: 0 }, notation.bars("to4:1"))
  chart
}

test "so do edits to a chart whose source goes back to its own key" (steps: Steps) {
  check_steps(chart_with_keyed_source(), steps)
}

// Returns the chart with a last section that leaves room for just `room` more played bars.
fn nearly_full(chart: Chart, room: Int) -> Chart {
  var full = copy chart
  vamp = Place { section: full.add_section("Vamp"), bar: 0 }
  full.add_bars(vamp, notation.bars("1"))
  full.add_repeat(vamp, 1, 10_000 - chart.played().size - room)
  full
}

// Makes a step, and returns the words of its refusal, if there is one.
fn refusal(edit chart: Chart, step: Step, place: Place) -> Text? {
  {
    match step {
      :bars(change) => make(edit chart, change, place)
      :sections(change) => make_in_sections(edit chart, change, "Part")
    }
  } catch problem {
    return problem.describe()
  }

  none
}

// The tests above say what a step does to a short song. This makes it again in a long song.
fn check_limit(start: Chart, steps: [Step]) {
  var chart = copy start
  for step in steps {
    before = copy chart
    written = model.places(before.layout())
    if written.is_empty() { return }

    place = written[if step is :bars(change) { pick_of(change) % written.size } else { 0 }]
    reason = refusal(edit chart, step, place)
    added = max(chart.played().size - before.played().size, 0)

    // A section that isn't there in the short song could be the long one's vamp.
    if step is :sections(_) and reason is not none { continue }

    var roomy = nearly_full(before, added)
    expect refusal(edit roomy, step, place) == reason
    if added == 0 { continue }

    var tight = nearly_full(before, added - 1)
    expect refusal(edit tight, step, place) is some(words) and words.contains("10,000")
    expect tight == nearly_full(before, added - 1)
  }
}

test "an edit is too long exactly if it would pass the limit, and has no other fault" (
  steps: Steps,
) {
  check_limit(starting_chart(), steps)
}

test "an edit to a source counts toward the limit once more for each recall" (steps: Steps) {
  check_limit(chart_with_recalls(), steps)
}
