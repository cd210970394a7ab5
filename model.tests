// A slow, plain model of a chart, which session.tests compares the library with. It reads the
// printed page as a player would, and says what each edit should leave. It uses nothing of the
// library's but its types, so that one slip can't be in both.

import ./bar { Bar }
import ./layout { EndingBracket, RepeatSigns, SectionLayout }
import ./notation { one_bar }
import ./numchart { Link, Place }
import ./pitch { KeyChange }
import ./section { Recall }

// ---- Reading the page ----

// Returns the written bars that are read on one pass of a repeat.
fn read_pass(repeat: RepeatSigns, pass: Int) -> List<Int> {
  var positions = List<Int>()
  for bar in repeat.first..repeat.first + repeat.size {
    bracket = repeat.endings.first_where(ending => ending.first <= bar < ending.first + ending.size)
    if bracket.map(ending => ending.passes.has(pass)) else true { positions.push(bar) }
  }

  positions
}

fn source_of(page: [SectionLayout], at: Int) -> Int { page[at].recall?.source else at }

fn is_source(page: [SectionLayout], at: Int) -> Bool {
  page.any(section => section.recall?.source == at)
}

pub fn read_page(page: [SectionLayout]) -> List<Link> {
  var links = List<Link>()
  for playing in 0..page.size {
    section = source_of(page, playing)
    source = page[section]
    var next = 0
    while next < source.bars.size {
      repeat = source.repeats.first_where(signs => signs.first == next)
        else RepeatSigns { first: next, size: 1, passes: 1, endings: [] }
      for pass in 0..repeat.passes {
        for bar in read_pass(repeat, pass) {
          links.push(Link { written: Place { section, bar }, pass, playing })
        }
      }

      next += repeat.size
    }
  }

  links
}

pub fn bar_at(page: [SectionLayout], place: Place) -> Bar { page[place.section].bars[place.bar] }

// Returns what's played for each section, if each time that a bar is read, it's heard as `hear`
// says.
fn play_as(page: [SectionLayout], hear: fn(Link) -> List<Bar>) -> List<List<Bar>> {
  var parts = List.filled(page.size, List<Bar>())
  for link in read_page(page) { parts[link.playing].append(hear(link)) }
  for at, section in page {
    if section.recall?.key_change is some(change) and not parts[at].is_empty() {
      parts[at][0].key_change = change
    }
  }

  parts
}

fn play_each(page: [SectionLayout]) -> List<List<Bar>> {
  play_as(page, link => [bar_at(page, link.written)])
}

pub fn play(page: [SectionLayout]) -> List<Bar> { joined(play_each(page)) }

fn joined(parts: [List<Bar>]) -> List<Bar> { parts.flat_map(bars => bars) }

pub fn places(page: [SectionLayout]) -> List<Place> {
  var all = List<Place>()
  for at, section in page {
    for bar in 0..section.bars.size { all.push(Place { section: at, bar }) }
  }

  all
}

fn repeat_holding(page: [SectionLayout], place: Place) -> Size? {
  page[place.section].repeats.find_where(signs => {
    signs.first <= place.bar < signs.first + signs.size
  })
}

// ---- Edits to bars and repeats ----

// With so few bars, passages often repeat by chance, or differ only in their beats or a bass note.
pub table Word | text: Str {
  one          | "1"
  four         | "4"
  split        | "4_5"
  uneven       | "4*3_5*1"
  inverted     | "4_5/b7"
  lifted       | "by2:1"
  moved        | "to4:1"
}

pub type Words = List<Word> where it.size <= 3
pub type Few = Int where 0 <= it <= 4

// A u8 picks a written or played bar, by its remainder.
pub type Edit =
  | add_bars(u8, Words)
  | replace_bar(u8, Words)
  | add_repeat(u8, Few, Few)
  | remove_repeat(u8)
  | set_passes(u8, Few)
  | set_ending(u8, Few, Few, Words)
  | change_pass(u8, Word)
  | split_pass(u8)
  | unfold(u8)
  | fold_each

pub fn bars_of(words: [Word]) -> List<Bar> { words.map(word => one_bar(word.text)) }

// Returns what should be played after an edit at `place`, or none if it should be refused.
pub fn played_after(before: [SectionLayout], change: Edit, place: Place) -> List<Bar>? {
  var page = copy before
  links = read_page(before)
  holder = repeat_holding(before, place)
  edit section = page[place.section]
  match change {
    :add_bars(_, words) => {
      if holder is some(at) and section.repeats[at].first != place.bar { return none }
      return joined(play_as(before, link => {
        added = if link.written == place and link.pass == 0 { bars_of(words) } else { [] }
        added + [bar_at(before, link.written)]
      }))
    }
    :replace_bar(_, words) => return joined(play_as(before, link => {
      if link.written == place { bars_of(words) } else { [bar_at(before, link.written)] }
    }))
    :add_repeat(_, size, passes) => {
      end = place.bar + size
      if size < 1 or passes < 2 or end > section.bars.size { return none }
      if section.repeats.any(signs => signs.first < end and place.bar < signs.first + signs.size) {
        return none
      }

      section.repeats.push(RepeatSigns { first: place.bar, size, passes, endings: [] })
    }
    :remove_repeat(_) => section.repeats.remove(try holder)
    :set_passes(_, passes) => {
      edit repeat = section.repeats[try holder]
      if passes < 2 { return none }

      // Each pass is listed as the old one that it plays like.
      var like = List.filled_by(repeat.passes, pass => pass)
      while like.size < passes { like.insert(like.size - 1, like[like.size - 2]) }
      while like.size > passes { _ = like.remove(like.size - 2) }
      for edit ending in repeat.endings {
        ending.passes =
          List.filled_by(passes, pass => Size(pass)).filter(pass => ending.passes.has(like[pass]))
        if ending.passes.is_empty() { return none }
      }

      repeat.passes = passes
    }
    :set_ending(_, one, other, words) => {
      repeat = section.repeats[try holder]
      if max(one, other) >= repeat.passes { return none }

      body_end = repeat.endings.first()?.first else (repeat.first + repeat.size)
      return joined(play_as(before, link => {
        bar = link.written.bar
        is_chosen = link.written.section == place.section
          and repeat.first <= bar < repeat.first + repeat.size
          and (link.pass == one or link.pass == other)
        var bars: List<Bar> = [bar_at(before, link.written)]
        if is_chosen and bar >= body_end { bars.clear() }
        if is_chosen and bar == body_end - 1 { bars.append(bars_of(words)) }
        bars
      }))
    }
    :change_pass(pick, word) => {
      var played = play(before)
      played[Int(pick) % links.size].slots = one_bar(word.text).slots
      return played
    }
    :unfold(_) => if holder is none { return none }
    :split_pass(_) | :fold_each => {}
  }

  play(page)
}

// ---- Recalls ----

// Returns a section that begins with a repeat, with that repeat's first pass split off.
fn first_pass_split(section: SectionLayout) -> SectionLayout {
  repeat = section.repeats[0]
  var bars = read_pass(repeat, 0).map(bar => section.bars[bar]), repeats = List<RepeatSigns>()
  if repeat.passes == 2 {
    bars.append(read_pass(repeat, 1).map(bar => section.bars[bar]))
  } else {
    first = bars.size
    bars.extend(section.bars[..repeat.endings.first()?.first else repeat.size])
    var endings = List<EndingBracket>()
    for pass in 1..repeat.passes {
      for ending in repeat.endings {
        passes: List<Size> = ending.passes.filter_map(listed => Size.of(listed - 1))
        if passes.first() != pass - 1 { continue }
        endings.push(EndingBracket { first: bars.size, size: ending.size, passes })
        bars.extend(section.bars[ending.first..ending.first + ending.size])
      }
    }

    repeats.push(RepeatSigns { first, size: bars.size - first, passes: repeat.passes - 1, endings })
  }

  repeats.append(moved_by(section.repeats[1..], bars.size - repeat.size))
  SectionLayout { name: section.name, bars: bars + section.bars[repeat.size..], repeats }
}

fn written_out(page: [SectionLayout], at: Int) -> SectionLayout {
  var section = SectionLayout { ..page[source_of(page, at)], name: page[at].name }
  change = page[at].recall?.key_change else return section
  if section.bars.is_empty() or section.bars[0].key_change == change { return section }
  if section.repeats.first()?.first == 0 { section = first_pass_split(section) }
  section.bars[0].key_change = change
  section
}

pub fn handed_over(before: [SectionLayout], source: Int) -> List<SectionLayout> {
  var page = copy before
  recalls = positions(page).filter(at => page[at].recall?.source == source)
  heir = recalls.first_where(at => before[at].recall?.key_change is none)
  for at in recalls {
    if heir is some(other) and other != at {
      page[at].recall = Recall { source: other, key_change: before[at].recall?.key_change }
    } else {
      page[at] = written_out(before, at)
    }
  }

  page
}

fn positions(page: [SectionLayout]) -> List<Int> { List.filled_by(page.size, at => at) }

// Returns a recall of an ordinary section that plays as the one at `at` does, by trying it with no
// key change, and then with each that's played.
fn recall_playing(page: [SectionLayout], at: Int, source: Int) -> Recall? {
  if page[at].recall is not none or is_source(page, at) or at == source { return none }

  played = play_each(page)
  var changes: List<KeyChange?> = [none], turned = copy page
  for bar in played[at] { changes.push_unique(bar.key_change) }
  for key_change in changes {
    turned[at] = recall_named("", Recall { source, key_change })
    if play_each(turned) == played { return turned[at].recall }
  }

  none
}

fn recall_named(name: Str, recall: Recall) -> SectionLayout {
  SectionLayout { name, bars: [], repeats: [], recall }
}

// Lists each section that could recall an earlier one, with that source and the bars it would save.
pub fn recallable(page: [SectionLayout]) -> List<(Int, Int, Int)> {
  positions(page).filter_map(at => {
    if page[at].bars.is_empty() { return none }
    source = try positions(page[..at]).find_where(
      earlier => page[earlier].recall is none and recall_playing(page, at, earlier) is not none
    )
    (at, Int(source), Int(page[at].bars.size))
  })
}

// ---- Edits to sections ----

// A section or a bar that may not be there.
pub type Position = Int where -1 <= it <= 7

pub type SectionEdit =
  | add
  | rename(Few)
  | remove(Few)
  | move(Few, Few)
  | duplicate(Few)
  | split(Few, Position)
  | join(Few)
  | recall(Position)
  | set_key(Position, Lift)
  | write_out(Position)
  | turn(Position, Position)

// Each is a bar with that key change.
pub table Lift | text: Str {
  cleared      | "1"
  by_two       | "by2:1"
  to_four      | "to4:1"
}

fn moved_by(repeats: [RepeatSigns], bars: Int) -> List<RepeatSigns> {
  repeats.map(signs => RepeatSigns {
    ..signs,
    first: signs.first + bars,
    endings: signs.endings.map(ending => EndingBracket { ..ending, first: ending.first + bars }),
  })
}

// Returns the sections at some positions, in that order, with each recall following its source.
fn arranged(page: [SectionLayout], order: [Int]) -> List<SectionLayout> {
  order.map(at => {
    recall = page[at].recall else return page[at]
    source = order.find(recall.source) else panic("a recall has lost its source")
    recall_named(page[at].name, Recall { ..recall, source })
  })
}

// Returns the page with a section's two halves in its place, and its recalls split to match.
fn halved(
  before: [SectionLayout],
  source: Int,
  head: SectionLayout,
  tail: SectionLayout,
) -> List<SectionLayout> {
  var page = replaced(before, source, head) + [tail], order = List<Int>()
  for at, section in before {
    order.push(at)
    if at == source { order.push(before.size) }
    if section.recall?.source != source { continue }

    var second = Recall { source: before.size }
    if head.bars.is_empty() {
      second.key_change = section.recall?.key_change
      page[at].recall = Recall { source }
    }

    order.push(page.size)
    page.push(recall_named(tail.name, second))
  }

  arranged(page, order)
}

fn replaced(page: [SectionLayout], at: Int, section: SectionLayout) -> List<SectionLayout> {
  page[..at] + [section] + page[at + 1..]
}

// Returns the page after an edit to its sections, or none if it should be refused.
pub fn page_after(page: [SectionLayout], change: SectionEdit, name: Str) -> List<SectionLayout>? {
  all = positions(page)
  match change {
    :add => page + [SectionLayout { name, bars: [], repeats: [] }]
    :rename(at) => {
      renamed = SectionLayout { ..(try page.get(at)), name }
      page[..at] + [renamed] + page[at + 1..]
    }
    :remove(at) => if at < page.size {
      arranged(handed_over(page, at), all[..at] + all[at + 1..])
    } else {
      none
    }
    :move(from, to) => {
      if max(from, to) >= page.size { return none }
      others = all[..from] + all[from + 1..]
      arranged(page, others[..to] + [all[from]] + others[to..])
    }
    :duplicate(at) => page + [try page.get(at)]
    :split(at, bar) => {
      whole = try page.get(at)
      if whole.recall is not none or not 0 <= bar <= whole.bars.size { return none }
      if whole.repeats.any(signs => signs.first < bar < signs.first + signs.size) { return none }

      earlier = whole.repeats.filter(signs => signs.first < bar)
      later = moved_by(whole.repeats[earlier.size..], -bar)
      head = SectionLayout { name: whole.name, bars: whole.bars[..bar], repeats: earlier }
      tail = SectionLayout { name, bars: whole.bars[bar..], repeats: later }
      halved(page, at, head, tail)
    }
    :join(at) => {
      head = try page.get(at)
      tail = try page.get(at + 1)
      if head.recall is not none or tail.recall is not none { return none }
      if is_source(page, at) or is_source(page, at + 1) { return none }

      repeats = head.repeats + moved_by(tail.repeats, head.bars.size)
      whole = SectionLayout { ..head, bars: head.bars + tail.bars, repeats }
      arranged(replaced(page, at, whole), all[..at + 1] + all[at + 2..])
    }
    :recall(at) => page + [recall_named(name, Recall { source: source_of(page, try all.get(at)) })]
    :set_key(at, lift) => {
      recall = Recall { ..(try page.get(at)?.recall), key_change: one_bar(lift.text).key_change }
      marks = play_each(page)[recall.source].map(bar => bar.key_change)
      if marks.first() is some(some(:to(degree))) and marks[1..].has(:to(degree)) {
        if recall.key_change is some(own) and own != :to(degree) { return none }
      }

      replaced(page, at, recall_named(page[at].name, recall))
    }
    :write_out(at) => if page.get(at)?.recall is none {
      none
    } else {
      replaced(page, at, written_out(page, at))
    }
    :turn(at, source) => {
      recall = try recall_playing(page, try all.get(at), source_of(page, try all.get(source)))
      replaced(page, at, recall_named(page[at].name, recall))
    }
  }
}
