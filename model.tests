// A slow, plain model of a chart, which session.tests compares the library with. It reads the
// printed page as a player would, and says what each edit should leave. It uses nothing of the
// library's but its types, so that one slip can't be in both.

import ./bar { Bar }
import ./layout { RepeatSigns, SectionLayout }
import ./notation { one_bar }
import ./numchart { Link, Place }

// ---- Reading the page ----

// Returns the written bars that are read on one pass of a repeat.
pub fn read_pass(repeat: RepeatSigns, pass: Int) -> List<Int> {
  var positions = List<Int>()
  for bar in repeat.first..repeat.first + repeat.size {
    bracket = repeat.endings.first_where(ending => ending.first <= bar < ending.first + ending.size)
    if bracket.map(ending => ending.passes.has(pass)) else true { positions.push(bar) }
  }

  positions
}

pub fn source_of(page: [SectionLayout], at: Int) -> Int { page[at].recall?.source else at }

pub fn is_source(page: [SectionLayout], at: Int) -> Bool {
  page.any(section => section.recall?.source == at)
}

pub fn read_page(page: [SectionLayout]) -> List<Link> {
  var links = List<Link>()
  for playing in 0..page.size {
    section = source_of(page, playing)
    source = page[section]
    var next = 0
    while next < source.bars.size {
      repeat = source.repeats.first_where(signs => signs.first == next)
        else RepeatSigns { first: next, size: 1, passes: 1, endings: [] }
      for pass in 0..repeat.passes {
        for bar in read_pass(repeat, pass) {
          links.push(Link { written: Place { section, bar }, pass, playing })
        }
      }

      next += repeat.size
    }
  }

  links
}

pub fn bar_at(page: [SectionLayout], place: Place) -> Bar { page[place.section].bars[place.bar] }

// Returns what's played for each section, if each time that a bar is read, it's heard as `hear`
// says.
fn play_as(page: [SectionLayout], hear: fn(Link) -> List<Bar>) -> List<List<Bar>> {
  var parts = List.filled(page.size, List<Bar>())
  for link in read_page(page) { parts[link.playing].append(hear(link)) }
  for at, section in page {
    if section.recall?.key_change is some(change) and not parts[at].is_empty() {
      parts[at][0].key_change = change
    }
  }

  parts
}

pub fn play_each(page: [SectionLayout]) -> List<List<Bar>> {
  play_as(page, link => [bar_at(page, link.written)])
}

pub fn play(page: [SectionLayout]) -> List<Bar> { joined(play_each(page)) }

fn joined(parts: [List<Bar>]) -> List<Bar> { parts.flat_map(bars => bars) }

pub fn places(page: [SectionLayout]) -> List<Place> {
  var all = List<Place>()
  for at, section in page {
    for bar in 0..section.bars.size { all.push(Place { section: at, bar }) }
  }

  all
}

fn repeat_holding(page: [SectionLayout], place: Place) -> Size? {
  page[place.section].repeats.find_where(signs => {
    signs.first <= place.bar < signs.first + signs.size
  })
}

// ---- Edits to bars and repeats ----

// With so few bars, passages often repeat by chance, or differ only in their beats or a bass note.
pub table Word | text: Str {
  one          | "1"
  four         | "4"
  split        | "4_5"
  uneven       | "4*3_5*1"
  inverted     | "4_5/b7"
  lifted       | "by2:1"
  moved        | "to4:1"
}

pub type Words = List<Word> where it.size <= 3
pub type Few = Int where 0 <= it <= 4

// A u8 picks a written or played bar, by its remainder.
pub type Edit =
  | add_bars(u8, Words)
  | replace_bar(u8, Words)
  | add_repeat(u8, Few, Few)
  | remove_repeat(u8)
  | set_passes(u8, Few)
  | set_ending(u8, Few, Few, Words)
  | change_pass(u8, Word)
  | split_pass(u8)
  | unfold(u8)
  | fold_each

pub fn bars_of(words: [Word]) -> List<Bar> { words.map(word => one_bar(word.text)) }

// Returns what should be played after an edit at `place`, or none if it should be refused.
pub fn played_after(before: [SectionLayout], change: Edit, place: Place) -> List<Bar>? {
  var page = copy before
  links = read_page(before)
  holder = repeat_holding(before, place)
  edit section = page[place.section]
  match change {
    :add_bars(_, words) => {
      if holder is some(at) and section.repeats[at].first != place.bar { return none }
      return joined(play_as(before, link => {
        added = if link.written == place and link.pass == 0 { bars_of(words) } else { [] }
        added + [bar_at(before, link.written)]
      }))
    }
    :replace_bar(_, words) => return joined(play_as(before, link => {
      if link.written == place { bars_of(words) } else { [bar_at(before, link.written)] }
    }))
    :add_repeat(_, size, passes) => {
      end = place.bar + size
      if size < 1 or passes < 2 or end > section.bars.size { return none }
      if section.repeats.any(signs => signs.first < end and place.bar < signs.first + signs.size) {
        return none
      }

      section.repeats.push(RepeatSigns { first: place.bar, size, passes, endings: [] })
    }
    :remove_repeat(_) => section.repeats.remove(try holder)
    :set_passes(_, passes) => {
      edit repeat = section.repeats[try holder]
      if passes < 2 { return none }

      // Each pass is listed as the old one that it plays like.
      var like = List.filled_by(repeat.passes, pass => pass)
      while like.size < passes { like.insert(like.size - 1, like[like.size - 2]) }
      while like.size > passes { _ = like.remove(like.size - 2) }
      for edit ending in repeat.endings {
        ending.passes =
          List.filled_by(passes, pass => Size(pass)).filter(pass => ending.passes.has(like[pass]))
        if ending.passes.is_empty() { return none }
      }

      repeat.passes = passes
    }
    :set_ending(_, one, other, words) => {
      repeat = section.repeats[try holder]
      if max(one, other) >= repeat.passes { return none }

      body_end = repeat.endings.first()?.first else (repeat.first + repeat.size)
      return joined(play_as(before, link => {
        bar = link.written.bar
        is_chosen = link.written.section == place.section
          and repeat.first <= bar < repeat.first + repeat.size
          and (link.pass == one or link.pass == other)
        var bars: List<Bar> = [bar_at(before, link.written)]
        if is_chosen and bar >= body_end { bars.clear() }
        if is_chosen and bar == body_end - 1 { bars.append(bars_of(words)) }
        bars
      }))
    }
    :change_pass(pick, word) => {
      var played = play(before)
      played[Int(pick) % links.size].slots = one_bar(word.text).slots
      return played
    }
    :unfold(_) => if holder is none { return none }
    :split_pass(_) | :fold_each => {}
  }

  play(page)
}
