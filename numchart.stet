// An editable chord chart that's written in scale numbers. It keeps the bars as they stand on the
// page, and works out from them the bars that are played.
//
// Every position counts from 0. Results are copies, so they don't follow later edits.

// A panic would end the host's program, and lose the chart.
must only panic explicitly

import ./bar { Bar, Slot }
import ./block { Block }
import ./fold { Shape }
import ./growth
import ./layout { SectionLayout }
import ./order { Visit }
import ./performance { NamedBar, key_after }
import ./pitch { Key }
import ./problem { Problem }
import ./search { Found }
import ./section { Section, check_room }
import ./tally { PlayedBeats, too_large }

// The most played bars that a song may have, over all its sections, passes and endings. Some calls
// take memory for each one, so without a limit a mistyped number would end the host's program.
export const max_played_bars = 10_000

// A written bar: its section, and its position among the bars that are written there. A repeat's
// body comes first, and then its endings.
pub data Place { section: Int, bar: Int }

// The written bar that a played bar is read from, and on which pass. That's 0 outside a repeat.
pub data Link { written: Place, pass: Size }

// `count` written bars, from `first` on, and the shape of a repeat that plays the same as they do.
pub data Passage { first: Place, count: Int, shape: Shape }

// A passage that could be folded, and how many written bars that would save.
pub data Suggestion { passage: Passage, saved: Size }

pub type Chart { sections: List<Section> }
  // **No series of edits makes the song longer than 10,000 played bars.**
  claim song(@sections).size <= 10_000

  // **Nothing is refused as too long unless it would be.** `add_section` can't be refused, and the
  // other exceptions each claim that for themselves.
  claim every method except [
    add_section,
    copy_section,
    add_bars,
    replace_bar,
    add_repeat,
    set_passes,
    set_ending,
  ] { never fails :too_many_bars }

  // **A refused edit changes nothing.**
  claim every method {
    if fails { identical(self, old self) }
  }

// The bars that are played for some sections, in order.
pub spec fn song(sections: [Section]) -> [Bar] {
  sections.flat_map(section => block.played_in(section.blocks))
}

// A `Link` for claims, whose numbers have no limit.
pub spec data Reading { section: Int, bar: Int, pass: Int }

pub spec fn readings(links: [Link]) -> [Reading] {
  links.map(link => Reading {
    section: link.written.section,
    bar: link.written.bar,
    pass: link.pass,
  })
}

pub spec fn in_section(section: Int, visits: [Visit]) -> [Reading] {
  visits.map(visit => Reading { section, bar: visit.bar, pass: visit.pass })
}

// The way that the band goes through some sections.
pub spec fn song_route(sections: [Section]) -> [Reading] {
  last = sections.last() else return []
  at = sections.size - 1
  song_route(sections[..at]) + in_section(at, order.route(last.blocks))
}

// The way that a player would go through a printed chart.
pub spec fn read_page(page: [SectionLayout]) -> [Reading] {
  last = page.last() else return []
  at = page.size - 1
  read_page(page[..at]) + in_section(at, layout.read_signs(last.repeats, last.bars.size))
}

pub spec fn has_bar(sections: [Section], place: Place) -> Bool {
  0 <= place.section < sections.size
    and 0 <= place.bar < block.written_in(sections[place.section].blocks).size
}

// The blocks of the section that `place` is in, if there is one.
pub spec fn blocks_of(sections: [Section], place: Place) -> [Block] {
  if 0 <= place.section < sections.size { sections[place.section].blocks } else { [] }
}

pub spec fn is_at(reading: Reading, place: Place) -> Bool {
  reading.section == place.section and reading.bar == place.bar
}

// Where `way` comes to a written bar.
pub spec fn positions_at(way: [Reading], place: Place) -> [Int] {
  range_list(0, way.size).filter(i => is_at(way[i], place))
}

// Whether `bar` is written at `place`.
pub spec fn is_written_at(sections: [Section], place: Place, bar: Bar) -> Bool {
  0 <= place.section < sections.size
    and block.written_in(sections[place.section].blocks).get(place.bar) == bar
}

// Whether `joined` is `apart`, but with the bars of the section after `at` moved to the end of that
// one.
pub spec fn is_joined(joined: [Section], apart: [Section], at: Int) -> Bool {
  0 <= at < joined.size
    and apart.size == joined.size + 1
    and apart[..at] == joined[..at]
    and apart[at + 2..] == joined[at + 1..]
    and joined[at].name == apart[at].name
    and joined[at].blocks == apart[at].blocks + apart[at + 1].blocks
}

// Whether the sections have the names that they had, and each plays as many bars as it did.
pub spec fn keeps_sections(sections: [Section], before: [Section]) -> Bool {
  sections.size == before.size and every at, section in sections {
    section.name == before[at].name
      and block.played_in(section.blocks).size == block.played_in(before[at].blocks).size
  }
}

// Whether `suggestion` is the fold that was found in a section.
pub spec fn suggests(suggestion: Suggestion, section: Int, found: Found) -> Bool {
  suggestion.passage.first.section == section
    and suggestion.passage.first.bar == found.first
    and suggestion.passage.count == found.count
    and suggestion.passage.shape == found.shape
    and suggestion.saved == found.saved
}

// Returns a chart with no sections.
export fn Chart.new() -> Chart {
  claim never panics

  Chart { sections: [] }
}

fn Chart.checked_section(self, section: Int) -> Size fails Problem {
  if not 0 <= section < @sections.size { fail :no_such_section }
  section
}

// Returns how many more played bars the song may have.
fn Chart.room(self) -> Size {
  claim never panics
  claim result == 10_000 - song(@sections).size

  var room: Size = max_played_bars
  for at, section in @sections {
    invariant room == max_played_bars - song(@sections[..at]).size

    room -= section.played_size()
  }

  room
}

// Adds an empty section at the end of the chart, and returns its position.
export fn Chart.add_section(edit self, name: Str) -> Size {
  claim never panics
  claim result == (old @sections).size and @sections == old @sections + [Section { name }]

  @sections.push(Section { name })
  @sections.size - 1
}

export fn Chart.rename_section(edit self, section: Int, name: Str) fails Problem {
  spec before = old @sections

  claim never panics
  claim succeeds == (0 <= section < before.size)
  claim if succeeds {
    @sections == before.with_item_at(section, Section { ..before[section], name })
  }

  at = @checked_section(section)
  @sections[at].name = name
}

// Removes a section, with all its bars.
export fn Chart.remove_section(edit self, section: Int) fails Problem {
  claim never panics
  claim succeeds == (0 <= section < (old @sections).size)
  claim if succeeds { @sections == (old @sections).without(section) }

  @sections.remove(@checked_section(section))
}

// Moves a section, so that its position is then `to`.
export fn Chart.move_section(edit self, section: Int, to: Int) fails Problem {
  spec before = old @sections

  claim never panics
  claim succeeds == (0 <= section < before.size and 0 <= to < before.size)
  claim @sections.size == before.size
  claim if succeeds {
    @sections[to] == before[section] and @sections.without(to) == before.without(section)
  }

  (from, target) = (@checked_section(section), @checked_section(to))
  moved = @sections.remove(from)
  @sections.insert(target, moved)
  proof song_around(@sections, target)
}

// Adds a copy of a section at the end of the chart, and returns its position. Editing one of the
// two doesn't change the other.
export fn Chart.copy_section(edit self, section: Int) -> Size fails Problem {
  spec before = old @sections

  claim never panics
  claim succeeds == (0 <= section < before.size and song(before + [before[section]]).size <= 10_000)
  claim if fails :too_many_bars { 0 <= section < before.size }
  claim if succeeds {
    result == before.size and @sections == before + [before[section]]
  }

  at = @checked_section(section)
  proof song_around(@sections, at)
  check_room(@sections[at].played_size(), @room())
  @sections.push(@sections[at])
  @sections.size - 1
}

// Begins a new section at `first`, with the rest of that section's bars. It can't begin inside a
// repeat.
export fn Chart.split_section(edit self, first: Place, name: Str) fails Problem {
  claim never panics except [too_large]
  claim song(@sections) == song(old @sections)
  claim if succeeds {
    is_joined(old @sections, @sections, first.section)
      and block.written_in(@sections[first.section].blocks).size == first.bar
      and @sections[first.section + 1].name == name
  }

  at = @checked_section(first.section)
  rest = @sections[at].split_off(first.bar, name)
  @sections.insert(at + 1, rest)
  proof joining_keeps_song(@sections, old @sections, at)
}

// Moves the next section's bars to the end of this one, and removes that section.
export fn Chart.join_sections(edit self, section: Int) fails Problem {
  claim never panics
  claim song(@sections) == song(old @sections)
  claim succeeds == (0 <= section < (old @sections).size - 1)
  claim if succeeds { is_joined(@sections, old @sections, section) }

  at = @checked_section(section)
  next = @sections.remove(@checked_section(at + 1))
  @sections[at].blocks.append(next.blocks)
  proof joining_keeps_song(old @sections, @sections, at)
}

// Writes bars that are played once, so that the first of them is at `place`. That may be one past
// the section's last bar, but not inside a repeat.
export fn Chart.add_bars(edit self, place: Place, bars: [Bar]) fails Problem {
  claim never panics except [too_large]

  spec size = song(old @sections).size + bars.size

  claim if succeeds { song(@sections).size == size }
  claim if fails :too_many_bars { size > 10_000 }

  at = @checked_section(place.section)
  @sections[at].add_bars(place.bar, bars, @room())
  proof song_grows(@sections, old @sections, at)
}

// Returns a written bar.
export fn Chart.bar(self, place: Place) -> Bar fails Problem {
  claim never panics except [too_large]
  claim succeeds == has_bar(@sections, place)
  claim if succeeds { is_written_at(@sections, place, result) }

  @sections[@checked_section(place.section)].written_bar(place.bar)
}

// Replaces a written bar with any number of others, on every pass that plays it. They go where it
// was, be that a repeat's body or an ending. So to insert a bar there, pass it along with its
// neighbor, and to remove one, pass no bars.
export fn Chart.replace_bar(edit self, place: Place, bars: [Bar]) fails Problem {
  claim never panics except [too_large]

  spec size = song(old @sections).size
    + growth.by_replacing(blocks_of(old @sections, place), place.bar, bars.size)

  claim if succeeds { song(@sections).size == size }
  claim if fails :too_many_bars { size > 10_000 }

  at = @checked_section(place.section)
  @sections[at].replace_bar(place.bar, bars, @room())
  proof song_grows(@sections, old @sections, at)
}

// Puts repeat signs around `count` plain bars, from `first` on, so that they're played `passes`
// times in all, which is at least 2.
export fn Chart.add_repeat(edit self, first: Place, count: Int, passes: Int) fails Problem {
  claim never panics except [too_large]

  spec size = song(old @sections).size + (passes - 1) * count

  claim if succeeds { song(@sections).size == size }
  claim if fails :too_many_bars { size > 10_000 }

  at = @checked_section(first.section)
  @sections[at].add_repeat(first.bar, count, passes, @room())
  proof song_grows(@sections, old @sections, at)
}

// Rubs out the signs of the repeat that holds a bar. Its body and endings stay on the page, and
// are each played once.
export fn Chart.remove_repeat(edit self, place: Place) fails Problem {
  claim never panics except [too_large]

  at = @checked_section(place.section)
  @sections[at].remove_repeat(place.bar)
}

// Sets how many times the repeat that holds a bar is played, by adding or dropping its last passes.
// A new pass has no ending. It's refused if an ending would never be played.
export fn Chart.set_passes(edit self, place: Place, passes: Int) fails Problem {
  claim never panics except [too_large]

  spec size =
    song(old @sections).size + growth.by_passes(blocks_of(old @sections, place), place.bar, passes)

  claim if succeeds { song(@sections).size == size }
  claim if fails :too_many_bars { size > 10_000 }

  at = @checked_section(place.section)
  @sections[at].set_passes(place.bar, passes, @room())
  proof song_grows(@sections, old @sections, at)
}

// Gives some passes a new ending in place of the ones they had, in the repeat that holds a bar.
// With no bars, those passes have no ending. An ending that has lost all its passes is removed.
export fn Chart.set_ending(edit self, place: Place, passes: [Int], bars: [Bar]) fails Problem {
  claim never panics except [too_large]

  spec size = song(old @sections).size
    + growth.by_ending(blocks_of(old @sections, place), place.bar, passes, bars.size)

  claim if succeeds { song(@sections).size == size }
  claim if fails :too_many_bars { size > 10_000 }

  at = @checked_section(place.section)
  @sections[at].set_ending(place.bar, passes, bars, @room())
  proof song_grows(@sections, old @sections, at)
}

// Returns the section that has a played bar, and the bar's position among that section's.
fn Chart.find_played(self, position: Int) -> (Size, Size) fails Problem {
  claim succeeds == (0 <= position < song(@sections).size)
  claim if succeeds {
    result.0 < @sections.size
      and result.1 < block.played_in(@sections[result.0].blocks).size
      and song(@sections[..result.0]).size + result.1 == position
  }

  if position < 0 { fail :no_such_bar }

  var left = position
  for at, section in @sections {
    invariant left >= 0 and song(@sections[..at]).size + left == position

    size = section.played_size()
    if left < size { return (at, left) }
    left -= size
  }

  fail :no_such_bar
}

// Changes the chords of the played bar at `position`, and of no other. If other passes read the
// same written bar, the repeat is split, as by `split_pass`. The bar keeps its key change.
export fn Chart.change_pass(edit self, position: Int, slots: [Slot]) fails Problem {
  spec before = song(old @sections)

  claim never panics

  // **Changing one pass leaves every other played bar the same.**
  claim succeeds == (0 <= position < before.size and slots.size >= 1)
  claim song(@sections).size == before.size
  claim keeps_sections(@sections, old @sections)
  claim every i, bar in song(@sections) {
    if succeeds and i == position {
      bar.slots == slots and bar.key_change == before[i].key_change
    } else {
      bar == before[i]
    }
  }

  // Nor does any bar end up in another key.
  claim every home: Key {
    every n in 0..=before.size {
      key_after(song(@sections)[..n], home) == key_after(before[..n], home)
    }
  }

  (at, offset) = @find_played(position)
  if slots.is_empty() { fail :empty_bar }

  proof song_around(@sections, at)
  current = @sections[at].played_bar(offset)
  if current.slots == slots { return }
  @sections[at].set_played_bar(offset, Bar { slots, key_change: current.key_change })
  proof song_around(@sections, at)
}

// Gives the played bar at `position` a written bar of its own, and returns where that is. Use it
// to make any other edit to just one pass, such as a key change or an extra bar. If the bar is in a
// repeat's body, its whole pass is written out, between repeats for the passes on each side. If
// it's in a shared ending, its pass gets a copy of that ending.
export fn Chart.split_pass(edit self, position: Int) -> Place fails Problem {
  claim never panics except [too_large]
  claim succeeds == (0 <= position < song(old @sections).size)
  claim song(@sections) == song(old @sections)
  claim keeps_sections(@sections, old @sections)

  (at, offset) = @find_played(position)
  @sections[at].set_played_bar(offset, @sections[at].played_bar(offset))
  Place { section: at, bar: order.written_at(@sections[at].blocks, offset) }
}

// Writes out the repeat that holds a bar, pass after pass.
export fn Chart.unfold(edit self, place: Place) fails Problem {
  claim never panics except [too_large]

  // **Unfolding never changes what's played.**
  claim song(@sections) == song(old @sections)
  claim keeps_sections(@sections, old @sections)

  at = @checked_section(place.section)
  @sections[at].unfold(place.bar)
}

// Rewrites a passage as one repeat. The passage may include whole repeats. It's refused if the new
// repeat would play anything different.
export fn Chart.fold(edit self, passage: Passage) fails Problem {
  claim never panics except [too_large]

  // **Folding never changes what's played.**
  claim song(@sections) == song(old @sections)
  claim keeps_sections(@sections, old @sections)

  // **Any shape that plays the same is accepted.**
  claim succeeds == section.can_fold(
    blocks_of(old @sections, passage.first),
    passage.first.bar,
    passage.count,
    passage.shape,
  )

  at = @checked_section(passage.first.section)
  proof song_around(@sections, at)
  proof growth.plays_all_written(@sections[at].blocks)
  @sections[at].fold(passage.first.bar, passage.count, passage.shape)
}

// Returns passages that would be at least two bars shorter as repeats. They're in order, and don't
// overlap. Folding one moves the bars after it, so to fold several, begin with the last.
export fn Chart.foldable(self) -> List<Suggestion> {
  claim never panics except [too_large]

  // **Every section is searched, and all that's found there is suggested.**
  claim every at, section in @sections {
    every found in search.find_folds(section.blocks) {
      result.any(suggestion => suggests(suggestion, at, found))
    }
  }

  var suggestions = List<Suggestion>()
  for at, section in @sections {
    for found in search.find_folds(section.blocks) {
      first = Place { section: at, bar: found.first }
      passage = Passage { first, count: found.count, shape: found.shape }
      suggestions.push(Suggestion { passage, saved: found.saved })
    }
  }

  suggestions
}

// Returns what there is to print for each section.
export fn Chart.layout(self) -> List<SectionLayout> {
  claim never panics except [too_large]

  // **The printed signs lead a player the same way as `order` does.**
  claim read_page(result) == song_route(@sections)
  claim result.size == @sections.size
  claim every at, section in @sections {
    result[at].name == section.name and result[at].bars == block.written_in(section.blocks)
  }

  page = @sections.map(section => layout.of_section(section))
  prove every n in 0..=page.size { read_page(page[..n]) == song_route(@sections[..n]) }
  page
}

// Returns the bars that are played, in order and in numbers.
export fn Chart.played(self) -> List<Bar> {
  claim never panics
  claim result == song(@sections)

  @sections.flat_map(section => block.played(section.blocks))
}

// Returns a link for each played bar, in order.
export fn Chart.order(self) -> List<Link> {
  claim never panics except [too_large]

  // **Every played bar points to its written bar.**
  claim readings(result) == song_route(@sections)
  claim result.size == song(@sections).size
  claim every i, link in result { is_written_at(@sections, link.written, song(@sections)[i]) }

  var links = List<Link>()
  for at, section in @sections {
    invariant readings(links) == song_route(@sections[..at])
    invariant links.size == song(@sections[..at]).size
    invariant every i, link in links {
      is_written_at(@sections, link.written, song(@sections[..at])[i])
    }

    links.append(order.steps(section.blocks).map(step => {
      Link { written: Place { section: at, bar: step.bar }, pass: step.pass }
    }))
  }

  links
}

// Returns the position of each played bar that's read from a written one, in order.
export fn Chart.plays_of(self, place: Place) -> List<Size> fails Problem {
  claim never panics except [too_large]
  claim succeeds == has_bar(@sections, place)
  claim if succeeds { result == positions_at(song_route(@sections), place) }

  // **Every written bar gets played.**
  claim if succeeds { result.size >= 1 } by {
    if succeeds { song_reaches(@sections, place) }
  }

  at = @checked_section(place.section)
  _ = @sections[at].find_written(place.bar)

  var positions = List<Size>(), played: Size = 0
  for number, section in @sections {
    invariant played == song_route(@sections[..number]).size
    invariant positions == positions_at(song_route(@sections[..number]), place)

    runs = order.runs(section.blocks)
    spec earlier = song_route(@sections[..number])
    for i, run in runs {
      invariant played == earlier.size + order.through(runs[..i]).size
      invariant positions
        == positions_at(earlier + in_section(number, order.through(runs[..i])), place)

      spec way = earlier + in_section(number, order.through(runs[..i]))
      proof one_more_run(way, number, run.first, run.count, run.pass, place)
      if number == at and run.first <= place.bar < run.first + run.count {
        positions.push(tally.add_bars(played, place.bar - run.first))
      }

      played = tally.add_bars(played, run.count)
    }
  }

  positions
}

// Returns the bars that are played, in order and in letters, for a song that begins in `key`.
export fn Chart.names(self, key: Key) -> List<NamedBar> {
  claim never panics

  // **Chords are spelled from the key in force.**
  claim performance.names_bars(result, key, song(@sections))

  performance.name_bars(@played(), key)
}

// Returns how long the song lasts at `tempo` beats per minute, rounded down to a microsecond.
export fn Chart.running_time(self, tempo: Int) -> Duration fails Problem {
  claim never panics except [too_large]
  claim never allocates

  // **Every played beat is counted.**
  spec beats = performance.total_beats(song(@sections))

  claim fails == (tempo < 1 or beats * 60_000_000 / tempo > 1 << 60)
  claim if succeeds { result.micros() == beats * 60_000_000 / tempo }

  if tempo < 1 { fail :bad_tempo }

  var total: PlayedBeats = 0
  for at, section in @sections {
    invariant total == performance.total_beats(song(@sections[..at]))

    total = tally.add_played_beats(total, section.played_beats())
  }

  performance.running_time(total, tempo) else fail :too_long
}

// The song is what comes before a section, then that section, and then the rest.
proof fn song_around(sections: [Section], at: Int) {
  require 0 <= at < sections.size
  claim song(sections)
    == song(sections[..at]) + block.played_in(sections[at].blocks) + song(sections[at + 1..])
}

// If just one section is edited, the song grows by as much as that one does.
proof fn song_grows(sections: [Section], before: [Section], at: Int) {
  require 0 <= at < before.size and sections.size == before.size
  require sections[..at] == before[..at] and sections[at + 1..] == before[at + 1..]
  claim song(sections).size - song(before).size
    == block.played_in(sections[at].blocks).size - block.played_in(before[at].blocks).size
}

proof fn joining_keeps_song(apart: [Section], joined: [Section], at: Int) {
  require is_joined(joined, apart, at)
  claim song(apart) == song(joined)

  song_around(joined, at)
  song_around(apart, at)
}

proof fn song_reaches(sections: [Section], place: Place) {
  require has_bar(sections, place)
  claim song_route(sections).any(reading => is_at(reading, place))

  last = sections.size - 1
  if place.section < last {
    song_reaches(sections[..last], place)
  } else {
    order.route_reaches(sections[last].blocks, place.bar)
  }
}

// Reading straight through some bars comes to `place` once if it's among them, and otherwise never.
proof fn one_more_run(
  way: [Reading],
  section: Int,
  first: Int,
  count: Int,
  pass: Int,
  place: Place,
) {
  require count >= 0
  decreases count

  spec is_among = section == place.section and first <= place.bar < first + count
  claim positions_at(way + in_section(section, order.straight(first, count, pass)), place)
    == positions_at(way, place) + if is_among { [way.size + place.bar - first] } else { [] }

  if count > 0 {
    one_more_run(way, section, first, count - 1, pass, place)
    before = way + in_section(section, order.straight(first, count - 1, pass))
    last = Reading { section, bar: first + count - 1, pass }
    one_more_reading(before, last, place)
  }
}

proof fn one_more_reading(way: [Reading], last: Reading, place: Place) {
  claim positions_at(way + [last], place)
    == positions_at(way, place) + if is_at(last, place) { [way.size] } else { [] }

  longer = way + [last]
  filter_same(range_list(0, way.size), i => is_at(way[i], place), i => is_at(longer[i], place))
}
