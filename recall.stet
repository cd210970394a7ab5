// Works out what each section plays, whether it's written or recalled, and keeps each recall with
// its source as sections come and go.

import ./bar { Bar }
import ./block { Block, played_in }
import ./keys { changes_in }
import ./performance { has_same_keys, opened_by, restates_all }
import ./pitch { KeyChange }
import ./section { Recall, Section }

// Whether a recall has no bars of its own, and has an ordinary section as its source.
pub spec fn is_linked(section: Section, sections: [Section]) -> Bool {
  if section.recall is some(recall) {
    section.blocks.is_empty() and is_ordinary(sections, recall.source)
  }
}

pub spec fn are_linked(sections: [Section]) -> Bool {
  every section in sections { is_linked(section, sections) }
}

pub spec fn is_ordinary(sections: [Section], at: Int) -> Bool {
  0 <= at < sections.size and sections[at].recall is none
}

pub spec fn is_recall_of(section: Section, source: Int) -> Bool {
  section.recall is some(recall) and recall.source == source
}

// Whether a section is ordinary, and has no recalls.
pub spec fn stands_alone(sections: [Section], at: Int) -> Bool {
  is_ordinary(sections, at) and every section in sections { not is_recall_of(section, at) }
}

// How many sections play an ordinary one's bars, itself included.
pub spec fn times_heard(sections: [Section], at: Int) -> Int {
  1 + sections.count(section => is_recall_of(section, at))
}

// The section whose written bars are read for the one at `at`.
pub spec fn written_by(sections: [Section], at: Int) -> Int {
  if sections.get(at) is some(section) and section.recall is some(recall) {
    recall.source
  } else {
    at
  }
}

// The blocks that are read for a section.
pub spec fn blocks_read(sections: [Section], at: Int) -> [Block] {
  source = written_by(sections, at)
  if 0 <= source < sections.size { sections[source].blocks } else { [] }
}

// A recall's own key change.
pub spec fn own_change(sections: [Section], at: Int) -> KeyChange? {
  sections.get(at)?.recall?.key_change
}

// The bars that are played for a section. A recall plays what its source among `sections` does,
// apart from its own key change.
pub spec fn music(section: Section, sections: [Section]) -> [Bar] {
  recall = section.recall else return played_in(section.blocks)
  source = sections.get(recall.source) else return []
  opened_by(recall.key_change, played_in(source.blocks))
}

// The same for the section at `at`. These played bars are called its part.
pub spec fn part(sections: [Section], at: Int) -> [Bar] {
  if 0 <= at < sections.size { music(sections[at], sections) } else { [] }
}

// The same for each section, in order.
pub spec fn parts(sections: [Section]) -> [[Bar]] {
  opaque

  claim result.size == sections.size
  claim every at in 0..sections.size { result[at] == part(sections, at) }

  range_list(0, sections.size).map(at => part(sections, at))
}

pub spec fn in_turn(parts: [[Bar]]) -> [Bar] { parts.flat_map(bars => bars) }

// The bars that are played for some sections, in order.
pub spec fn song(sections: [Section]) -> [Bar] { in_turn(parts(sections)) }

// The bars that are played before a section begins.
pub spec fn song_before(sections: [Section], at: Int) -> [Bar] {
  require 0 <= at <= sections.size

  in_turn(parts(sections)[..at])
}

// What's played for some blocks, with `bars` in place of those in `from..to`.
pub spec fn played_with(blocks: [Block], from: Int, to: Int, bars: [Bar]) -> [Bar] {
  if not 0 <= from <= to <= blocks.size { return played_in(blocks) }
  played_in(blocks[..from]) + bars + played_in(blocks[to..])
}

// What the section at `at` would play, if the ordinary one at `source` played `bars`.
pub spec fn part_with(sections: [Section], source: Int, bars: [Bar], at: Int) -> [Bar] {
  if written_by(sections, at) != source { return part(sections, at) }
  opened_by(own_change(sections, at), bars)
}

// The same for each section, in order.
pub spec fn parts_with(sections: [Section], source: Int, bars: [Bar]) -> [[Bar]] {
  opaque

  claim result.size == sections.size
  claim every at in 0..sections.size { result[at] == part_with(sections, source, bars, at) }

  range_list(0, sections.size).map(at => part_with(sections, source, bars, at))
}

// The song, if `bars` were played in place of an ordinary section's blocks `from..to`.
pub spec fn song_with(sections: [Section], at: Int, from: Int, to: Int, bars: [Bar]) -> [Bar] {
  in_turn(parts_with(sections, at, played_with(blocks_read(sections, at), from, to, bars)))
}

// Whether each section's played bars can be counted in a Size.
pub spec fn is_countable(sections: [Section]) -> Bool {
  every bars in parts(sections) { bars.size <= Size.largest() }
}

// Whether `now` is `was`, except that if it's a recall, its source is at `source`.
pub spec fn is_carried(now: Section, was: Section, source: Int) -> Bool {
  now.name == was.name and now.blocks == was.blocks and match was.recall {
    some(recall) => is_recall_of(now, source) and now.recall?.key_change == recall.key_change
    none => now.recall is none
  }
}

// Returns the position of a recall's source, or an ordinary section's own.
pub fn source_of(sections: [Section], at: Size) -> Size {
  proved require are_linked(sections) and at < sections.size
  claim result == written_by(sections, at) and is_ordinary(sections, result)

  sections[at].recall?.source else at
}

pub fn count_recalls(sections: [Section], source: Size) -> Size {
  claim result == times_heard(sections, source) - 1

  sections.count(section => section.recall?.source == source)
}

// Returns the key change that a section plays at `position`, where the written bar has `written`. A
// recall's own replaces that on its first played bar, and on no other.
fn change_played(section: Section, position: Size, written: KeyChange?) -> KeyChange? {
  if position == 0 { section.recall?.key_change else written } else { written }
}

// Returns the bars that are played for a section.
pub fn played(sections: [Section], at: Size) -> List<Bar> {
  proved require are_linked(sections) and at < sections.size
  claim result == part(sections, at)

  var bars = block.played(sections[source_of(sections, at)].blocks)
  for position, edit bar in bars {
    bar.key_change = change_played(sections[at], position, bar.key_change)
  }

  bars
}

// Returns one of those bars.
pub fn played_bar(sections: [Section], at: Size, position: Size) -> Bar {
  proved require are_linked(sections)
    and at < sections.size
    and position < part(sections, at).size <= Size.largest()
  claim result == part(sections, at)[position]

  var bar = sections[source_of(sections, at)].played_bar(position)
  bar.key_change = change_played(sections[at], position, bar.key_change)
  bar
}

// Returns whether every played bar of the song would stay in its key, if an ordinary section had
// `others` in place of its blocks `from..to`. It takes the whole song to tell, since a recall's
// `by` key change counts from whatever was played before it.
pub fn keeps_keys(sections: [Section], at: Size, from: Size, to: Size, others: [Block]) -> Bool {
  proved require are_linked(sections) and is_ordinary(sections, at)
  proved require from <= to <= sections[at].blocks.size
  proved require played_in(others).size == played_in(sections[at].blocks[from..to]).size
  claim result
    == has_same_keys(song_with(sections, at, from, to, played_in(others)), song(sections))

  now = key_changes_with(sections, at, from, to, sections[at].blocks[from..to])
  then = key_changes_with(sections, at, from, to, others)
  proof same_passage(sections, at, from, to)
  proof same_total(
    parts_with(sections, at, played_with(sections[at].blocks, from, to, played_in(others))),
    parts(sections),
  )
  proof keys.changes_decide(song_with(sections, at, from, to, played_in(others)), song(sections))
  keys.agree(then, now)
}

// Returns the key change, or none, that each played bar of the song would then have.
fn key_changes_with(
  sections: [Section],
  source: Size,
  from: Size,
  to: Size,
  others: [Block],
) -> List<KeyChange?> {
  proved require are_linked(sections) and is_ordinary(sections, source)
  proved require from <= to <= sections[source].blocks.size
  claim result == changes_in(song_with(sections, source, from, to, played_in(others)))

  blocks = sections[source].blocks
  edited =
    block.key_changes(blocks[..from]) + block.key_changes(others) + block.key_changes(blocks[to..])
  spec heard = parts_with(sections, source, played_with(blocks, from, to, played_in(others)))

  var changes = List<KeyChange?>()
  for at, section in sections {
    invariant changes == changes_in(in_turn(heard[..at]))

    written = source_of(sections, at)
    var own = if written == source {
      copy edited
    } else {
      block.key_changes(sections[written].blocks)
    }

    for position, edit change in own { change = change_played(section, position, change) }
    prove own == changes_in(heard[at])
    changes.append(own)
  }

  changes
}

// Makes a recall an ordinary section, with a copy of its source's blocks.
pub fn write_out(edit sections: List<Section>, at: Size) {
  spec before = old sections

  proved require are_linked(sections) and at < sections.size and is_countable(sections)
  claim are_linked(sections) and parts(sections) == parts(before)
  claim is_ordinary(sections, at) and sections[at].name == before[at].name
  claim sections == before.with_item_at(at, sections[at])

  recall = sections[at].recall else return
  var section = Section { name: sections[at].name, blocks: sections[recall.source].blocks }
  if recall.key_change is some(change) { section.open_with(change) }
  sections[at] = section
}

// Leaves a section with no recalls. The first that has no key change is written out, and becomes
// the source of the others. If there's none, all are written out, since a recall of one that had
// a key change would play that too.
pub fn hand_over(edit sections: List<Section>, source: Size) {
  spec before = old sections

  proved require are_linked(sections) and source < sections.size and is_countable(sections)
  claim are_linked(sections) and parts(sections) == parts(before)
  claim sections.size == before.size and every at, section in sections {
    section.name == before[at].name
      and not is_recall_of(section, source)
      and (is_recall_of(before[at], source) or section == before[at])
  }

  if count_recalls(sections, source) == 0 { return }

  if sections.find_where(section => section.recall == Recall { source }) is some(heir) {
    write_out(edit sections, heir)
    spec written = sections
    prove part(written, heir) == part(before, heir)
    renumber(edit sections, at => if at == source { heir } else { at })
    return
  }

  for at in 0..sections.size {
    invariant sections.size == before.size
      and are_linked(sections)
      and parts(sections) == parts(before)

    if sections[at].recall?.source == source { write_out(edit sections, at) }
  }
}

// Gives a section bars that no other plays, so that they can be edited alone.
pub fn set_apart(edit sections: List<Section>, at: Size) {
  spec before = old sections

  proved require are_linked(sections) and at < sections.size and is_countable(sections)
  claim are_linked(sections) and parts(sections) == parts(before) and stands_alone(sections, at)
  claim sections.size == before.size
    and every i, section in sections { section.name == before[i].name }

  if sections[at].recall is none {
    hand_over(edit sections, at)
  } else {
    write_out(edit sections, at)
  }
}

// Points each recall at the position that `moved` gives for its source.
inline fn renumber(edit sections: List<Section>, moved: pure fn(Size) -> Size) {
  spec before = sections
  for at, edit section in sections {
    invariant sections.size == before.size
    invariant every i in 0..before.size {
      if i < at and before[i].recall is some(was) {
        is_carried(sections[i], before[i], moved(was.source))
      } else {
        sections[i] == before[i]
      }
    }

    if edit section.recall is some(recall) { recall.source = moved(recall.source) }
  }
}

// Where the section at `at` ends up, when the one at `from` is moved to `to`.
pub spec fn after_move(at: Int, from: Int, to: Int) -> Int {
  if at == from { return to }
  among_others = if at > from { at - 1 } else { at }
  if among_others >= to { among_others + 1 } else { among_others }
}

// Whether `now` is `before` with one section moved, and each recall following its source.
pub spec fn is_moved(now: [Section], before: [Section], from: Int, to: Int) -> Bool {
  now.size == before.size
    and 0 <= from < now.size
    and 0 <= to < now.size
    and every at, was in before {
      is_carried(now[after_move(at, from, to)], was, after_move(written_by(before, at), from, to))
    }
}

pub fn move(edit sections: List<Section>, from: Size, to: Size) {
  spec before = old sections

  proved require are_linked(sections) and from < sections.size and to < sections.size
  claim are_linked(sections) and is_moved(sections, before, from, to)
  claim parts(sections)[to] == parts(before)[from]
    and parts(sections).without(to) == parts(before).without(from)

  renumber(edit sections, at => {
    if at == from {
      to
    } else if from < at <= to {
      at - 1
    } else if to <= at < from {
      at + 1
    } else {
      at
    }
  })

  moved = sections.remove(from)
  sections.insert(to, moved)
  proof moving_keeps_parts(sections, before, from, to)
}

// Where the section at `at` ends up, when another is removed.
pub spec fn after_removal(at: Int, removed: Int) -> Int {
  if at > removed { at - 1 } else { at }
}

// Whether `now` is `before` without one section, and each recall following its source.
pub spec fn is_removed(now: [Section], before: [Section], removed: Int) -> Bool {
  now.size == before.size - 1 and 0 <= removed < before.size and every at, was in before {
    at == removed
      or is_carried(
        now[after_removal(at, removed)],
        was,
        after_removal(written_by(before, at), removed),
      )
  }
}

// Removes a section that has no recalls, and returns it.
pub fn remove(edit sections: List<Section>, removed: Size) -> ignorable Section {
  spec before = old sections

  proved require are_linked(sections) and removed < sections.size
  proved require every section in sections { not is_recall_of(section, removed) }
  claim result == before[removed] and is_removed(sections, before, removed)
  claim are_linked(sections) and parts(sections) == parts(before).without(removed)

  section = sections.remove(removed)
  sections.shrink_to_fit()  // Or the chart would keep room for the most that it ever had.
  renumber(edit sections, at => if at > removed { at - 1 } else { at })
  proof removing_keeps_parts(sections, before, removed)
  section
}

// Adds an ordinary section.
pub fn insert(edit sections: List<Section>, added: Size, take section: Section) {
  spec before = old sections

  proved require are_linked(sections) and added <= sections.size and section.recall is none
  claim is_removed(before, sections, added) and sections[added] == section
  claim are_linked(sections) and stands_alone(sections, added)

  renumber(edit sections, at => if at >= added { at + 1 } else { at })
  sections.insert(added, section)
}

// What each section would play if the recalls of `source` went on through the section after it.
pub spec fn whole_parts(sections: [Section], source: Int) -> [[Bar]] {
  opaque

  claim result.size == sections.size
  claim every at in 0..sections.size { result[at] == whole_part(sections, source, at) }

  range_list(0, sections.size).map(at => whole_part(sections, source, at))
}

pub spec fn whole_part(sections: [Section], source: Int, at: Int) -> [Bar] {
  if 0 <= at < sections.size and is_recall_of(sections[at], source) {
    opened_by(own_change(sections, at), part(sections, source) + part(sections, source + 1))
  } else {
    part(sections, at)
  }
}

// Whether each of `positions` has the ordinary section, if it is one, that `before` has there.
spec fn are_found_at(now: [Section], positions: [Size], before: [Section]) -> Bool {
  positions.size <= before.size and every at, position in positions {
    position < now.size and (before[at].recall is not none or now[position] == before[at])
  }
}

// Splits each recall of a section whose later bars have just been moved to the next one.
pub fn split_recalls(edit sections: List<Section>, source: Size, name: Str) {
  spec before = old sections

  proved require are_linked(sections)
    and is_ordinary(sections, source)
    and is_ordinary(sections, source + 1)
  claim are_linked(sections)
  claim song(sections) == in_turn(whole_parts(before, source))
  claim if stands_alone(before, source) { sections == before }

  if count_recalls(sections, source) == 0 { return }

  is_first_empty = sections[source].blocks.is_empty()
  var halved = List<Section>(), positions = List<Size>()
  for at, section in sections.take() {
    invariant positions.size == at and are_found_at(halved, positions, before)
    invariant every half in halved { is_linked(half, before) }
    invariant in_turn(halved.map(half => music(half, before)))
      == in_turn(whole_parts(before, source)[..at])

    positions.push(halved.size)
    if section.recall is some(recall) and recall.source == source {
      var first = Recall { source }, second = Recall { source: source + 1 }
      if is_first_empty {
        second.key_change = recall.key_change
      } else {
        first.key_change = recall.key_change
      }

      halved.push(Section { name: section.name, recall: first })
      halved.push(Section { name, recall: second })
    } else {
      halved.push(section)
    }
  }

  spec unnumbered = halved
  renumber(edit halved, at => positions[at])
  proof renumbering_keeps_parts(halved, unnumbered, positions, before)
  sections = halved
}

// The song is what comes before a section, then that section, and then the rest.
pub proof fn song_around(sections: [Section], at: Int) {
  require 0 <= at < sections.size
  claim song_before(sections, at + 1) == song_before(sections, at) + part(sections, at)
  claim song(sections)
    == song_before(sections, at) + part(sections, at) + in_turn(parts(sections)[at + 1..])
}

// No section is longer than the song.
pub proof fn parts_fit(sections: [Section]) {
  claim every bars in parts(sections) { bars.size <= song(sections).size }

  prove every at in 0..sections.size { parts(sections)[at].size <= song(sections).size } by {
    song_around(sections, at)
  }
}

// Adding a section at the end adds what it plays.
pub proof fn song_pushed(before: [Section], last: Section) {
  require are_linked(before) and is_linked(last, before)
  claim are_linked(before + [last])
  claim parts(before + [last]) == parts(before) + [music(last, before)]
  claim song(before + [last]) == song(before) + music(last, before)
}

// Whether the sections are as they were, but for an ordinary one's blocks.
pub spec fn is_edited(now: [Section], before: [Section], at: Int) -> Bool {
  now.size == before.size
    and is_ordinary(now, at)
    and is_ordinary(before, at)
    and every i in 0..now.size { i == at or now[i] == before[i] }
}

// If just one section is edited, the song grows by as much each time that it's heard.
pub proof fn song_grows(now: [Section], before: [Section], at: Int) {
  require are_linked(before) and is_edited(now, before, at)

  spec added = played_in(now[at].blocks).size - played_in(before[at].blocks).size
  claim are_linked(now)
  claim song(now).size == song(before).size + times_heard(before, at) * added

  start_grows(now, before, at, added, before.size)
}

// The same for the first `count` sections.
proof fn start_grows(now: [Section], before: [Section], at: Int, added: Int, count: Int) {
  require are_linked(before) and is_edited(now, before, at) and 0 <= count <= before.size
  require played_in(now[at].blocks).size == played_in(before[at].blocks).size + added
  decreases count

  spec heard = before[..count].count(section => is_recall_of(section, at))
    + if at < count { 1 } else { 0 }
  claim song_before(now, count).size == song_before(before, count).size + heard * added

  if count > 0 {
    last = count - 1
    start_grows(now, before, at, added, last)
  }
}

// An edit is heard in no other section, unless it's made to a source and changes what that plays.
pub proof fn others_stay(now: [Section], before: [Section], at: Int) {
  require are_linked(before) and is_edited(now, before, at)
  require stands_alone(before, at) or played_in(now[at].blocks) == played_in(before[at].blocks)
  claim are_linked(now)
  claim parts(now) == parts(before).with_item_at(at, played_in(now[at].blocks))
}

// Playing a passage in place of itself leaves the song as it is.
pub proof fn same_passage(sections: [Section], at: Int, from: Int, to: Int) {
  require are_linked(sections) and is_ordinary(sections, at)
  require 0 <= from <= to <= sections[at].blocks.size

  spec blocks = sections[at].blocks
  claim song_with(sections, at, from, to, played_in(blocks[from..to])) == song(sections)

  prove played_with(blocks, from, to, played_in(blocks[from..to])) == played_in(blocks)
  prove parts_with(sections, at, played_in(blocks)) == parts(sections)
}

// If a section only gains `to` key changes, so do its recalls, and the song.
pub proof fn song_restated(now: [Section], before: [Section], at: Int) {
  require are_linked(before) and is_edited(now, before, at)
  require restates_all(played_in(now[at].blocks), played_in(before[at].blocks))
  claim are_linked(now) and parts(now) == parts_with(before, at, played_in(now[at].blocks))
  claim every i in 0..now.size { part(now, i).size == part(before, i).size }
  claim restates_all(song(now), song(before))

  each_restated(parts(now), parts(before))
}

proof fn each_restated(marked: [[Bar]], others: [[Bar]]) {
  require marked.size == others.size and every at, bars in marked { restates_all(bars, others[at]) }
  claim restates_all(in_turn(marked), in_turn(others))

  if others.size > 0 {
    each_restated(marked[..others.size - 1], others[..others.size - 1])
  }
}

proof fn moving_keeps_parts(now: [Section], before: [Section], from: Int, to: Int) {
  require are_linked(before) and is_moved(now, before, from, to)
  claim are_linked(now)
  claim parts(now)[to] == parts(before)[from]
    and parts(now).without(to) == parts(before).without(from)

  prove every at in 0..now.size {
    is_linked(now[at], now) and part(now, at) == part(before, after_move(at, to, from))
  } by {
    was = after_move(at, to, from)
    source = written_by(before, was)
    prove is_carried(now[at], before[was], after_move(source, from, to))
  }
}

pub proof fn removing_keeps_parts(now: [Section], before: [Section], removed: Int) {
  require are_linked(before) and is_removed(now, before, removed)
  require every section in before { not is_recall_of(section, removed) }
  claim are_linked(now) and parts(now) == parts(before).without(removed)

  prove every at in 0..now.size {
    is_linked(now[at], now)
      and part(now, at) == part(before, if at < removed { at } else { at + 1 })
  }
}

// `halved` still has the sources that it had in `before`, and `now` has their new positions.
proof fn renumbering_keeps_parts(
  now: [Section],
  halved: [Section],
  positions: [Size],
  before: [Section],
) {
  require positions.size == before.size and are_found_at(halved, positions, before)
  require every half in halved { is_linked(half, before) }
  require now.size == halved.size and every at, half in halved {
    if half.recall is some(was) {
      is_carried(now[at], half, positions[was.source])
    } else {
      now[at] == half
    }
  }

  claim are_linked(now) and parts(now) == halved.map(half => music(half, before))
}

// Splitting an ordinary section, and then its recalls, keeps the song.
pub proof fn splitting_keeps_song(now: [Section], cut: [Section], before: [Section], at: Int) {
  require are_linked(before) and is_edited(cut, before, at)
  require are_linked(now) and is_removed(cut, now, at + 1) and stands_alone(now, at + 1)
  require before[at].blocks == cut[at].blocks + now[at + 1].blocks
  claim in_turn(whole_parts(now, at)) == song(before)

  whole = whole_parts(now, at)
  prove every i in 0..before.size {
    i == at or whole[if i < at { i } else { i + 1 }] == part(before, i)
  } by {
    j = if i <= at { i } else { i + 1 }
    prove is_carried(cut[i], now[j], after_removal(written_by(now, j), at + 1))
  }

  joining_keeps_song(whole, parts(before), at)
}

pub proof fn joining_keeps_song(apart: [[Bar]], joined: [[Bar]], at: Int) {
  require 0 <= at < joined.size and apart.size == joined.size + 1
  require joined[at] == apart[at] + apart[at + 1]
  require every i in 0..joined.size {
    i == at or apart[if i < at { i } else { i + 1 }] == joined[i]
  }

  claim in_turn(apart) == in_turn(joined)

  prove apart == joined[..at] + [apart[at], apart[at + 1]] + joined[at + 1..]
}

// A recall's key change doesn't change the song's length.
pub proof fn same_sizes(now: [Section], before: [Section]) {
  require now.size == before.size
  require every at in 0..now.size {
    now[at].blocks == before[at].blocks and now[at].recall?.source == before[at].recall?.source
  }

  claim song(now).size == song(before).size
  claim are_linked(now) == are_linked(before)

  same_total(parts(now), parts(before))
}

proof fn same_total(some_parts: [[Bar]], others: [[Bar]]) {
  require some_parts.size == others.size
    and every at, bars in some_parts { bars.size == others[at].size }
  claim in_turn(some_parts).size == in_turn(others).size

  if others.size > 0 {
    same_total(some_parts[..others.size - 1], others[..others.size - 1])
  }
}
