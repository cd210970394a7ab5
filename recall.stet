// Writes recalls out, and keeps each with its source as sections come and go.

import ./bar { Bar }
import ./block { Block, played_in }
import ./performance { has_same_keys, opened_by, restates_all }
import ./pitch { KeyChange }
import ./section { Recall, Section }
import ./song {
  are_linked, blocks_read, change_played, count_recalls, in_turn, is_countable, is_edited,
  is_linked, is_ordinary, is_recall_of, music, own_change, part, parts, same_total, song, source_of,
  stands_alone, written_by,
}

// Whether `now` is `was`, except that if it's a recall, its source is at `source`.
pub spec fn is_carried(now: Section, was: Section, source: Int) -> Bool {
  now.name == was.name and now.blocks == was.blocks and match was.recall {
    some(recall) => is_recall_of(now, source) and now.recall?.key_change == recall.key_change
    none => now.recall is none
  }
}

// Makes a recall an ordinary section, with a copy of its source's blocks.
pub fn write_out(edit sections: List<Section>, at: Size) {
  spec before = old sections

  proved require are_linked(sections) and at < sections.size and is_countable(sections)
  claim are_linked(sections) and parts(sections) == parts(before)
  claim is_ordinary(sections, at) and sections[at].name == before[at].name
  claim sections == before.with_item_at(at, sections[at])

  recall = sections[at].recall else return
  var section = Section { name: sections[at].name, blocks: sections[recall.source].blocks }
  if recall.key_change is some(change) { section.open_with(change) }
  sections[at] = section
}

// Leaves a section with no recalls. The first that has no key change is written out, and becomes
// the source of the others. If there's none, all are written out, since a recall of one that had
// a key change would play that too.
pub fn hand_over(edit sections: List<Section>, source: Size) {
  spec before = old sections

  proved require are_linked(sections) and source < sections.size and is_countable(sections)
  claim are_linked(sections) and parts(sections) == parts(before)
  claim sections.size == before.size and every at, section in sections {
    section.name == before[at].name
      and not is_recall_of(section, source)
      and (is_recall_of(before[at], source) or section == before[at])
  }

  if count_recalls(sections, source) == 0 { return }

  if sections.find_where(section => section.recall == Recall { source }) is some(heir) {
    write_out(edit sections, heir)
    spec written = sections
    prove part(written, heir) == part(before, heir)
    renumber(edit sections, at => if at == source { heir } else { at })
    return
  }

  for at in 0..sections.size {
    invariant sections.size == before.size
      and are_linked(sections)
      and parts(sections) == parts(before)

    if sections[at].recall?.source == source { write_out(edit sections, at) }
  }
}

// Gives a section bars that no other plays, so that they can be edited alone.
pub fn set_apart(edit sections: List<Section>, at: Size) {
  spec before = old sections

  proved require are_linked(sections) and at < sections.size and is_countable(sections)
  claim are_linked(sections) and parts(sections) == parts(before) and stands_alone(sections, at)
  claim sections.size == before.size
    and every i, section in sections { section.name == before[i].name }

  if sections[at].recall is none {
    hand_over(edit sections, at)
  } else {
    write_out(edit sections, at)
  }
}

// Points each recall at the position that `moved` gives for its source.
inline fn renumber(edit sections: List<Section>, moved: pure fn(Size) -> Size) {
  spec before = sections
  for at, edit section in sections {
    invariant sections.size == before.size
    invariant every i in 0..before.size {
      if i < at and before[i].recall is some(was) {
        is_carried(sections[i], before[i], moved(was.source))
      } else {
        sections[i] == before[i]
      }
    }

    if edit section.recall is some(recall) { recall.source = moved(recall.source) }
  }
}

// Where the section at `at` ends up, when the one at `from` is moved to `to`.
pub spec fn after_move(at: Int, from: Int, to: Int) -> Int {
  if at == from { return to }
  among_others = if at > from { at - 1 } else { at }
  if among_others >= to { among_others + 1 } else { among_others }
}

// Whether `now` is `before` with one section moved, and each recall following its source.
pub spec fn is_moved(now: [Section], before: [Section], from: Int, to: Int) -> Bool {
  now.size == before.size
    and 0 <= from < now.size
    and 0 <= to < now.size
    and every at, was in before {
      is_carried(now[after_move(at, from, to)], was, after_move(written_by(before, at), from, to))
    }
}

pub fn move(edit sections: List<Section>, from: Size, to: Size) {
  spec before = old sections

  proved require are_linked(sections) and from < sections.size and to < sections.size
  claim are_linked(sections) and is_moved(sections, before, from, to)
  claim parts(sections)[to] == parts(before)[from]
    and parts(sections).without(to) == parts(before).without(from)

  renumber(edit sections, at => {
    if at == from {
      to
    } else if from < at <= to {
      at - 1
    } else if to <= at < from {
      at + 1
    } else {
      at
    }
  })

  moved = sections.remove(from)
  sections.insert(to, moved)
  proof moving_keeps_parts(sections, before, from, to)
}

// Where the section at `at` ends up, when another is removed.
pub spec fn after_removal(at: Int, removed: Int) -> Int {
  if at > removed { at - 1 } else { at }
}

// Whether `now` is `before` without one section, and each recall following its source.
pub spec fn is_removed(now: [Section], before: [Section], removed: Int) -> Bool {
  now.size == before.size - 1 and 0 <= removed < before.size and every at, was in before {
    at == removed
      or is_carried(
        now[after_removal(at, removed)],
        was,
        after_removal(written_by(before, at), removed),
      )
  }
}

// Removes a section that has no recalls, and returns it.
pub fn remove(edit sections: List<Section>, removed: Size) -> ignorable Section {
  spec before = old sections

  proved require are_linked(sections) and removed < sections.size
  proved require every section in sections { not is_recall_of(section, removed) }
  claim result == before[removed] and is_removed(sections, before, removed)
  claim are_linked(sections) and parts(sections) == parts(before).without(removed)

  section = sections.remove(removed)
  sections.shrink_to_fit()  // Or the chart would keep room for the most that it ever had.
  renumber(edit sections, at => if at > removed { at - 1 } else { at })
  proof removing_keeps_parts(sections, before, removed)
  section
}

// Adds an ordinary section.
pub fn insert(edit sections: List<Section>, added: Size, take section: Section) {
  spec before = old sections

  proved require are_linked(sections) and added <= sections.size and section.recall is none
  claim is_removed(before, sections, added) and sections[added] == section
  claim are_linked(sections) and stands_alone(sections, added)

  renumber(edit sections, at => if at >= added { at + 1 } else { at })
  sections.insert(added, section)
}

// What each section would play if the recalls of `source` went on through the section after it.
pub spec fn whole_parts(sections: [Section], source: Int) -> [[Bar]] {
  opaque

  claim result.size == sections.size
  claim every at in 0..sections.size { result[at] == whole_part(sections, source, at) }

  range_list(0, sections.size).map(at => whole_part(sections, source, at))
}

pub spec fn whole_part(sections: [Section], source: Int, at: Int) -> [Bar] {
  if 0 <= at < sections.size and is_recall_of(sections[at], source) {
    opened_by(own_change(sections, at), part(sections, source) + part(sections, source + 1))
  } else {
    part(sections, at)
  }
}

// Whether each of `positions` has the ordinary section, if it is one, that `before` has there.
spec fn are_found_at(now: [Section], positions: [Size], before: [Section]) -> Bool {
  positions.size <= before.size and every at, position in positions {
    position < now.size and (before[at].recall is not none or now[position] == before[at])
  }
}

// Splits each recall of a section whose later bars have just been moved to the next one.
pub fn split_recalls(edit sections: List<Section>, source: Size, name: Str) {
  spec before = old sections

  proved require are_linked(sections)
    and is_ordinary(sections, source)
    and is_ordinary(sections, source + 1)
  claim are_linked(sections)
  claim song(sections) == in_turn(whole_parts(before, source))
  claim if stands_alone(before, source) { sections == before }

  if count_recalls(sections, source) == 0 { return }

  is_first_empty = sections[source].blocks.is_empty()
  var halved = List<Section>(), positions = List<Size>()
  for at, section in sections.take() {
    invariant positions.size == at and are_found_at(halved, positions, before)
    invariant every half in halved { is_linked(half, before) }
    invariant in_turn(halved.map(half => music(half, before)))
      == in_turn(whole_parts(before, source)[..at])

    positions.push(halved.size)
    if section.recall is some(recall) and recall.source == source {
      var first = Recall { source }, second = Recall { source: source + 1 }
      if is_first_empty {
        second.key_change = recall.key_change
      } else {
        first.key_change = recall.key_change
      }

      halved.push(Section { name: section.name, recall: first })
      halved.push(Section { name, recall: second })
    } else {
      halved.push(section)
    }
  }

  spec unnumbered = halved
  renumber(edit halved, at => positions[at])
  proof renumbering_keeps_parts(halved, unnumbered, positions, before)
  sections = halved
}

proof fn moving_keeps_parts(now: [Section], before: [Section], from: Int, to: Int) {
  require are_linked(before) and is_moved(now, before, from, to)
  claim are_linked(now)
  claim parts(now)[to] == parts(before)[from]
    and parts(now).without(to) == parts(before).without(from)

  prove every at in 0..now.size {
    is_linked(now[at], now) and part(now, at) == part(before, after_move(at, to, from))
  } by {
    was = after_move(at, to, from)
    source = written_by(before, was)
    prove is_carried(now[at], before[was], after_move(source, from, to))
  }
}

pub proof fn removing_keeps_parts(now: [Section], before: [Section], removed: Int) {
  require are_linked(before) and is_removed(now, before, removed)
  require every section in before { not is_recall_of(section, removed) }
  claim are_linked(now) and parts(now) == parts(before).without(removed)

  prove every at in 0..now.size {
    is_linked(now[at], now)
      and part(now, at) == part(before, if at < removed { at } else { at + 1 })
  }
}

// `halved` still has the sources that it had in `before`, and `now` has their new positions.
proof fn renumbering_keeps_parts(
  now: [Section],
  halved: [Section],
  positions: [Size],
  before: [Section],
) {
  require positions.size == before.size and are_found_at(halved, positions, before)
  require every half in halved { is_linked(half, before) }
  require now.size == halved.size and every at, half in halved {
    if half.recall is some(was) {
      is_carried(now[at], half, positions[was.source])
    } else {
      now[at] == half
    }
  }

  claim are_linked(now) and parts(now) == halved.map(half => music(half, before))
}

// Splitting an ordinary section, and then its recalls, keeps the song.
pub proof fn splitting_keeps_song(now: [Section], cut: [Section], before: [Section], at: Int) {
  require are_linked(before) and is_edited(cut, before, at)
  require are_linked(now) and is_removed(cut, now, at + 1) and stands_alone(now, at + 1)
  require before[at].blocks == cut[at].blocks + now[at + 1].blocks
  claim in_turn(whole_parts(now, at)) == song(before)

  whole = whole_parts(now, at)
  prove every i in 0..before.size {
    i == at or whole[if i < at { i } else { i + 1 }] == part(before, i)
  } by {
    j = if i <= at { i } else { i + 1 }
    prove is_carried(cut[i], now[j], after_removal(written_by(now, j), at + 1))
  }

  joining_keeps_song(whole, parts(before), at)
}

pub proof fn joining_keeps_song(apart: [[Bar]], joined: [[Bar]], at: Int) {
  require 0 <= at < joined.size and apart.size == joined.size + 1
  require joined[at] == apart[at] + apart[at + 1]
  require every i in 0..joined.size {
    i == at or apart[if i < at { i } else { i + 1 }] == joined[i]
  }

  claim in_turn(apart) == in_turn(joined)

  prove apart == joined[..at] + [apart[at], apart[at + 1]] + joined[at + 1..]
}
