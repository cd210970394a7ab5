// Moves, removes, inserts and splits sections. A recall knows its source by position, so each of
// these renumbers the recalls to keep them with their sources.

part proofs/arrange

import ./bar { Bar }
import ./performance { opened_by }
import ./section { Recall, Section }
import ./song {
  are_linked, count_recalls, in_turn, is_edited, is_linked, is_ordinary, is_recall_of, music,
  own_change, part, parts, song, stands_alone, written_by,
}

// Whether `now` is `was`, except that if it's a recall, its source is at `source`.
pub spec fn is_carried(now: Section, was: Section, source: Int) -> Bool {
  now.name == was.name and now.blocks == was.blocks and match was.recall {
    some(recall) => is_recall_of(now, source) and now.recall?.key_change == recall.key_change
    none => now.recall is none
  }
}

// Points each recall at the position that `moved` gives for its source.
inline fn renumber(edit sections: List<Section>, moved: pure fn(Size) -> Size) {
  spec before = sections
  for at, edit section in sections {
    invariant sections.size == before.size
    invariant every i in 0..before.size {
      if i < at and before[i].recall is some(was) {
        is_carried(sections[i], before[i], moved(was.source))
      } else {
        sections[i] == before[i]
      }
    }

    if edit section.recall is some(recall) { recall.source = moved(recall.source) }
  }
}

// Points each recall of `source` at `heir`.
pub inline fn redirect(edit sections: List<Section>, source: Size, heir: Size) {
  renumber(edit sections, at => if at == source { heir } else { at })
}

// Where the section at `at` ends up, when the one at `from` is moved to `to`.
pub spec fn after_move(at: Int, from: Int, to: Int) -> Int {
  if at == from { return to }
  among_others = if at > from { at - 1 } else { at }
  if among_others >= to { among_others + 1 } else { among_others }
}

// Whether `now` is `before` with one section moved, and each recall following its source.
pub spec fn is_moved(now: [Section], before: [Section], from: Int, to: Int) -> Bool {
  now.size == before.size
    and 0 <= from < now.size
    and 0 <= to < now.size
    and every at, was in before {
      is_carried(now[after_move(at, from, to)], was, after_move(written_by(before, at), from, to))
    }
}

pub fn move(edit sections: List<Section>, from: Size, to: Size) {
  spec before = old sections

  proved require are_linked(sections) and from < sections.size and to < sections.size
  claim are_linked(sections) and is_moved(sections, before, from, to)
  claim parts(sections)[to] == parts(before)[from]
    and parts(sections).without(to) == parts(before).without(from)

  renumber(edit sections, at => {
    if at == from {
      to
    } else if from < at <= to {
      at - 1
    } else if to <= at < from {
      at + 1
    } else {
      at
    }
  })

  moved = sections.remove(from)
  sections.insert(to, moved)
  proof moving_keeps_parts(sections, before, from, to)
}

// Where the section at `at` ends up, when another is removed.
pub spec fn after_removal(at: Int, removed: Int) -> Int {
  if at > removed { at - 1 } else { at }
}

// Whether `now` is `before` without one section, and each recall following its source.
pub spec fn is_removed(now: [Section], before: [Section], removed: Int) -> Bool {
  now.size == before.size - 1 and 0 <= removed < before.size and every at, was in before {
    at == removed
      or is_carried(
        now[after_removal(at, removed)],
        was,
        after_removal(written_by(before, at), removed),
      )
  }
}

// Removes a section that has no recalls, and returns it.
pub fn remove(edit sections: List<Section>, removed: Size) -> ignorable Section {
  spec before = old sections

  proved require are_linked(sections) and removed < sections.size
  proved require every section in sections { not is_recall_of(section, removed) }
  claim result == before[removed] and is_removed(sections, before, removed)
  claim are_linked(sections) and parts(sections) == parts(before).without(removed)

  section = sections.remove(removed)
  sections.shrink_to_fit()  // Or the chart would keep room for the most that it ever had.
  renumber(edit sections, at => if at > removed { at - 1 } else { at })
  proof removing_keeps_parts(sections, before, removed)
  section
}

// Adds an ordinary section.
pub fn insert(edit sections: List<Section>, added: Size, take section: Section) {
  spec before = old sections

  proved require are_linked(sections) and added <= sections.size and section.recall is none
  claim is_removed(before, sections, added) and sections[added] == section
  claim are_linked(sections) and stands_alone(sections, added)

  renumber(edit sections, at => if at >= added { at + 1 } else { at })
  sections.insert(added, section)
}

// What each section would play if the recalls of `source` went on through the section after it.
pub spec fn whole_parts(sections: [Section], source: Int) -> [[Bar]] {
  opaque

  claim result.size == sections.size
  claim every at in 0..sections.size { result[at] == whole_part(sections, source, at) }

  range_list(0, sections.size).map(at => whole_part(sections, source, at))
}

pub spec fn whole_part(sections: [Section], source: Int, at: Int) -> [Bar] {
  if 0 <= at < sections.size and is_recall_of(sections[at], source) {
    opened_by(own_change(sections, at), part(sections, source) + part(sections, source + 1))
  } else {
    part(sections, at)
  }
}

// Whether each of `positions` has the ordinary section, if it is one, that `before` has there.
spec fn are_found_at(now: [Section], positions: [Size], before: [Section]) -> Bool {
  positions.size <= before.size and every at, position in positions {
    position < now.size and (before[at].recall is not none or now[position] == before[at])
  }
}

// Splits each recall of a section whose later bars have just been moved to the next one.
pub fn split_recalls(edit sections: List<Section>, source: Size, name: Str) {
  spec before = old sections

  proved require are_linked(sections)
    and is_ordinary(sections, source)
    and is_ordinary(sections, source + 1)
  claim are_linked(sections)
  claim song(sections) == in_turn(whole_parts(before, source))
  claim if stands_alone(before, source) { sections == before }

  if count_recalls(sections, source) == 0 { return }

  is_first_empty = sections[source].blocks.is_empty()
  var halved = List<Section>(), positions = List<Size>()
  for at, section in sections.take() {
    invariant positions.size == at and are_found_at(halved, positions, before)
    invariant every half in halved { is_linked(half, before) }
    invariant in_turn(halved.map(half => music(half, before)))
      == in_turn(whole_parts(before, source)[..at])

    positions.push(halved.size)
    if section.recall is some(recall) and recall.source == source {
      var first = Recall { source }, second = Recall { source: source + 1 }
      if is_first_empty {
        second.key_change = recall.key_change
      } else {
        first.key_change = recall.key_change
      }

      halved.push(Section { name: section.name, recall: first })
      halved.push(Section { name, recall: second })
    } else {
      halved.push(section)
    }
  }

  spec unnumbered = halved
  renumber(edit halved, at => positions[at])
  proof renumbering_keeps_parts(halved, unnumbered, positions, before)
  sections = halved
}
