// Works out what each section plays, whether it's written or recalled, and keeps each recall with
// its source as sections come and go.

import ./bar { Bar }
import ./block { Block, played_in }
import ./performance { opened_by }
import ./pitch { KeyChange }
import ./section { Recall, Section }

// Whether each recall has no bars of its own, and has an ordinary section as its source.
pub spec fn are_linked(sections: [Section]) -> Bool {
  every section in sections {
    if section.recall is some(recall) {
      section.blocks.is_empty()
        and recall.source < sections.size
        and sections[recall.source].recall is none
    }
  }
}

pub spec fn is_ordinary(sections: [Section], at: Int) -> Bool {
  0 <= at < sections.size and sections[at].recall is none
}

pub spec fn is_recall_of(section: Section, source: Int) -> Bool {
  section.recall is some(recall) and recall.source == source
}

// Whether a section is ordinary, and has no recalls.
pub spec fn stands_alone(sections: [Section], at: Int) -> Bool {
  is_ordinary(sections, at) and every section in sections { not is_recall_of(section, at) }
}

// How many sections play an ordinary one's bars, itself included.
pub spec fn times_heard(sections: [Section], at: Int) -> Int {
  1 + sections.count(section => is_recall_of(section, at))
}

// The section whose written bars are read for the one at `at`.
pub spec fn written_by(sections: [Section], at: Int) -> Int {
  if sections.get(at) is some(section) and section.recall is some(recall) {
    recall.source
  } else {
    at
  }
}

// The blocks that are read for a section.
pub spec fn blocks_read(sections: [Section], at: Int) -> [Block] {
  source = written_by(sections, at)
  if 0 <= source < sections.size { sections[source].blocks } else { [] }
}

// A recall's own key change.
pub spec fn own_change(sections: [Section], at: Int) -> KeyChange? {
  sections.get(at)?.recall?.key_change
}

// The bars that are played for a section.
pub spec fn part(sections: [Section], at: Int) -> [Bar] {
  opened_by(own_change(sections, at), played_in(blocks_read(sections, at)))
}

// The same for each section, in order.
pub spec fn parts(sections: [Section]) -> [[Bar]] {
  range_list(0, sections.size).map(at => part(sections, at))
}

// The bars that are played before a section begins.
pub spec fn song_before(sections: [Section], at: Int) -> [Bar] {
  require 0 <= at <= sections.size

  parts(sections)[..at].flat_map(bars => bars)
}

// Whether `now` is `was`, except that if it's a recall, its source is at `source`.
pub spec fn is_carried(now: Section, was: Section, source: Int) -> Bool {
  now.name == was.name and now.blocks == was.blocks and match was.recall {
    some(recall) => is_recall_of(now, source) and now.recall?.key_change == recall.key_change
    none => now.recall is none
  }
}

// Returns the position of a recall's source, or an ordinary section's own.
pub fn source_of(sections: [Section], at: Size) -> Size {
  proved require are_linked(sections) and at < sections.size
  claim result == written_by(sections, at) and is_ordinary(sections, result)

  sections[at].recall?.source else at
}

pub fn count_recalls(sections: [Section], source: Size) -> Size {
  claim result == times_heard(sections, source) - 1

  sections.count(section => section.recall?.source == source)
}

// Returns the bars that are played for a section.
pub fn played(sections: [Section], at: Size) -> List<Bar> {
  proved require are_linked(sections) and at < sections.size
  claim result == part(sections, at)

  var bars = block.played(sections[source_of(sections, at)].blocks)
  if sections[at].recall?.key_change is some(change) and not bars.is_empty() {
    bars[0].key_change = change
  }

  bars
}

// Returns one of those bars.
pub fn played_bar(sections: [Section], at: Size, position: Size) -> Bar {
  proved require are_linked(sections)
    and at < sections.size
    and position < part(sections, at).size <= 1 << 56
  claim result == part(sections, at)[position]

  var bar = sections[source_of(sections, at)].played_bar(position)
  if position == 0 and sections[at].recall?.key_change is some(change) { bar.key_change = change }
  bar
}

// Makes a recall an ordinary section, with a copy of its source's blocks.
pub fn write_out(edit sections: List<Section>, at: Size) {
  spec before = old sections

  proved require are_linked(sections) and at < sections.size and part(sections, at).size <= 1 << 56
  claim are_linked(sections) and parts(sections) == parts(before)
  claim is_ordinary(sections, at) and sections[at].name == before[at].name
  claim sections == before.with_item_at(at, sections[at])

  recall = sections[at].recall else return
  var section = Section { name: sections[at].name, blocks: sections[recall.source].blocks }
  if recall.key_change is some(change) { section.open_with(change) }
  sections[at] = section
}

// Leaves a section with no recalls. The first that has no key change is written out, and becomes
// the source of the others. If there's none, all are written out, since a recall of one that had
// a key change would play that too.
pub fn hand_over(edit sections: List<Section>, source: Size) {
  spec before = old sections

  proved require are_linked(sections)
    and source < sections.size
    and part(sections, source).size <= 1 << 56
  claim are_linked(sections) and parts(sections) == parts(before)
  claim sections.size == before.size and every at, section in sections {
    section.name == before[at].name
      and not is_recall_of(section, source)
      and (is_recall_of(before[at], source) or section == before[at])
  }

  if sections.find_where(section => section.recall == Recall { source }) is some(heir) {
    write_out(edit sections, heir)
    renumber(edit sections, at => if at == source { heir } else { at })
    return
  }

  for at in 0..sections.size {
    if sections[at].recall?.source == source { write_out(edit sections, at) }
  }
}

// Gives a section bars that no other plays, so that they can be edited alone.
pub fn set_apart(edit sections: List<Section>, at: Size) {
  if sections[at].recall is none {
    hand_over(edit sections, at)
  } else {
    write_out(edit sections, at)
  }
}

// Points each recall at the position that `moved` gives for its source.
fn renumber(edit sections: List<Section>, moved: pure fn(Size) -> Size) {
  for edit section in sections {
    if edit section.recall is some(recall) { recall.source = moved(recall.source) }
  }
}

// Where the section at `at` ends up, when the one at `from` is moved to `to`.
pub spec fn after_move(at: Int, from: Int, to: Int) -> Int {
  if at == from { return to }
  among_others = if at > from { at - 1 } else { at }
  if among_others >= to { among_others + 1 } else { among_others }
}

pub fn move(edit sections: List<Section>, from: Size, to: Size) {
  proved require are_linked(sections) and from < sections.size and to < sections.size

  renumber(edit sections, at => {
    if at == from {
      to
    } else if from < at <= to {
      at - 1
    } else if to <= at < from {
      at + 1
    } else {
      at
    }
  })

  moved = sections.remove(from)
  sections.insert(to, moved)
}

// Where the section at `at` ends up, when another is removed.
pub spec fn after_removal(at: Int, removed: Int) -> Int {
  if at > removed { at - 1 } else { at }
}

// Removes a section that has no recalls, and returns it.
pub fn remove(edit sections: List<Section>, removed: Size) -> ignorable Section {
  proved require are_linked(sections) and removed < sections.size

  section = sections.remove(removed)
  renumber(edit sections, at => if at > removed { at - 1 } else { at })
  section
}

// Adds an ordinary section.
pub fn insert(edit sections: List<Section>, added: Size, take section: Section) {
  renumber(edit sections, at => if at >= added { at + 1 } else { at })
  sections.insert(added, section)
}

// Splits each recall of a section whose later bars have just been moved to the next one.
pub fn split_recalls(edit sections: List<Section>, source: Size, name: Str) {
  if count_recalls(sections, source) == 0 { return }

  is_first_empty = sections[source].blocks.is_empty()
  var halved = List<Section>(), positions = List<Size>()
  for section in sections.take() {
    positions.push(halved.size)
    if section.recall is some(recall) and recall.source == source {
      var first = Recall { source }, second = Recall { source: source + 1 }
      if is_first_empty {
        second.key_change = recall.key_change
      } else {
        first.key_change = recall.key_change
      }

      halved.push(Section { name: section.name, recall: first })
      halved.push(Section { name, recall: second })
    } else {
      halved.push(section)
    }
  }

  renumber(edit halved, at => positions[at])
  sections = halved
}
