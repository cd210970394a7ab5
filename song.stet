// A song is what its sections play, in turn. This module says what that is for each section,
// whether it's written or recalled.

part proofs/song

import ./bar { Bar }
import ./block { Block, played_in }
import ./performance { opened_by }
import ./pitch { KeyChange }
import ./section { Section }

// Whether a recall has no bars of its own, and has an ordinary section as its source.
pub spec fn is_linked(section: Section, sections: [Section]) -> Bool {
  if section.recall is some(recall) {
    section.blocks.is_empty() and is_ordinary(sections, recall.source)
  }
}

pub spec fn are_linked(sections: [Section]) -> Bool {
  every section in sections { is_linked(section, sections) }
}

pub spec fn is_ordinary(sections: [Section], at: Int) -> Bool {
  0 <= at < sections.size and sections[at].recall is none
}

pub spec fn is_recall_of(section: Section, source: Int) -> Bool {
  section.recall is some(recall) and recall.source == source
}

// Whether a section is ordinary, and has no recalls.
pub spec fn stands_alone(sections: [Section], at: Int) -> Bool {
  is_ordinary(sections, at) and every section in sections { not is_recall_of(section, at) }
}

// How many sections play an ordinary one's bars, itself included.
pub spec fn times_heard(sections: [Section], at: Int) -> Int {
  1 + sections.count(section => is_recall_of(section, at))
}

// The section whose written bars are read for the one at `at`.
pub spec fn written_by(sections: [Section], at: Int) -> Int {
  if sections.get(at) is some(section) and section.recall is some(recall) {
    recall.source
  } else {
    at
  }
}

// The blocks that are read for a section.
pub spec fn blocks_read(sections: [Section], at: Int) -> [Block] {
  source = written_by(sections, at)
  if 0 <= source < sections.size { sections[source].blocks } else { [] }
}

// A recall's own key change.
pub spec fn own_change(sections: [Section], at: Int) -> KeyChange? {
  sections.get(at)?.recall?.key_change
}

// The bars that are played for a section. A recall plays what its source among `sections` does,
// apart from its own key change.
pub spec fn music(section: Section, sections: [Section]) -> [Bar] {
  recall = section.recall else return played_in(section.blocks)
  source = sections.get(recall.source) else return []
  opened_by(recall.key_change, played_in(source.blocks))
}

// The same for the section at `at`. These played bars are called its part.
pub spec fn part(sections: [Section], at: Int) -> [Bar] {
  if 0 <= at < sections.size { music(sections[at], sections) } else { [] }
}

// The same for each section, in order.
pub spec fn parts(sections: [Section]) -> [[Bar]] {
  opaque

  claim result.size == sections.size
  claim every at in 0..sections.size { result[at] == part(sections, at) }

  range_list(0, sections.size).map(at => part(sections, at))
}

pub spec fn in_turn(parts: [[Bar]]) -> [Bar] { parts.flat_map(bars => bars) }

// The bars that are played for some sections, in order.
pub spec fn song(sections: [Section]) -> [Bar] { in_turn(parts(sections)) }

// The bars that are played before a section begins.
pub spec fn song_before(sections: [Section], at: Int) -> [Bar] {
  require 0 <= at <= sections.size

  in_turn(parts(sections)[..at])
}

// Whether each section's played bars can be counted in a Size.
pub spec fn is_countable(sections: [Section]) -> Bool {
  every bars in parts(sections) { bars.size <= Size.largest() }
}

// Whether the sections are as they were, but for an ordinary one's blocks.
pub spec fn is_edited(now: [Section], before: [Section], at: Int) -> Bool {
  now.size == before.size
    and is_ordinary(now, at)
    and is_ordinary(before, at)
    and every i in 0..now.size { i == at or now[i] == before[i] }
}

// Returns the position of a recall's source, or an ordinary section's own.
pub fn source_of(sections: [Section], at: Size) -> Size {
  proved require are_linked(sections) and at < sections.size
  claim result == written_by(sections, at) and is_ordinary(sections, result)

  sections[at].recall?.source else at
}

pub fn count_recalls(sections: [Section], source: Size) -> Size {
  claim result == times_heard(sections, source) - 1

  sections.count(section => section.recall?.source == source)
}

// Returns the key change that a section plays at `position`, where the written bar has `written`. A
// recall's own replaces that on its first played bar, and on no other.
pub fn change_played(section: Section, position: Size, written: KeyChange?) -> KeyChange? {
  if position == 0 { section.recall?.key_change else written } else { written }
}

// Returns the bars that are played for a section.
pub fn played(sections: [Section], at: Size) -> List<Bar> {
  proved require are_linked(sections) and at < sections.size
  claim result == part(sections, at)

  var bars = block.played(sections[source_of(sections, at)].blocks)
  for position, edit bar in bars {
    bar.key_change = change_played(sections[at], position, bar.key_change)
  }

  bars
}

// Returns one of those bars.
pub fn played_bar(sections: [Section], at: Size, position: Size) -> Bar {
  proved require are_linked(sections)
    and at < sections.size
    and position < part(sections, at).size <= Size.largest()
  claim result == part(sections, at)[position]

  var bar = sections[source_of(sections, at)].played_bar(position)
  bar.key_change = change_played(sections[at], position, bar.key_change)
  bar
}
