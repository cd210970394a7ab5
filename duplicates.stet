// Finds sections that a recall could replace. It compares played bars, so it doesn't matter how
// each section is folded.

import ./bar { Bar }
import ./block
import ./performance { opened_by }
import ./pitch { KeyChange }
import ./recall { are_linked, is_ordinary, part, stands_alone }
import ./section { Recall, Section }

// A section that could be a recall of `source`, and how many written bars that would save.
pub data Duplicate { section: Size, source: Size, saved: Size }

// Of some sections that play the same but for their opening key change, the earliest, and the
// earliest that has none.
data Earliest { of_all: Size, in_old_key: Size? = none }

// Whether a recall of a section that plays `original` could play `bars`.
pub spec fn can_recall(bars: [Bar], original: [Bar]) -> Bool {
  any change: KeyChange? { opened_by(change, original) == bars }
}

// Returns a recall of `source`, which plays `original`, that plays `bars`, if there is one.
pub fn as_recall(bars: [Bar], source: Size, original: [Bar]) -> Recall? {
  claim (result is not none) == can_recall(bars, original)
  claim if result is some(recall) {
    recall.source == source
      and opened_by(recall.key_change, original) == bars
      and (recall.key_change is none) == (bars == original)
  }

  if bars == original { return Recall { source } }

  // A recall can replace a key change, but can't take one away.
  change = try bars.first()?.key_change
  if bars.size != original.size
      or bars[0].slots != original[0].slots
      or bars[1..] != original[1..] {
    return none
  }

  Recall { source, key_change: change }
}

// Whether `source` is an ordinary section before the one at `at`, which could recall it.
pub spec fn would_do(sections: [Section], at: Int, source: Int) -> Bool {
  source < at
    and is_ordinary(sections, source)
    and can_recall(part(sections, at), part(sections, source))
}

// Whether a section has bars, and is free to become a recall.
pub spec fn is_candidate(sections: [Section], at: Int) -> Bool {
  stands_alone(sections, at) and sections[at].blocks.size > 0
}

// Whether `found` gives a candidate, with the earliest source that would do, and its written bars.
pub spec fn is_duplicate(sections: [Section], found: Duplicate) -> Bool {
  is_candidate(sections, found.section)
    and would_do(sections, found.section, found.source)
    and (every earlier in 0..found.source { not would_do(sections, found.section, earlier) })
    and found.saved == block.written_in(sections[found.section].blocks).size
}

// Returns each section that has bars and could recall an earlier one, in order.
pub fn find_all(sections: [Section]) -> List<Duplicate> {
  proved require are_linked(sections)

  var is_source = List.filled(sections.size, false)
  for section in sections {
    if section.recall is some(recall) { is_source[recall.source] = true }
  }

  var found = List<Duplicate>(), seen = Map<List<Bar>, Earliest>()
  for at, section in sections {
    var bars = block.played(section.blocks)
    if bars.is_empty() { continue }

    changes_key = bars[0].key_change.take() is not none
    edit earliest = seen.get_or_insert(bars, Earliest { of_all: at })
    source = if changes_key { earliest.of_all } else { earliest.in_old_key else at }
    if not changes_key { earliest.in_old_key = source }

    if source < at and not is_source[at] {
      found.push(Duplicate { section: at, source, saved: block.written(section.blocks).size })
    }
  }

  found
}
