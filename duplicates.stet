// Finds sections that a recall could replace. It compares played bars, so it doesn't matter how
// each section is folded.

import ./bar { Bar }
import ./block { played_in }
import ./performance { opened_by }
import ./pitch { KeyChange }
import ./section { Recall, Section }
import ./song { are_linked, is_ordinary, is_recall_of, part, stands_alone }

// A section that could be a recall of `source`, and how many written bars that would save.
pub data Duplicate { section: Size, source: Size, saved: Size }

// Of some sections that play the same but for their opening key change, the earliest, and the
// earliest that has none.
data Earliest { of_all: Size, in_old_key: Size? = none }

// Whether a recall of a section that plays `original` could play `bars`.
pub spec fn can_recall(bars: [Bar], original: [Bar]) -> Bool {
  any change: KeyChange? { opened_by(change, original) == bars }
}

// Returns a recall of `source`, which plays `original`, that plays `bars`, if there is one.
pub fn as_recall(bars: [Bar], source: Size, original: [Bar]) -> Recall? {
  claim (result is not none) == can_recall(bars, original)
  claim if result is some(recall) {
    recall.source == source
      and opened_by(recall.key_change, original) == bars
      and (recall.key_change is none) == (bars == original)
  }

  if bars == original { return Recall { source } }

  // A recall can replace a key change, but can't take one away.
  change = try bars.first()?.key_change
  if bars.size != original.size
      or bars[0].slots != original[0].slots
      or bars[1..] != original[1..] {
    return none
  }

  Recall { source, key_change: change }
}

// Whether `source` is an ordinary section before the one at `at`, which could recall it.
pub spec fn would_do(sections: [Section], at: Int, source: Int) -> Bool {
  source < at
    and is_ordinary(sections, source)
    and can_recall(part(sections, at), part(sections, source))
}

// Whether a section has bars, and is free to become a recall.
pub spec fn is_candidate(sections: [Section], at: Int) -> Bool {
  stands_alone(sections, at) and sections[at].blocks.size > 0
}

// Whether `found` gives a candidate, with the earliest source that would do, and its written bars.
pub spec fn is_duplicate(sections: [Section], found: Duplicate) -> Bool {
  is_candidate(sections, found.section)
    and would_do(sections, found.section, found.source)
    and (every earlier in 0..found.source { not would_do(sections, found.section, earlier) })
    and found.saved == block.written_in(sections[found.section].blocks).size
}

// Whether `listed` has each candidate among the first `count` sections for which some source would
// do.
pub spec fn lists_all(listed: [Duplicate], sections: [Section], count: Int) -> Bool {
  every at in 0..count {
    every source in 0..at {
      if is_candidate(sections, at) and would_do(sections, at, source) {
        listed.any(found => found.section == at)
      }
    }
  }
}

// Returns each section that has bars and could recall an earlier one, in order.
pub fn find_all(sections: [Section]) -> List<Duplicate> {
  proved require are_linked(sections)
  claim every found in result { is_duplicate(sections, found) }
  claim lists_all(result, sections, sections.size)
  claim every i in 1..result.size { result[i - 1].section < result[i].section }

  (is_source, sources) = (mark_sources(sections), earliest_sources(sections))
  var found = List<Duplicate>()
  for at, section in sections {
    // What's been found is right, and comes before this section, which keeps the list in order.
    invariant every other in found { other.section < at and is_duplicate(sections, other) }

    prove every source in 0..at {
      if is_candidate(sections, at) {
        would_do(sections, at, source) == is_alike(sections, at, source)
      }
    } by {
      alike_would_do(sections, at, source)
    }

    if sources[at] < at and not is_source[at] {
      found.push(Duplicate {
        section: at,
        source: sources[at],
        saved: block.written(section.blocks).size,
      })
    }
  }

  found
}

// Returns whether each section has a recall.
fn mark_sources(sections: [Section]) -> List<Bool> {
  proved require are_linked(sections)
  claim result.size == sections.size
  claim every at, is_source in result {
    is_source == sections.any(section => is_recall_of(section, at))
  }

  var is_source = List.filled(sections.size, false)
  for section in sections {
    if section.recall is some(recall) { is_source[recall.source] = true }
  }

  is_source
}

// The bars that are played for a section's own blocks, without any key change on the first.
spec fn tune(sections: [Section], at: Int) -> [Bar] {
  section = sections.get(at) else return []
  bars = played_in(section.blocks)
  if bars.size == 0 { [] } else { bars.with_item_at(0, Bar { ..bars[0], key_change: none }) }
}

spec fn opens_in_new_key(sections: [Section], at: Int) -> Bool {
  sections.get(at) is some(section) and played_in(section.blocks).first()?.key_change is not none
}

// Whether two sections have a tune in common, and the first needn't lose a key change.
spec fn is_alike(sections: [Section], at: Int, source: Int) -> Bool {
  tune(sections, at).size > 0
    and tune(sections, source) == tune(sections, at)
    and (opens_in_new_key(sections, at) or not opens_in_new_key(sections, source))
}

// Whether `source` is the earliest section that's like the one at `at`, or else is that one.
spec fn is_earliest(sections: [Section], at: Int, source: Int) -> Bool {
  (source == at or (source < at and is_alike(sections, at, source)))
    and every earlier in 0..source { not is_alike(sections, at, earlier) }
}

// Returns the earliest section that each could recall, or its own position if there's none before
// it. To compare every pair would take seconds on the longest song.
fn earliest_sources(sections: [Section]) -> List<Size> {
  claim result.size == sections.size
  claim every at, source in result { is_earliest(sections, at, source) }

  var sources = List<Size>(), seen = Map<List<Bar>, Earliest>()
  for at, section in sections {
    invariant sources.size == at and every i, source in sources { is_earliest(sections, i, source) }
    invariant every bars, earliest in seen {
      earliest.of_all < at
        and tune(sections, earliest.of_all) == bars
        and if earliest.in_old_key is some(i) {
          i < at and tune(sections, i) == bars and not opens_in_new_key(sections, i)
        }
    }

    invariant every i in 0..at {
      tune(sections, i).size == 0
        or (seen.get(tune(sections, i)) is some(earliest)
          and earliest.of_all <= i
          and (opens_in_new_key(sections, i)
            or (earliest.in_old_key is some(first) and first <= i)))
    }

    var bars = block.played(section.blocks)
    if bars.is_empty() {
      sources.push(at)
      continue
    }

    changes_key = bars[0].key_change.take() is not none
    prove bars == tune(sections, at) and changes_key == opens_in_new_key(sections, at)
    edit earliest = seen.get_or_insert(bars, Earliest { of_all: at })
    source = if changes_key { earliest.of_all } else { earliest.in_old_key else at }
    if not changes_key { earliest.in_old_key = source }
    prove is_earliest(sections, at, source)
    sources.push(source)
  }

  sources
}

// Comparing tunes is the same as trying every key change.
proof fn alike_would_do(sections: [Section], at: Int, source: Int) {
  require are_linked(sections) and 0 <= source < at
  claim if is_candidate(sections, at) {
    would_do(sections, at, source) == is_alike(sections, at, source)
  }
}
