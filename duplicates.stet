// Finds sections that a recall could replace. It compares played bars, so it doesn't matter how
// each section is folded.

import ./bar { Bar }
import ./performance { opened_by }
import ./pitch { KeyChange }
import ./section { Recall }

// Whether a recall of a section that plays `original` could play `bars`.
pub spec fn can_recall(bars: [Bar], original: [Bar]) -> Bool {
  any change: KeyChange? { opened_by(change, original) == bars }
}

// Returns a recall of `source`, which plays `original`, that plays `bars`, if there is one.
pub fn as_recall(bars: [Bar], source: Size, original: [Bar]) -> Recall? {
  claim (result is not none) == can_recall(bars, original)
  claim if result is some(recall) {
    recall.source == source
      and opened_by(recall.key_change, original) == bars
      and (recall.key_change is none) == (bars == original)
  }

  if bars == original { return Recall { source } }

  // A recall can replace a key change, but can't take one away.
  change = try bars.first()?.key_change
  if bars.size != original.size
      or bars[0].slots != original[0].slots
      or bars[1..] != original[1..] {
    return none
  }

  Recall { source, key_change: change }
}
