// Writes recalls out, so that a section can be changed or removed while the others play as before.

import ./arrange
import ./section { Recall, Section }
import ./song {
  are_linked, count_recalls, is_countable, is_ordinary, is_recall_of, part, parts, stands_alone,
}

// Makes a recall an ordinary section, with a copy of its source's blocks.
pub fn write_out(edit sections: List<Section>, at: Size) {
  spec before = old sections

  proved require are_linked(sections) and at < sections.size and is_countable(sections)
  claim are_linked(sections) and parts(sections) == parts(before)
  claim is_ordinary(sections, at) and sections[at].name == before[at].name
  claim sections == before.with_item_at(at, sections[at])

  recall = sections[at].recall else return
  var section = Section { name: sections[at].name, blocks: sections[recall.source].blocks }
  if recall.key_change is some(change) { section.open_with(change) }
  sections[at] = section
}

// Leaves a section with no recalls. The first that has no key change is written out, and becomes
// the source of the others. If there's none, all are written out, since a recall of one that had
// a key change would play that too.
pub fn hand_over(edit sections: List<Section>, source: Size) {
  spec before = old sections

  proved require are_linked(sections) and source < sections.size and is_countable(sections)
  claim are_linked(sections) and parts(sections) == parts(before)
  claim sections.size == before.size and every at, section in sections {
    section.name == before[at].name
      and not is_recall_of(section, source)
      and (is_recall_of(before[at], source) or section == before[at])
  }

  if count_recalls(sections, source) == 0 { return }

  if sections.find_where(section => section.recall == Recall { source }) is some(heir) {
    write_out(edit sections, heir)
    spec written = sections
    prove part(written, heir) == part(before, heir)
    arrange.redirect(edit sections, source, heir)
    return
  }

  for at in 0..sections.size {
    invariant sections.size == before.size
      and are_linked(sections)
      and parts(sections) == parts(before)

    if sections[at].recall?.source == source { write_out(edit sections, at) }
  }
}

// Gives a section bars that no other plays, so that they can be edited alone.
pub fn set_apart(edit sections: List<Section>, at: Size) {
  spec before = old sections

  proved require are_linked(sections) and at < sections.size and is_countable(sections)
  claim are_linked(sections) and parts(sections) == parts(before) and stands_alone(sections, at)
  claim sections.size == before.size
    and every i, section in sections { section.name == before[i].name }

  if sections[at].recall is none {
    hand_over(edit sections, at)
  } else {
    write_out(edit sections, at)
  }
}
