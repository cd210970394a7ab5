// Lemmas about a song's parts, and how an edit to one section is heard in them.

part of song

// The song is what comes before a section, then that section, and then the rest.
pub proof fn song_around(sections: [Section], at: Int) {
  require 0 <= at < sections.size
  claim song_before(sections, at + 1) == song_before(sections, at) + part(sections, at)
  claim song(sections)
    == song_before(sections, at) + part(sections, at) + in_turn(parts(sections)[at + 1..])
}

// No section is longer than the song.
pub proof fn parts_fit(sections: [Section]) {
  claim every bars in parts(sections) { bars.size <= song(sections).size }

  prove every at in 0..sections.size { parts(sections)[at].size <= song(sections).size } by {
    song_around(sections, at)
  }
}

// Adding a section at the end adds what it plays.
pub proof fn song_pushed(before: [Section], last: Section) {
  require are_linked(before) and is_linked(last, before)
  claim are_linked(before + [last])
  claim parts(before + [last]) == parts(before) + [music(last, before)]
  claim song(before + [last]) == song(before) + music(last, before)
}

// If just one section is edited, the song grows by as much each time that it's heard.
pub proof fn song_grows(now: [Section], before: [Section], at: Int) {
  require are_linked(before) and is_edited(now, before, at)

  spec added = played_in(now[at].blocks).size - played_in(before[at].blocks).size
  claim are_linked(now)
  claim song(now).size == song(before).size + times_heard(before, at) * added

  start_grows(now, before, at, added, before.size)
}

// The same for the first `count` sections.
proof fn start_grows(now: [Section], before: [Section], at: Int, added: Int, count: Int) {
  require are_linked(before) and is_edited(now, before, at) and 0 <= count <= before.size
  require played_in(now[at].blocks).size == played_in(before[at].blocks).size + added
  decreases count

  spec heard = before[..count].count(section => is_recall_of(section, at))
    + if at < count { 1 } else { 0 }
  claim song_before(now, count).size == song_before(before, count).size + heard * added

  if count > 0 {
    last = count - 1
    start_grows(now, before, at, added, last)
  }
}

// An edit is heard in no other section, unless it's made to a source and changes what that plays.
pub proof fn others_stay(now: [Section], before: [Section], at: Int) {
  require are_linked(before) and is_edited(now, before, at)
  require stands_alone(before, at) or played_in(now[at].blocks) == played_in(before[at].blocks)
  claim are_linked(now)
  claim parts(now) == parts(before).with_item_at(at, played_in(now[at].blocks))
}

// A recall's key change doesn't change the song's length.
pub proof fn same_sizes(now: [Section], before: [Section]) {
  require now.size == before.size
  require every at in 0..now.size {
    now[at].blocks == before[at].blocks and now[at].recall?.source == before[at].recall?.source
  }

  claim song(now).size == song(before).size
  claim are_linked(now) == are_linked(before)

  same_total(parts(now), parts(before))
}

// Parts of the same lengths make songs of the same length.
pub proof fn same_total(some_parts: [[Bar]], others: [[Bar]]) {
  require some_parts.size == others.size
    and every at, bars in some_parts { bars.size == others[at].size }
  claim in_turn(some_parts).size == in_turn(others).size

  if others.size > 0 {
    same_total(some_parts[..others.size - 1], others[..others.size - 1])
  }
}
