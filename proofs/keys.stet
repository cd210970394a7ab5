// Lemmas about what a fold does to a song and its keys.

part of keys

// The keys of two songs depend on nothing but their key changes.
proof fn changes_decide(one: [Bar], other: [Bar]) {
  require one.size == other.size
  claim has_same_keys(one, other)
    == every home: Key { run_alike(changes_in(one), changes_in(other), home) }

  prove every home: Key {
    every n in 0..=one.size {
      reached(changes_in(one)[..n], home) == key_after(one[..n], home)
        and reached(changes_in(other)[..n], home) == key_after(other[..n], home)
    }
  }
}

// Playing a passage in place of itself leaves the song as it is.
pub proof fn same_passage(sections: [Section], at: Int, from: Int, to: Int) {
  require are_linked(sections) and is_ordinary(sections, at)
  require 0 <= from <= to <= sections[at].blocks.size

  spec blocks = sections[at].blocks
  claim song_with(sections, at, from, to, played_in(blocks[from..to])) == song(sections)

  prove played_with(blocks, from, to, played_in(blocks[from..to])) == played_in(blocks)
  prove parts_with(sections, at, played_in(blocks)) == parts(sections)
}

// If a section only gains `to` key changes, so do its recalls, and the song.
pub proof fn song_restated(now: [Section], before: [Section], at: Int) {
  require are_linked(before) and is_edited(now, before, at)
  require restates_all(played_in(now[at].blocks), played_in(before[at].blocks))
  claim are_linked(now) and parts(now) == parts_with(before, at, played_in(now[at].blocks))
  claim every i in 0..now.size { part(now, i).size == part(before, i).size }
  claim restates_all(song(now), song(before))

  each_restated(parts(now), parts(before))
}

proof fn each_restated(marked: [[Bar]], others: [[Bar]]) {
  require marked.size == others.size and every at, bars in marked { restates_all(bars, others[at]) }
  claim restates_all(in_turn(marked), in_turn(others))

  if others.size > 0 {
    each_restated(marked[..others.size - 1], others[..others.size - 1])
  }
}
