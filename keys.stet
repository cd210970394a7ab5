// A fold's key check. A fold may add a key change to later passes, and this tells whether every
// played bar would still be in the same key. It works on the key changes alone, one for each played
// bar, so that no chords have to be copied.

part proofs/keys

import ./bar { Bar }
import ./block { Block, played_in }
import ./performance { changes_in, has_same_keys, key_after, opened_by, restates_all }
import ./pitch { Accidental, Key, KeyChange, Letter, next_key }
import ./section { FoldPlan, Section }
import ./song {
  are_linked, blocks_read, change_played, in_turn, is_edited, is_ordinary, own_change, part, parts,
  same_total, song, source_of, written_by,
}

// What's played for some blocks, with `bars` in place of those in `from..to`.
pub spec fn played_with(blocks: [Block], from: Int, to: Int, bars: [Bar]) -> [Bar] {
  if not 0 <= from <= to <= blocks.size { return played_in(blocks) }
  played_in(blocks[..from]) + bars + played_in(blocks[to..])
}

// What the section at `at` would play, if the ordinary one at `source` played `bars`.
pub spec fn part_with(sections: [Section], source: Int, bars: [Bar], at: Int) -> [Bar] {
  if written_by(sections, at) != source { return part(sections, at) }
  opened_by(own_change(sections, at), bars)
}

// The same for each section, in order.
pub spec fn parts_with(sections: [Section], source: Int, bars: [Bar]) -> [[Bar]] {
  opaque

  claim result.size == sections.size
  claim every at in 0..sections.size { result[at] == part_with(sections, source, bars, at) }

  range_list(0, sections.size).map(at => part_with(sections, source, bars, at))
}

// The song, if `bars` were played in place of an ordinary section's blocks `from..to`.
pub spec fn song_with(sections: [Section], at: Int, from: Int, to: Int, bars: [Bar]) -> [Bar] {
  in_turn(parts_with(sections, at, played_with(blocks_read(sections, at), from, to, bars)))
}

// Returns whether every played bar of the song would stay in its key, if the ordinary section at
// `at` were folded as planned. It takes the whole song to tell, since a recall's `by` key change
// counts from whatever was played before it.
pub fn keeps_keys(sections: [Section], at: Size, plan: FoldPlan) -> Bool {
  spec repeated = played_in(plan.repeat.blocks)

  proved require are_linked(sections) and is_ordinary(sections, at)
  proved require plan.from <= plan.to <= sections[at].blocks.size
  proved require repeated.size == played_in(sections[at].blocks[plan.from..plan.to]).size
  claim result
    == has_same_keys(song_with(sections, at, plan.from, plan.to, repeated), song(sections))

  FoldPlan { from, to, repeat } = plan
  now = key_changes_with(sections, at, from, to, sections[at].blocks[from..to])
  then = key_changes_with(sections, at, from, to, repeat.blocks)
  proof same_passage(sections, at, from, to)
  proof same_total(
    parts_with(sections, at, played_with(sections[at].blocks, from, to, repeated)),
    parts(sections),
  )
  proof changes_decide(song_with(sections, at, from, to, repeated), song(sections))
  agree(then, now)
}

// Returns the key change, or none, that each played bar of the song would then have.
fn key_changes_with(
  sections: [Section],
  source: Size,
  from: Size,
  to: Size,
  others: [Block],
) -> List<KeyChange?> {
  proved require are_linked(sections) and is_ordinary(sections, source)
  proved require from <= to <= sections[source].blocks.size
  claim result == changes_in(song_with(sections, source, from, to, played_in(others)))

  blocks = sections[source].blocks
  edited =
    block.key_changes(blocks[..from]) + block.key_changes(others) + block.key_changes(blocks[to..])
  spec heard = parts_with(sections, source, played_with(blocks, from, to, played_in(others)))

  var changes = List<KeyChange?>()
  for at, section in sections {
    invariant changes == changes_in(in_turn(heard[..at]))

    written = source_of(sections, at)
    var own = if written == source {
      copy edited
    } else {
      block.key_changes(sections[written].blocks)
    }

    for position, edit change in own { change = change_played(section, position, change) }
    prove own == changes_in(heard[at])
    changes.append(own)
  }

  changes
}

// The key that some changes lead to, in a song that began in `home`.
spec fn reached(changes: [KeyChange?], home: Key) -> Key {
  if changes.size == 0 { return home }
  before = reached(changes[..changes.size - 1], home)
  if changes[changes.size - 1] is some(change) { change.new_key(home, before) } else { before }
}

// Whether each bar is in the same key either way, in a song that began in `home`.
spec fn run_alike(one: [KeyChange?], other: [KeyChange?], home: Key) -> Bool {
  one.size == other.size
    and every n in 0..=one.size { reached(one[..n], home) == reached(other[..n], home) }
}

// Returns whether each bar is in the same key either way, whatever key the song begins in. One
// opening key would settle the pitches, but not the names: two ways to a pitch can end in F# and
// Gb.
fn agree(one: [KeyChange?], other: [KeyChange?]) -> Bool {
  claim result == every home: Key { run_alike(one, other, home) }

  Letter.all.all(letter => {
    Accidental.all.all(accidental => agree_from(one, other, Key { letter, accidental }))
  })
}

fn agree_from(one: [KeyChange?], other: [KeyChange?], home: Key) -> Bool {
  claim result == run_alike(one, other, home)

  if one.size != other.size { return false }

  var key = home
  for at, change in one {
    invariant key == reached(one[..at], home)
    invariant every n in 0..=at { reached(one[..n], home) == reached(other[..n], home) }

    next = next_key(change, home, key)
    if next_key(other[at], home, key) != next { return false }
    key = next
  }

  true
}
