// Tells whether two ways of marking a song's key changes lead through the same keys. It works on
// the key changes alone, one for each played bar, so that no chords have to be copied.

import ./bar { Bar }
import ./performance { has_same_keys, key_after }
import ./pitch { Accidental, Key, KeyChange, Letter, next_key }

pub spec fn changes_in(bars: [Bar]) -> [KeyChange?] { bars.map(bar => bar.key_change) }

// The key that some changes lead to, in a song that began in `home`.
pub spec fn reached(changes: [KeyChange?], home: Key) -> Key {
  if changes.size == 0 { return home }
  before = reached(changes[..changes.size - 1], home)
  if changes[changes.size - 1] is some(change) { change.new_key(home, before) } else { before }
}

// Whether each bar is in the same key either way, in a song that began in `home`.
pub spec fn run_alike(one: [KeyChange?], other: [KeyChange?], home: Key) -> Bool {
  one.size == other.size
    and every n in 0..=one.size { reached(one[..n], home) == reached(other[..n], home) }
}

// Returns whether each bar is in the same key either way, whatever key the song begins in. One
// opening key would settle the pitches, but not the names: two ways to a pitch can end in F# and
// Gb.
pub fn agree(one: [KeyChange?], other: [KeyChange?]) -> Bool {
  claim result == every home: Key { run_alike(one, other, home) }

  Letter.all.all(letter => {
    Accidental.all.all(accidental => agree_from(one, other, Key { letter, accidental }))
  })
}

fn agree_from(one: [KeyChange?], other: [KeyChange?], home: Key) -> Bool {
  claim result == run_alike(one, other, home)

  if one.size != other.size { return false }

  var key = home
  for at, change in one {
    invariant key == reached(one[..at], home)
    invariant every n in 0..=at { reached(one[..n], home) == reached(other[..n], home) }

    next = next_key(change, home, key)
    if next_key(other[at], home, key) != next { return false }
    key = next
  }

  true
}

// The keys of two songs depend on nothing but their key changes.
pub proof fn changes_decide(one: [Bar], other: [Bar]) {
  require one.size == other.size
  claim has_same_keys(one, other)
    == every home: Key { run_alike(changes_in(one), changes_in(other), home) }

  prove every home: Key {
    every n in 0..=one.size {
      reached(changes_in(one)[..n], home) == key_after(one[..n], home)
        and reached(changes_in(other)[..n], home) == key_after(other[..n], home)
    }
  }
}
