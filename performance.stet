// What a run of played bars sounds like: its keys, its chord names and its length. Nothing here
// knows about repeats, so two charts that play the same bars always get the same answers.

import ./bar { Bar, Beats, ChordName, Slot, names_chord }
import ./pitch { Key, KeyChange }
import ./tally { PlayedBeats }

// A slot in letters. With no chord, it's a rest.
pub data NamedSlot { chord: ChordName?, beats: Beats }

// A played bar in letters, with the key that's in force there.
pub data NamedBar { key: Key, slots: List<NamedSlot> }

// In beats per minute.
pub type Tempo = Int where it >= 1

// The key in force once `played` has been played, in a song that began in `home`.
pub spec fn key_after(played: [Bar], home: Key) -> Key {
  last = played.last() else return home
  before = key_after(played[..played.size - 1], home)
  if last.key_change is some(change) { change.new_key(home, before) } else { before }
}

// The key change, or none, on each bar.
pub spec fn changes_in(bars: [Bar]) -> [KeyChange?] { bars.map(bar => bar.key_change) }

// `bars`, but beginning with `change`, if there is one.
pub spec fn opened_by(change: KeyChange?, bars: [Bar]) -> [Bar] {
  if change is none or bars.size == 0 { return bars }
  bars.with_item_at(0, Bar { ..bars[0], key_change: change })
}

// Whether `bars` open with a `to` key change that's played again later, and `change` would replace
// it with another on the first bar alone.
pub spec fn drops_back(change: KeyChange?, bars: [Bar]) -> Bool {
  opening = bars.first()?.key_change
  opening is some(:to(_))
    and change is not none
    and change != opening
    and any later in 1..bars.size { bars[later].key_change == opening }
}

// Whether every bar is in the key that it was in, whatever key the song begins in.
pub spec fn has_same_keys(now: [Bar], before: [Bar]) -> Bool {
  now.size == before.size and every home: Key {
    every n in 0..=before.size { key_after(now[..n], home) == key_after(before[..n], home) }
  }
}

// Whether `marked` is `bar`, except that it may have a `to` key change where `bar` has none.
pub spec fn restates(marked: Bar, bar: Bar) -> Bool {
  marked == bar
    or (marked.slots == bar.slots and bar.key_change is none and marked.key_change is some(:to(_)))
}

pub spec fn restates_all(marked: [Bar], bars: [Bar]) -> Bool {
  marked.size == bars.size and every i in 0..bars.size { restates(marked[i], bars[i]) }
}

pub spec fn names_slot(named: NamedSlot, key: Key, slot: Slot) -> Bool {
  named.beats == slot.beats and match slot.chord {
    some(chord) => named.chord is some(name) and names_chord(name, key, chord)
    none => named.chord is none
  }
}

// Whether `named` is `bar` in `key`.
pub spec fn names_bar(named: NamedBar, key: Key, bar: Bar) -> Bool {
  named.key == key
    and named.slots.size == bar.slots.size
    and every i, slot in bar.slots { names_slot(named.slots[i], key, slot) }
}

// Whether `named` is `played`, with each bar in the key that's in force there.
pub spec fn names_bars(named: [NamedBar], home: Key, played: [Bar]) -> Bool {
  named.size == played.size
    and every i, bar in played { names_bar(named[i], key_after(played[..i + 1], home), bar) }
}

pub fn name_bars(played: [Bar], home: Key) -> List<NamedBar> {
  claim names_bars(result, home, played)

  var named = List<NamedBar>(), key = home
  for at, bar in played {
    invariant key == key_after(played[..at], home)

    key = pitch.next_key(bar.key_change, home, key)
    named.push(name_bar(bar, key))
  }

  named
}

fn name_bar(bar: Bar, key: Key) -> NamedBar {
  claim names_bar(result, key, bar)

  NamedBar { key, slots: bar.slots.map(slot => name_slot(slot, key)) }
}

fn name_slot(slot: Slot, key: Key) -> NamedSlot {
  claim names_slot(result, key, slot)

  NamedSlot { chord: slot.chord.map(chord => chord.name(key)), beats: slot.beats }
}

pub spec fn total_beats(played: [Bar]) -> Int {
  played.sum(bar => bar.slots.sum(slot => Int(slot.beats)))
}

pub fn count_beats(played: [Bar]) -> PlayedBeats {
  claim result == total_beats(played)

  var beats: PlayedBeats = 0
  for bar in played { beats = tally.sum_played_beats(beats, bar.beats()) }

  beats
}

pub const micros_per_minute = 60_000_000

// Returns how long the beats last, rounded down to a microsecond, or none if that's more than a
// Duration can hold.
pub fn running_time(beats: PlayedBeats, tempo: Tempo) -> Duration? {
  spec micros = beats * micros_per_minute / tempo

  claim if result is some(time) { time.micros() == micros } else { micros > 1 << 60 }

  Duration.checked_from_micros(try Int.of(beats * micros_per_minute / tempo))
}
