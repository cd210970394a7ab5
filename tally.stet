// Adds up bars and beats. Only memory limits a bar's slots, and only the whole chart knows the
// limit on bars, so this is the one place where the library assumes that a number fits.

// A repeat multiplies its beats without taking memory for them, so even a small chart can play more
// than an Int holds.
pub type PlayedBeats = i128 where 0 <= it <= 1 << 100

// That takes more than 2^56 bars, 2^63 beats in one bar, or 2^100 beats in all.
pub fn too_large() -> never { panic("the chart is too large to count") }

pub fn sum_bars(so_far: Size, more: Size) -> Size {
  claim result == so_far + more

  Size.of(so_far + more) else too_large()
}

pub fn sum_beats(so_far: Int, more: Int) -> Int {
  claim result == so_far + more

  so_far.checked_add(more) else too_large()
}

pub fn sum_played_beats(so_far: PlayedBeats, more: PlayedBeats) -> PlayedBeats {
  claim result == so_far + more

  PlayedBeats.of(so_far + more) else too_large()
}
