// Finds passages that would be shorter as repeats. It only proposes them, and `fold.folded` checks
// each one again when it's applied, so a slip here can't change the music.
//
// The search runs over the played bars, so that it sees through the repeats that are already there.
// It tries each start with each length of pass, so its time grows at least with the square of a
// section's length.

import ./bar { Bar }
import ./block { Block }
import ./fold { Shape }
import ./tally

// `count` written bars from `first` on, which would be `saved` fewer as a repeat of this shape.
pub data Found { first: Size, count: Size, shape: Shape, saved: Size }

// A repeat's signs take about as much reading as a bar, so a fold has to save more than that. It
// also makes one long repeat win over several tiny ones.
const cost_of_signs = 1

// A way to fold the played bars `start..end`. Each pass has `period` bars, except that the last
// may stop after the body. The repeat would have `written` bars.
data Candidate { start: Size, end: Size, period: Size, body: Size, written: Size }
  where start < end and period >= 1

// A candidate that's worth folding, with the `count` bars from `first` on that are written for it
// now.
data Choice { candidate: Candidate, first: Size, count: Size } where candidate.written < count

// A last pass with no ending may stop before its bars stop matching, so as to leave the rest to
// another repeat. To try every such stop would take cubic time, so this links each gap between
// played bars to the nearest earlier one that scores higher, and only those are tried.
type Stops {
  better: List<Size>,  // It's 0 for a gap that has none.
  unlinked: List<Stop> = [],
}
  claim every gap, earlier in @better { earlier <= gap }
  claim every stop in @unlinked { stop.gap < @better.size }

// `score` is the written bars before the gap plus what can be gained after it, or -1 inside a
// repeat. A shorter body never makes a repeat shorter, so stopping earlier only pays at a higher
// score.
data Stop { gap: Size, score: Int }

// Adds the gap before all those that have been added.
fn Stops.add(edit self, stop: Stop) {
  proved require stop.gap < @better.size and every later in @unlinked { stop.gap < later.gap }
  claim @better.size == (old @better).size and every later in @unlinked { stop.gap <= later.gap }

  while @unlinked.last() is some(later) and later.score < stop.score {
    @better[later.gap] = stop.gap
    _ = @unlinked.pop()
  }

  @unlinked.push(stop)
}

// Returns the candidates that save the most between them. They're in order, and don't overlap.
pub fn find_folds(blocks: [Block]) -> List<Found> {
  ids = bar_ids(block.played(blocks))
  written_before = block_edges(blocks)
  on_page = block.written(blocks).size

  // `gain[i]` is the most that can be gained from played bar i on, and `choice[i]` is the fold
  // that begins there in order to gain it.
  var gain = List<Size>.filled(ids.size + 1, 0), choice = List<Choice?>.filled(ids.size, none)
  var stops = Stops { better: List.filled(ids.size + 1, 0) }
  for start in reverse 0..ids.size {
    // Gaps are added from the end, so those that wait for a link all come after `start`.
    invariant stops.better.size == ids.size + 1
      and every stop in stops.unlinked { start < stop.gap }

    score = written_before[start + 1].map(written => written + gain[start + 1]) else -1
    stops.add(Stop { gap: start + 1, score })

    gain[start] = gain[start + 1]
    first = written_before[start] else continue

    // A whole pass gets written, so one that's longer than the rest of the page can't save
    // anything.
    each_candidate(ids, start, on_page - first, stops, candidate => {
      last = written_before[candidate.end] else return
      worth = last - first - candidate.written - cost_of_signs
      if worth <= 0 { return }

      // On a tie, the longer passage wins, so that a first ending is followed by a second.
      total = tally.sum_bars(worth, gain[candidate.end])
      if (total, candidate.end) > (gain[start], choice[start]?.candidate.end else 0) {
        (gain[start], choice[start]) = (total, Choice { candidate, first, count: last - first })
      }
    })
  }

  var found = List<Found>(), at = 0
  while at < ids.size {
    if choice[at] is some(chosen) {
      found.push(chosen.on_page())
      at = chosen.candidate.end
    } else {
      at += 1
    }
  }

  found
}

// Numbers the bars, so that two have the same number exactly if they're equal.
fn bar_ids(bars: [Bar]) -> List<Size> {
  claim result.size == bars.size
  claim every i in 0..bars.size {
    every j in 0..bars.size { (result[i] == result[j]) == (bars[i] == bars[j]) }
  }

  var ids = List<Size>(), known = Map<Bar, Size>()
  for at, bar in bars {
    // A bar's number is where it's first played.
    invariant every other, id in known { id < at and bars[id] == other }
    invariant ids.size == at and every i, id in ids { known.get(bars[i]) == id }

    ids.push(known.get_or_insert(bar, at))
  }

  ids
}

// For each gap around the played bars, returns how many written bars come before it, or none if
// it's inside a repeat.
fn block_edges(blocks: [Block]) -> List<Size?> {
  proved require block.played_in(blocks).size <= Size.largest()
  claim result.size == block.played_in(blocks).size + 1

  var edges: List<Size?> = [0], written: Size = 0
  for block in blocks {
    edges.grow_by(block.played_size() - 1, none)
    written = tally.sum_bars(written, block.written_size())
    edges.push(written)
  }

  edges
}

// Visits each repeat that could begin at `start` and has passes of one length, below `longest`. Its
// body is all that the passes have in common, unless the last pass has no ending and a better place
// to stop.
inline fn each_candidate(
  ids: [Size],
  start: Size,
  longest: Int,
  stops: Stops,
  visit: fn(Candidate),
) {
  require stops.better.size == ids.size + 1

  rest = ids[start..]
  matched = prefix_matches(rest)

  // Where each pass begins whose ending isn't the same as an earlier one's.
  var distinct = List<Size>()
  for period in 1..min(rest.size, longest) {
    distinct.clear()
    distinct.push(0)

    var body = period, pass = period
    while pass < rest.size {
      invariant 0 <= body <= period and distinct.size * period <= pass
      invariant every other in distinct { other + period <= pass }

      body = min(body, matched[pass])
      ending = period - body
      if not is_readable(body, ending) { break }

      var short = min(body, period - 1)
      while short > 0 and is_readable(short, period - short) {
        // Each stop is before the last, so the passes still match as far as it.
        invariant short <= body and short < period

        end = start + pass + short
        written = short + distinct.size * (period - short)
        visit(Candidate { start, end, period, body: short, written })
        short = stops.better[end] - start - pass
      }

      if pass + period > rest.size { break }
      bars = rest[pass + body..pass + period]
      if not distinct.any(other => rest[other + body..other + period] == bars) {
        distinct.push(pass)
      }

      written = body + distinct.size * ending
      visit(Candidate { start, end: start + pass + period, period, body, written })
      pass += period
    }
  }
}

// Without this, any chord that comes back would count as a repeat with long endings.
fn is_readable(body: Size, ending: Size) -> Bool { ending == 0 or (body >= 2 and ending <= body) }

// For each position, returns how many items from there on match the list's first ones. This is the
// Z algorithm, which takes linear time by reusing the match that reaches furthest.
fn prefix_matches(ids: [Size]) -> List<Size> {
  claim result.size == ids.size and every at, size in result { at + size <= ids.size }

  var matched = List<Size>.filled(ids.size, ids.size), from = 0, to = 0
  for at in 1..ids.size {
    invariant to <= ids.size and every i, size in matched { i >= at or i + size <= ids.size }

    var size = if at < to { min(matched[at - from], to - at) } else { 0 }
    while at + size < ids.size and ids[size] == ids[at + size] { size += 1 }
    matched[at] = size
    if at + size > to { (from, to) = (at, at + size) }
  }

  matched
}

fn Choice.on_page(self) -> Found {
  Candidate { start, end, period, body, written } = @candidate
  var endings = List<Int>.filled((end - start) / period, period - body)
  if (end - start) % period != 0 { endings.push(0) }

  Found { first: @first, count: @count, shape: Shape { body, endings }, saved: @count - written }
}
