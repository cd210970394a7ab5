import ./notation { Lookalike, bars, one_bar }
import ./numchart { Chart, Passage, Place }

test "prefix_matches agrees with a plain count" (bits: List<Bool>) {
  ids: List<Size> = bits.map(bit => if bit { 1 } else { 0 })
  for at, size in prefix_matches(ids) {
    expect ids[at..at + size] == ids[..size]
    expect at + size == ids.size or ids[at + size] != ids[size]
  }
}

test "a phrase that's played twice running is never missed" (
  before: List<Bool>,
  phrase: List<Bool>,
  after: List<Bool>,
) {
  twice = phrase + [true, false] + phrase + [true, false]
  text = (before + twice + after).map(bit => if bit { "1" } else { "4" }).join(" ")
  found = find_folds(block.plain_blocks(bars(text)))
  expect found.sum(passage => passage.saved) >= twice.size / 2
}

type Ending = Int where 2 <= it <= 5

test "a fold saves what it says, however its passes share their endings" (endings: List<Ending>) {
  played = bars(endings.map(ending => "1 6m 1 {ending}").join(" "))
  for passage in find_folds(block.plain_blocks(played)) {
    repeat = fold.folded(played[passage.first..passage.first + passage.count], passage.shape)
      else panic("the fold was refused")
    expect block.written(repeat.blocks).size == passage.count - passage.saved
  }
}

test "two bars are only taken to be the same if they are in every respect" {
  (one, other) = (each(Lookalike.all), each(Lookalike.all))
  found = find_folds(block.plain_blocks(bars("{one.text} {other.text} {one.text}")))
  expect found.size == if one == other { 1 } else { 0 }
}

// Whether NOTES.md lets a repeat of this shape be suggested.
fn may_be_suggested(shape: Shape) -> Bool {
  ending = shape.endings[0]
  last = shape.endings[shape.endings.size - 1]
  shape.endings[..shape.endings.size - 1].all(size => size == ending)
    and (last == ending or last == 0)
    and (ending == 0 or (shape.body >= 2 and ending <= shape.body))
}

// Returns the most that folding all of `played` could save, by offering `fold` each shape. A fold
// that adds a key change is never suggested.
fn most_saved(played: [Bar]) -> Int {
  var most = 0
  for period in 1..played.size {
    for body in 1..=period {
      var endings = List.filled(played.size / period, period - body)
      if played.size % period != 0 { endings.push(0) }

      shape = Shape { body, endings }
      if may_be_suggested(shape)
          and fold.folded(played, shape) is some(repeat)
          and not repeat.adds_key_change {
        most = max(most, played.size - block.written(repeat.blocks).size)
      }
    }
  }

  most
}

// Returns the most bars that any folds could save between them, less one for each repeat's signs.
fn best_gain(blocks: [Block]) -> Int {
  var best: List<Int> = [0]
  for end in 1..=blocks.size {
    var gain = best[end - 1]
    for start in 0..end {
      (written, played) = (block.written(blocks[start..end]), block.played(blocks[start..end]))
      saved = most_saved(played) - (played.size - written.size)
      gain = max(gain, best[start] + saved - 1)
    }

    best.push(gain)
  }

  best[blocks.size]
}

// Each Bool picks one of two bars.
type Picks = List<Bool> where it.size <= 3
type Part = plain(Picks) | twice(Picks) | repeat(Picks, Picks)
type Parts = List<Part> where it.size <= 4

fn blocks_of(parts: [Part], one: Bar, other: Bar) -> List<Block> {
  parts.flat_map(part => match part {
    :plain(picks) => block.plain_blocks(picked(picks, one, other))
    :twice(picks) => block.plain_blocks(picked(picks + picks, one, other))
    :repeat(body, ending) => {
      block.notate(picked(body, one, other), [picked(ending, one, other)], [0, none])
    }
  })
}

fn picked(picks: [Bool], one: Bar, other: Bar) -> List<Bar> {
  picks.map(pick => if pick { one } else { other })
}

// Returns a chart whose one section has some blocks from `blocks_of`.
fn chart_with(blocks: [Block]) -> Chart {
  var chart = Chart.new()
  start = Place { section: chart.add_section(""), bar: 0 }
  for _, part in reverse blocks {
    match part {
      :plain(bar) => chart.add_bars(start, [bar])
      :repeat(repeat) => {
        chart.add_bars(start, repeat.body)
        chart.add_repeat(start, repeat.body.size, 2)
        for ending in repeat.endings { chart.set_ending(start, [0], ending) }
      }
    }
  }

  chart
}

test "every suggestion can be folded, and no others would save more" (
  parts: Parts,
  one: Lookalike,
  other: Lookalike,
) {
  blocks = blocks_of(parts, one_bar(one.text), one_bar(other.text))
  found = find_folds(blocks)
  expect found.sum(passage => passage.saved - 1) == best_gain(blocks)

  var chart = chart_with(blocks)
  var end = block.written(blocks).size
  for _, passage in reverse found {
    expect may_be_suggested(passage.shape) and passage.first + passage.count <= end
    end = passage.first

    written = chart.layout()[0].bars.size
    first = Place { section: 0, bar: passage.first }
    chart.fold(Passage { first, count: passage.count, shape: passage.shape })
    expect chart.layout()[0].bars.size == written - passage.saved
    expect chart.played() == block.played(blocks)
  }
}
