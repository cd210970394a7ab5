import ./charts { at, chart_of, page, passage, with_endings }
import ./notation { Lookalike, bars, one_bar }
import ./numchart { Chart, Passage, Place, Suggestion, max_played_bars }

// ---- What `foldable` suggests for a chart ----

fn fold_all(edit chart: Chart) {
  for _, suggestion in reverse chart.foldable() { chart.fold(suggestion.passage) }
}

fn all_folded(text: Str) -> Text {
  var chart = chart_of([text])
  fold_all(edit chart)
  page(chart)
}

test all_folded {
  ""                          => ""
  "1 4 5 1"                   => "1 4 5 1"
  "1 1 4 5"                   => "1 1 4 5"
  "1 4 1 5 1 6m"              => "1 4 1 5 1 6m"
  "1 1 1 1"                   => "|: 1 :|x4"
  "1 4 1 4 1 4 1 4"           => "|: 1 4 :|x4"
  "1 1 4 5 6m 1 4 5 6m"       => "1 |: 1 4 5 6m :|x2"
  "1 1 1 1 4 4 1 1 1 1 4 4"   => "|: 1 1 1 1 4 4 :|x2"
  "1 4 6m 5 1 4 6m 1 x"       => "|: 1 4 6m [0] 5 [1] 1 :|x2 x"
  "1 4 6m 5 1 4 6m"           => "|: 1 4 6m [0] 5 :|x2"
  "1 4 5 1 4 2m 1 4 5 1 4 6m" => "|: 1 4 [0,2] 5 [1] 2m [3] 6m :|x4"
  "1 4 1 4 x 5 6m 5 6m"       => "|: 1 4 :|x2 x |: 5 6m :|x2"
  "1 1 4 1 1 4 1 4 1 4 1"     => "|: 1 1 [0] 4 :|x2 |: 4 1 :|x3"
  "by2:1 5 by2:1 5"           => "|: by2:1 5 :|x2"
  "by2:1 5 1 5"               => "by2:1 5 1 5"
  "to2:1 5 1 5"               => "to2:1 5 1 5"
  "1 5/7*3 1 5/7*3"           => "|: 1 5/7*3 :|x2"
  "1 5/7*3 1 5/7"             => "1 5/7*3 1 5/7"
  "1 5/7 1 5/b7"              => "1 5/7 1 5/b7"
}

test "a verse is suggested even if the repeat after it begins like its first ending" {
  chorus = each("2m 5", "4 5")
  var chart = chart_of(["1 6m 2m 5 4 1 1 6m 2m 5 {chorus}"])
  chart.add_repeat(at(0, 10), 2, 4)
  fold_all(edit chart)
  expect page(chart) == "|: 1 6m 2m 5 [0] 4 1 :|x2 |: {chorus} :|x4"
}

test "of folds that save as much, the earlier wins, then the longer, then the shorter pass" {
  expect all_folded("1 1 1 4 1 4") == "|: 1 :|x3 4 1 4"
  expect all_folded("1 4 5 1 4 6m") == "|: 1 4 [0] 5 [1] 6m :|x2"
  expect all_folded("1 1 4 1 1 1") == "|: 1 1 [0] 4 [1] 1 :|x2"
}

test "the signs of the repeats that a fold would replace don't count as saved" {
  var chart = chart_of(["1 1"])
  for bar in 0..2 { chart.add_repeat(at(0, bar), 1, 4) }
  expect page(chart) == "|: 1 :|x4 |: 1 :|x4" and chart.foldable().is_empty()

  chart.fold(passage(0, 2, 1, List.filled(8, 0)))
  expect page(chart) == "|: 1 :|x8"
}

test "suggestions stay inside their sections, and say what they save" {
  expect chart_of(["1 4 5", "1 4 5"]).foldable().is_empty()
  expect chart_of(["1", "x 1 4 5 1 4 5"]).foldable()
    == [Suggestion { passage: Passage { ..passage(0, 6, 3, [0, 0]), first: at(1, 1) }, saved: 3 }]
}

test "a fold is suggested in a third section" {
  expect chart_of(["1", "4", "1 4 5 1 4 5"]).foldable()
    == [Suggestion { passage: Passage { ..passage(0, 6, 3, [0, 0]), first: at(2, 0) }, saved: 3 }]
}

// A phrase of so many bars, played twice. It's too short to fold if it has fewer than two.
type Phrase = Int where 0 <= it <= 12
type Phrases = List<Phrase> where it.size <= 4
type Song = List<Phrases> where it.size <= max_played_bars / (4 * 2 * 12)

// Writes each phrase twice, with chords of its own, and expects a suggestion for each that's long
// enough.
fn check_suggestions(sections: [List<Int>]) {
  var chart = Chart.new(), expected = List<Suggestion>()
  for phrases in sections {
    var end = at(chart.add_section("Part"), 0)
    for number, size in phrases {
      phrase = List.filled_by(size, i => notation.one_bar("1m{number}.{i}"))
      chart.add_bars(end, phrase + phrase)
      whole = Passage { first: end, count: 2 * size, shape: Shape { body: size, endings: [0, 0] } }
      if size >= 2 { expected.push(Suggestion { passage: whole, saved: size }) }
      end.bar += 2 * size
    }
  }

  expect chart.foldable() == expected
}

test "every phrase that's played twice is suggested, in any section" (sections: Song) {
  check_suggestions(sections.map(phrases => phrases.map(size => Int(size))))
}

test "nothing is missed among many sections or many phrases, or for being long" {
  check_suggestions(List.filled(2_500, [2]))
  check_suggestions([List.filled(500, 2)])
  check_suggestions([[1_000]])
}

test "a split repeat folds back once its pass is put right" {
  var chart = with_endings()
  expect chart.foldable().is_empty()

  chart = chart_of(["1 4"])
  chart.add_repeat(at(0, 0), 2, 5)
  position = each(0..10)
  original = chart.played()[position]
  chart.change_pass(position, notation.one_bar("b7").slots)
  chart.change_pass(position, original.slots)
  fold_all(edit chart)
  expect page(chart) == "|: 1 4 :|x5"
}

test "endings of mixed lengths can be folded, but aren't suggested" {
  var chart = chart_of(["1 4 5  1 4 2m 5  1 4 6m"])
  expect chart.foldable().all(suggestion => suggestion.passage.shape.endings.size == 2)
  chart.fold(passage(0, 10, 2, [1, 2, 1]))
  expect page(chart) == "|: 1 4 [0] 5 [1] 2m 5 [2] 6m :|x3"
}

// ---- The search in one section ----

test "prefix_matches agrees with a plain count" (bits: List<Bool>) {
  ids: List<Size> = bits.map(bit => if bit { 1 } else { 0 })
  for start, size in prefix_matches(ids) {
    expect ids[start..start + size] == ids[..size]
    expect start + size == ids.size or ids[start + size] != ids[size]
  }
}

test "a phrase that's played twice running is never missed" (
  before: List<Bool>,
  phrase: List<Bool>,
  after: List<Bool>,
) {
  twice = phrase + [true, false] + phrase + [true, false]
  text = (before + twice + after).map(bit => if bit { "1" } else { "4" }).join(" ")
  found = find_folds(block.plain_blocks(bars(text)))
  expect found.sum(offer => offer.saved) >= twice.size / 2
}

type Ending = Int where 2 <= it <= 5

test "a fold saves what it says, however its passes share their endings" (endings: List<Ending>) {
  played = bars(endings.map(ending => "1 6m 1 {ending}").join(" "))
  for offer in find_folds(block.plain_blocks(played)) {
    repeat = fold.folded(played[offer.first..offer.first + offer.count], offer.shape)
      else panic("the fold was refused")
    expect block.written(repeat.blocks).size == offer.count - offer.saved
  }
}

test "two bars are only taken to be the same if they are in every respect" {
  (one, other) = (each(Lookalike.all), each(Lookalike.all))
  found = find_folds(block.plain_blocks(bars("{one.text} {other.text} {one.text}")))
  expect found.size == if one == other { 1 } else { 0 }
}

// ---- A model that tries every shape ----

// Whether NOTES.md lets a repeat of this shape be suggested.
fn may_be_suggested(shape: Shape) -> Bool {
  ending = shape.endings[0]
  last = shape.endings[shape.endings.size - 1]
  shape.endings[..shape.endings.size - 1].all(size => size == ending)
    and (last == ending or last == 0)
    and (ending == 0 or (shape.body >= 2 and ending <= shape.body))
}

// Returns the most that folding all of `played` could save, by offering `fold` each shape. A fold
// that adds a key change is never suggested.
fn most_saved(played: [Bar]) -> Int {
  var most = 0
  for period in 1..played.size {
    for body in 1..=period {
      var endings = List.filled(played.size / period, period - body)
      if played.size % period != 0 { endings.push(0) }

      shape = Shape { body, endings }
      if may_be_suggested(shape)
          and fold.folded(played, shape) is some(repeat)
          and not repeat.adds_key_change {
        most = max(most, played.size - block.written(repeat.blocks).size)
      }
    }
  }

  most
}

// Returns the most bars that any folds could save between them, less one for each repeat's signs.
fn best_gain(blocks: [Block]) -> Int {
  var best: List<Int> = [0]
  for end in 1..=blocks.size {
    var gain = best[end - 1]
    for start in 0..end {
      (written, played) = (block.written(blocks[start..end]), block.played(blocks[start..end]))
      saved = most_saved(played) - (played.size - written.size)
      gain = max(gain, best[start] + saved - 1)
    }

    best.push(gain)
  }

  best[blocks.size]
}

// Each Bool picks one of two bars.
type Picks = List<Bool> where it.size <= 3
type Piece = plain(Picks) | twice(Picks) | repeat(Picks, Picks)
type Pieces = List<Piece> where it.size <= 4

fn blocks_of(pieces: [Piece], one: Bar, other: Bar) -> List<Block> {
  pieces.flat_map(piece => match piece {
    :plain(picks) => block.plain_blocks(picked(picks, one, other))
    :twice(picks) => block.plain_blocks(picked(picks + picks, one, other))
    :repeat(body, ending) => {
      block.notate(picked(body, one, other), [picked(ending, one, other)], [0, none])
    }
  })
}

fn picked(picks: [Bool], one: Bar, other: Bar) -> List<Bar> {
  picks.map(pick => if pick { one } else { other })
}

// Returns a chart whose one section has some blocks from `blocks_of`.
fn chart_with(blocks: [Block]) -> Chart {
  var chart = Chart.new()
  start = Place { section: chart.add_section(""), bar: 0 }
  for _, block in reverse blocks {
    match block {
      :plain(bar) => chart.add_bars(start, [bar])
      :repeat(repeat) => {
        chart.add_bars(start, repeat.body)
        chart.add_repeat(start, repeat.body.size, 2)
        for ending in repeat.endings { chart.set_ending(start, [0], ending) }
      }
    }
  }

  chart
}

test "every suggestion can be folded, and no others would save more" (
  pieces: Pieces,
  one: Lookalike,
  other: Lookalike,
) {
  blocks = blocks_of(pieces, one_bar(one.text), one_bar(other.text))
  found = find_folds(blocks)
  expect found.sum(offer => offer.saved - 1) == best_gain(blocks)

  var chart = chart_with(blocks)
  var end = block.written(blocks).size
  for _, offer in reverse found {
    expect may_be_suggested(offer.shape) and offer.first + offer.count <= end
    end = offer.first

    written = chart.layout()[0].bars.size
    first = Place { section: 0, bar: offer.first }
    chart.fold(Passage { first, count: offer.count, shape: offer.shape })
    expect chart.layout()[0].bars.size == written - offer.saved
    expect chart.played() == block.played(blocks)
  }
}
