import ./notation { bars }

test "prefix_matches agrees with a plain count" (bits: List<Bool>) {
  ids: List<Size> = bits.map(bit => if bit { 1 } else { 0 })
  for at, size in prefix_matches(ids) {
    expect ids[at..at + size] == ids[..size]
    expect at + size == ids.size or ids[at + size] != ids[size]
  }
}

test "a phrase that's played twice running is never missed" (
  before: List<Bool>,
  phrase: List<Bool>,
  after: List<Bool>,
) {
  twice = phrase + [true, false] + phrase + [true, false]
  text = (before + twice + after).map(bit => if bit { "1" } else { "4" }).join(" ")
  found = find_folds(block.plain_blocks(bars(text)))
  expect found.sum(passage => passage.saved) >= twice.size / 2
}

type Ending = Int where 2 <= it <= 5

test "a fold saves what it says, however its passes share their endings" (endings: List<Ending>) {
  played = bars(endings.map(ending => "1 6m 1 {ending}").join(" "))
  for passage in find_folds(block.plain_blocks(played)) {
    repeat = fold.folded(played[passage.first..passage.first + passage.count], passage.shape)
      else panic("the fold was refused")
    expect block.written(repeat).size == passage.count - passage.saved
  }
}
