import ./notation { bars }

test "prefix_matches agrees with a plain count" (bits: List<Bool>) {
  ids: List<Size> = bits.map(bit => if bit { 1 } else { 0 })
  for at, size in prefix_matches(ids) {
    expect ids[at..at + size] == ids[..size]
    expect at + size == ids.size or ids[at + size] != ids[size]
  }
}

test "a phrase that's played twice running is never missed" (
  before: List<Bool>,
  phrase: List<Bool>,
  after: List<Bool>,
) {
  twice = phrase + [true, false] + phrase + [true, false]
  text = (before + twice + after).map(bit => if bit { "1" } else { "4" }).join(" ")
  found = find_folds(block.plain_blocks(bars(text)))
  expect found.sum(passage => passage.saved) >= twice.size / 2
}
