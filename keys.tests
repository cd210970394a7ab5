import ./notation { bars }

fn have_same_keys(one: Str, other: Str) -> Bool {
  agree(bars(one).map(bar => bar.key_change), bars(other).map(bar => bar.key_change))
}

test have_same_keys {
  "", ""                                         => true
  "1 1", ""                                      => false
  "1 1", "1 to1:1"                               => true
  "to2:1 1", "to2:1 to2:1"                       => true
  "by2:1 1", "by2:1 to2:1"                       => true
  "by2:1 1", "by2:1 by2:1"                       => false
  "to3:1 1", "to3:1 to2:1"                       => false
  "to3:1 1 to1:1", "to3:1 to2:1 to1:1"           => false
  "to1:1 by2:1 byb7:1 1", "1 by2:1 byb7:1 to1:1" => true
}

test "two names for one pitch are different keys, even if few songs would meet them" {
  // In G both end in A, but in E one ends in Gb, and the other in F#.
  expect not have_same_keys("to2:1 by2:1 byb7:1 1", "to2:1 by2:1 byb7:1 to2:1")
}
