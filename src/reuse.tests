test "a credit is a notice in any case or spacing, but not in other words" {
  expect mentions_copyright(each("Gift,©1931", "COPYRİGHT", "All\u{a0}Rights \n Reserved"))
  expect not mentions_copyright(each("", "(c) 1931", "Some rights reserved", "A copy, right half"))
}
