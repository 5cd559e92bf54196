// These were worked out with Python's hashlib. If one changes, students lose their earlier works.
test "aliases are those that saved histories have" {
  expect of("Ann", 7) == 14075683904660003280
  expect of("Zoë Wojcik", 2) == 17899325200517531563
  expect of("Jürgen Weiß", 0) == 5948328333170624670
  expect of("김민준", 18446744073709551615) == 4150230650366946352
}

test "every spelling that a roster calls a repeat has the same alias" (seed: u64) {
  expect of("José", seed) == of(each("josé", "JOSE\u{301}"), seed)
  expect of("José", seed) != of("Jose", seed)
}

test "another student, or another seed, has another alias" (a: Text, b: Text, seed: u64) {
  expect (of(a, seed) == of(b, seed)) == (roster.key(a) == roster.key(b))
  expect of(a, seed) != of(a, seed +% 1)
}

test "a name's digits don't run into the seed's" { expect of("23", 1) != of("3", 12) }
