// These were worked out with Python's hashlib. If one changes, students lose their earlier works.
test "aliases are those that saved histories have" {
  expect Int(of("Ann", 7)) == 7037841952330001640
  expect Int(of("Zoë Wojcik", 2)) == 8949662600258765781
  expect Int(of("Jürgen Weiß", 0)) == 2974164166585312335
  expect Int(of("김민준", 18446744073709551615)) == 2075115325183473176
}

test "every spelling that a roster calls a repeat has the same alias" (seed: u64) {
  expect of("José", seed) == of(each("josé", "JOSE\u{301}"), seed)
  expect of("José", seed) != of("Jose", seed)
}

test "another student, or another seed, has another alias" (a: Text, b: Text, seed: u64) {
  expect (of(a, seed) == of(b, seed)) == (roster.key(a) == roster.key(b))
  expect of(a, seed) != of(a, seed +% 1)
}

test "a name's digits don't run into the seed's" { expect of("23", 1) != of("3", 12) }
