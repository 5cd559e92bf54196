import unicode

// Returns an alias whose tail says that it replaces this one, as another student's might by chance.
pub fn some_replacement_for(alias: Alias) -> Alias { tail_for(alias) }

// These were worked out with Python's hashlib. If one changes, students lose their earlier works.
test "aliases are those that saved histories have" {
  expect of("Ann", 7) == 14075683904660003280
  expect of("Zoë Wojcik", 2) == 17899325200517531563
  expect of("Jürgen Weiß", 0) == 5948328333170624670
  expect of("김민준", 18446744073709551615) == 4150230650366946352
  expect of("Işık Yılmaz", 2) == 12770758173448949794
  expect of("ALİ DEMİR", 2) == 687301097127825491
  expect former("Işık Yılmaz", 2) == 15604946520082495044
  expect former("ALİ DEMİR", 2) == 661105339351679813
}

test "every spelling that a roster calls a repeat has the same alias" (seed: u64) {
  expect of("José", seed) == of(each("josé", "JOSE\u{301}"), seed)
  expect of("José", seed) != of("Jose", seed)
}

test "another student, or another seed, has another alias" (a: Text, b: Text, seed: u64) {
  expect (stem(of(a, seed)) == stem(of(b, seed))) == (roster.key(a) == roster.key(b))
  expect (of(a, seed) == of(b, seed)) == (roster.caseless(a) == roster.caseless(b))
  expect of(a, seed) != of(a, seed +% 1)
}

test "a name's digits don't run into the seed's" { expect of("23", 1) != of("3", 12) }

test "an alias changes just for a name with an ı or İ, and then replaces only that name's" (
  rest: Text,
  seed: u64,
) {
  name = "Iris {unicode.nfd(rest).replace("ı", "").replace("\u{307}", "")}"
  expect of(name, seed) == former(name, seed)

  turkish = "{each("ı", "İ")}{name}"
  expect replaces(of(turkish, seed), former(turkish, seed))
  expect not replaces(of(turkish, seed), former(name, seed))
}
