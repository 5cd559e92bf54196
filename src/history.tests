fn given(student: Str, id: Int, seed: u64 = 1) -> Dealt {
  alias = aliases.of(student, seed)
  Dealt { alias, museum: :cleveland, id, artist: "Dürer", title: "Hare", image_hash: "aa" }
}

test "a student's works are counted by record, under any spelling that a roster calls a repeat" {
  var earlier = History.new()
  earlier.add(PastDraw { seed: 1, works: [given("José", 1), given("Bo", 2)] })
  changed = Dealt { ..given("JOSE\u{301}", 1), title: "Rabbit", image_hash: "bb" }
  earlier.add(PastDraw { seed: 1, works: [changed, given("josé", 2)] })
  expect ["JOSÉ", "Jose", "bo", "Cy"].map(name => earlier.works_had(name)) == [2, 0, 1, 0]

  // Both forms of the record that changed are still known.
  expect earlier.known.artists_and_titles.size == 2 and earlier.known.image_hashes.size == 2
}

test "a student's works add up from one alias to the next, and each counts once" {
  var earlier = History.new()
  earlier.add(PastDraw { seed: 1, works: [given("Ann", 1), given("Ann", 2)] })
  earlier.add(PastDraw { seed: 2, works: [given("Ann", 2, seed: 2), given("ANN", 3, seed: 2)] })
  expect earlier.works_had("Ann") == 3
}
