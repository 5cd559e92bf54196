fn melencolia() -> Work {
  Work {
    museum: :cleveland,
    id: 1,
    terms: :public_domain,
    artist: "Albrecht Dürer",
    title: "Melencolia I",
  }
}

fn after_melencolia(work: Work, image_hash: Str) -> Refusal? {
  var picks = Picks.new()
  expect picks.offer(melencolia(), "aa", 0) is none
  refusal = picks.offer(work, image_hash, 1)
  expect picks.all.size == if refusal is none { 2 } else { 1 }
  refusal
}

test "a work with unclear terms is refused" {
  work = Work { museum: :chicago, id: 2, terms: :unclear }
  expect after_melencolia(work, "bb") == :unclear_terms
}

test "the same record, the same image, or another museum's impression is a duplicate" {
  expect after_melencolia(Work { ..melencolia(), title: "Renamed" }, "bb") == :duplicate
  expect after_melencolia(Work { ..melencolia(), id: 2, title: "Verso" }, "aa") == :duplicate
  impression = Work { ..melencolia(), museum: :chicago, id: 9, artist: "Albrecht Durer" }
  expect after_melencolia(impression, "bb") == :duplicate
}

test "another museum may use the same id, and another artist the same title" {
  expect after_melencolia(Work { ..melencolia(), museum: :chicago, title: "Adam" }, "bb") is none
  expect after_melencolia(Work { ..melencolia(), id: 2, artist: "Jan Wierix" }, "bb") is none
}

test "two portraits by unidentified photographers are two works" {
  var picks = Picks.new()
  for id in 0..2 {
    work = Work { ..melencolia(), id, artist: "Unidentified Photographer", title: "Portrait" }
    expect picks.offer(work, "{id}", 0) is none
  }
}

test "works with no name aren't duplicates of each other" {
  var picks = Picks.new()
  for id in 0..3 {
    work = Work { ..melencolia(), id, title: "Untitled" }
    expect picks.offer(work, "{id}", 0) is none
  }
}
