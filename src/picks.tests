import ./aliases
import ./history { Dealt, PastDraw }

fn melencolia() -> Work {
  Work {
    museum: :cleveland,
    id: 1,
    terms: :public_domain,
    artist: "Albrecht Dürer",
    title: "Melencolia I",
  }
}

fn after_melencolia(work: Work, image_hash: Str) -> Refusal? {
  var picks = Picks.new(History.new())
  expect picks.offer(melencolia(), "aa", 0) is none
  refusal = picks.offer(work, image_hash, 1)
  expect picks.all.size == if refusal is none { 2 } else { 1 }
  refusal
}

test "a work with unclear terms is refused" {
  work = Work { museum: :chicago, id: 2, terms: :unclear }
  expect after_melencolia(work, "bb") == :unclear_terms
}

test "the same record, the same image, or another museum's impression is a duplicate" {
  expect after_melencolia(Work { ..melencolia(), title: "Renamed" }, "bb") == :duplicate
  expect after_melencolia(Work { ..melencolia(), id: 2, title: "Verso" }, "aa") == :duplicate
  impression = Work { ..melencolia(), museum: :chicago, id: 9, artist: "Albrecht Durer" }
  expect after_melencolia(impression, "bb") == :duplicate
}

test "another museum may use the same id, and another artist the same title" {
  expect after_melencolia(Work { ..melencolia(), museum: :chicago, title: "Adam" }, "bb") is none
  expect after_melencolia(Work { ..melencolia(), id: 2, artist: "Jan Wierix" }, "bb") is none
}

test "two portraits by unidentified photographers are two works" {
  var picks = Picks.new(History.new())
  for id in 0..2 {
    work = Work { ..melencolia(), id, artist: "Unidentified Photographer", title: "Portrait" }
    expect picks.offer(work, "{id}", 0) is none
  }
}

test "untitled works aren't duplicates of each other" {
  var picks = Picks.new(History.new())
  for id in 0..3 {
    work = Work { ..melencolia(), id, title: "Untitled" }
    expect picks.offer(work, "{id}", 0) is none
  }
}

fn following_melencolia() -> Picks {
  dealt = Dealt {
    alias: aliases.of("Ann", 1),
    museum: :cleveland,
    id: 1,
    artist: "ALBRECHT DURER (German)",
    title: "Melencolia I",
    image_hash: "aa",
  }

  var earlier = History.new()
  earlier.add(PastDraw { seed: 1, works: [dealt] })
  Picks.new(earlier)
}

test "a dealt record, or artist and title, is known without the image, unless terms are unclear" {
  picks = following_melencolia()
  expect picks.refusal(Work { ..melencolia(), title: "Renamed" }) == :dealt_before
  expect picks.refusal(Work { ..melencolia(), museum: :chicago, id: 9 }) == :dealt_before
  expect picks.refusal(Work { ..melencolia(), terms: :unclear }) == :unclear_terms
  expect picks.refusal(Work { ..melencolia(), museum: :chicago, title: "Adam" }) is none
}

test "dealt before comes just before already picked, first without the image and then with it" {
  var picks = following_melencolia()
  adam = Work { ..melencolia(), id: 2, title: "Adam" }
  expect picks.offer(adam, "aa", 0) == :dealt_before
  expect picks.offer(adam, "bb", 0) is none
  expect picks.offer(Work { ..adam, id: 1 }, "bb", 0) == :dealt_before
  expect picks.offer(Work { ..melencolia(), id: 2 }, "bb", 0) == :dealt_before
  expect picks.offer(Work { ..adam, id: 3 }, "aa", 0) == :duplicate
}
