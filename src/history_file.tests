fn history_of(draws: [PastDraw]) -> History {
  var made = History.new()
  for draw in draws { made.add(draw) }
  made
}

fn read_back(contents: [u8]) -> Set<PastDraw> {
  var made = History.new()
  follow(edit made, contents)
  made.draws
}

test "a history hands on its own draw and all that it followed" (
  draw: PastDraw,
  followed: List<PastDraw>,
) {
  expect read_back(encode(draw, history_of(followed))) == Set.of(followed + [draw])
}

test "a history is the same however its draws were named, even if they share a seed" (
  draw: PastDraw,
  others: List<PastDraw>,
) {
  followed = others + others.map(other => PastDraw { ..other, seed: draw.seed })
  expect encode(draw, history_of(followed.reversed() + followed))
    == encode(draw, history_of(followed))
}

test "a history that's cut at any byte is cut short" {
  dealt = Dealt {
    alias: aliases.of("김민준", 10),
    museum: :chicago,
    id: 7,
    artist: "Dürer",
    title: "\"Hare\"",
    image_hash: "aa",
  }

  draw = PastDraw { seed: 10, works: [dealt] }
  whole = encode(draw, history_of([draw]))
  for size in 0..whole.size {
    expect read_back(whole.bytes[..size]) fails Problem.cut_short
  }
}

test "other JSON isn't a history" {
  contents = each(
    "null",
    "[]",
    `{"followed":[]}`,
    `{"draw":{"seed":1,"works":[]}}`,
    `{"draw":{"seed":1},"followed":[]}`,
    `{"draw":{"seed":1,"works":[{}]},"followed":[]}`,
    `{"draw":{"seed":1,"works":[]},"followed":null}`,
    `{"draw":{"seed":1,"works":[]},"followed":[],"more":[]}`,
    `{"draw":{"seed":1,"works":[]},"followed":[]}{`,
  )
  expect read_back(contents) fails Problem.not_history
}

const named_work: Text =
  `{"student":"김민준","museum":"chicago","id":7,"artist":"Dürer","title":"Hare","image_hash":"aa"}`

const named_history: Text = `{"draw":{"seed":10,"works":[`
  + named_work
  + "]},"
  + `"followed":[{"seed":9,"works":[`
  + named_work
  + "]}]}"

fn hare_draw(student: Str, seed: u64) -> PastDraw {
  alias = aliases.of(student, seed)
  dealt = Dealt { alias, museum: :chicago, id: 7, artist: "Dürer", title: "Hare", image_hash: "aa" }
  PastDraw { seed, works: [dealt] }
}

test "a history with names is read with an alias for each, even for a name that looks like one" {
  student = each("김민준", "1234567890123456789")
  expect read_back(named_history.replace("김민준", student))
    == Set.of([hare_draw(student, 10), hare_draw(student, 9)])
}

test "a history with names that's cut at any byte is cut short" {
  for size in 0..named_history.size {
    expect read_back(named_history.bytes[..size]) fails Problem.cut_short
  }
}

test "a name can't be handed on in an alias's place, or beside one" {
  whole = encode(hare_draw("Ann", 1), History.new())
  alias = "{aliases.of("Ann", 1)}"
  edited = each(
    whole.replace(alias, "Ann"),
    whole.replace(`"alias"`, `"student"`),
    whole.replace(`"alias"`, `"student":"Ann","alias"`),
    named_history.replace(`"student"`, `"alias"`),
  )
  expect read_back(edited) fails Problem.not_history
}

test "a history's version may come anywhere, and a later one is refused" {
  moved = `{"draw":` + json.encode(hare_draw("Ann", 1)) + `,"followed":[],"stet_version":2}`
  expect read_back(moved) == Set.of([hare_draw("Ann", 1)])
  expect read_back(moved.replace(":2}", ":3}")) fails Problem.not_history
}
