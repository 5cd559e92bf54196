fn history_of(draws: [PastDraw]) -> History {
  var made = History.new()
  for draw in draws { made.add(draw) }
  made
}

fn read_back(contents: [u8]) -> Set<PastDraw> {
  var made = History.new()
  follow(edit made, contents)
  made.draws
}

test "a history hands on its own draw and all that it followed" (
  draw: PastDraw,
  followed: List<PastDraw>,
) {
  expect read_back(encode(draw, history_of(followed))) == Set.of(followed + [draw])
}

test "a history is the same however its draws were named, even if they share a seed" (
  draw: PastDraw,
  others: List<PastDraw>,
) {
  followed = others + others.map(other => PastDraw { ..other, seed: draw.seed })
  expect encode(draw, history_of(followed.reversed() + followed))
    == encode(draw, history_of(followed))
}

test "a history that's cut at any byte is cut short" {
  dealt = Dealt {
    student: "김민준",
    museum: :chicago,
    id: 7,
    artist: "Dürer",
    title: "\"Hare\"",
    image_hash: "aa",
  }

  draw = PastDraw { seed: 10, works: [dealt] }
  whole = encode(draw, history_of([draw]))
  for size in 0..whole.size {
    expect read_back(whole.bytes[..size]) fails Problem.cut_short
  }
}

test "other JSON isn't a history" {
  contents = each(
    "null",
    "[]",
    `{"followed":[]}`,
    `{"draw":{"seed":1,"works":[]}}`,
    `{"draw":{"seed":1},"followed":[]}`,
    `{"draw":{"seed":1,"works":[{}]},"followed":[]}`,
    `{"draw":{"seed":1,"works":[]},"followed":null}`,
    `{"draw":{"seed":1,"works":[]},"followed":[],"more":[]}`,
    `{"draw":{"seed":1,"works":[]},"followed":[]}{`,
  )
  expect read_back(contents) fails Problem.not_history
}
