import error

const record = """
  \{"id": 28560, "is_public_domain": true, "copyright_notice": null, "title": "The Bedroom",
   "artist_title": "Vincent van Gogh", "artist_display": "Vincent van Gogh\\nDutch, 1853-1890",
   "date_start": 1889, "date_display": "1889", "medium_display": "Oil on canvas",
   "credit_line": "Gift of a friend", "image_id": "25c3-1d8d", "thumbnail": \{"width": 12614}}
  """

fn work_in(text: Str) -> Work { configured().read_work(json.parse(text).root()) }

test "a record gives a caption, a credit and an image" {
  expect work_in(record) == Work {
    museum: :chicago,
    id: 28560,
    terms: :public_domain,
    title: "The Bedroom",
    artist: "Vincent van Gogh",
    attribution: "Vincent van Gogh, Dutch, 1853-1890",
    year_begun: 1889,
    date: "1889",
    technique: "Oil on canvas",
    credit: "Gift of a friend",
    page_address: "https://www.artic.edu/artworks/28560",
    image_address: "https://www.artic.edu/iiif/2/25c3-1d8d/full/843,/0/default.jpg",
  }
}

test "only the public domain with no copyright notice is clear" {
  expect work_in(record.replace("true", each("false", "null", `"true"`, "1"))).terms == :unclear
  notice = each(`"© The Estate"`, `"©"`, "true", "0", "[]")
  expect work_in(record.replace("null", notice)).terms == :unclear
  expect work_in(record.replace("null", each(`""`, `" "`))).terms == :public_domain
  expect work_in(`{"id": 1}`).terms == :unclear
}

test "a small image is asked for at its own width" {
  expect work_in(record.replace("12614", "500")).image_address.contains("/full/500,/")
  expect work_in(record.replace("12614", each("null", "0"))).image_address.contains("/full/843,/")
}

test "an image's id can't lead elsewhere" {
  expect work_in(record.replace(`"25c3-1d8d"`, each("null", `""`, `".."`))).image_address == ""
}

const prints = Category { period: categories.Period { first: 1400, last: 1599 }, medium: :print }

test "a search goes to the museum's own address, and names its caller" {
  var http = web.FakeHttp { replies: [web.reply(200, `{"pagination": {"total": 0}, "data": []}`)] }
  with Http = edit http { expect configured().search(prints).total == 0 }

  expect http.sent[0].url.starts_with("https://api.artic.edu/api/v1/artworks/search?params=")
  expect http.sent[0].header("aic-user-agent") == "fairdraw"
}

test "every position is found among unevenly spread ids, and no range is counted twice" {
  ids = List.filled_by(each(1, 1000, 1001, 2500), i => if i < 1500 { i } else { i * i })
  var search = Search { category: prints, total: ids.size, highest_id: ids[ids.size - 1] }
  var counted = Set<Ids>()
  for position in 0..ids.size {
    block = search.block_holding(position, range => {
      expect counted.add(range)
      ids.count(id => range.low <= id <= range.high)
    })

    inside = ids.filter(id => block.ids.low <= id <= block.ids.high)
    expect inside.size == block.size and inside[position - block.start] == ids[position]
  }
}

test "counts that can't be true are a failure" {
  var search = Search { category: prints, total: 5000, highest_id: 9000 }
  count = each(0, 5000, 5001)
  expect search.block_holding(7, _ => count) fails error.Error { .. }
}
