import error

const record = """
  \{"id": 108565, "share_license_status": "CC0", "copyright": null, "title": "Melencolia I",
   "creators": [\{"description": "Albrecht Dürer (German, 1471–1528)", "qualifier": "after"}],
   "creation_date": "1514", "creation_date_earliest": 1514, "technique": "engraving",
   "creditline": "Gift of a friend", "url": "https://clevelandart.org/art/1926.211",
   "images": \{"web": \{"url": "https://cdn.example/1926.211_web.jpg"}}}
  """

fn work_in(text: Str) -> Work {
  mirror = service.client("https://mirror.example/cma")
  Service { api: copy mirror, images: mirror }.read_work(json.parse(text).root())
}

test "a record gives a caption, a credit and an image" {
  expect work_in(record) == Work {
    museum: :cleveland,
    id: 108565,
    terms: :public_domain,
    title: "Melencolia I",
    artist: "Albrecht Dürer",
    attribution: "after Albrecht Dürer",
    year_begun: 1514,
    date: "1514",
    technique: "engraving",
    credit: "Gift of a friend",
    page_address: "https://clevelandart.org/art/1926.211",
    image_address: "https://cdn.example/1926.211_web.jpg",
  }
}

test "an artist's name is whole, and has nothing that's in parentheses" {
  description = each("Jean Arp", "Jean (Hans) Arp (French)", "Jean Arp (French (?), 1886), artist")
  work = work_in(record.replace("Albrecht Dürer (German, 1471–1528)", description))
  expect work.artist == "Jean Arp" and work.attribution == "after Jean Arp"
}

fn attribution_of(creators: [Text]) -> Text {
  work_in(json.object().int("id", 1).raw_list("creators", creators).finish()).attribution
}

test "a print is credited to its engraver as well as its designer" {
  creators: List<Text> = [
    `{"description": "Raphael (Italian)", "qualifier": "after"}`,
    `{"description": "Marcantonio Raimondi (Italian)"}`,
  ]
  expect attribution_of(creators) == "after Raphael; Marcantonio Raimondi"
}

type Creator = plain | qualified | nameless

test "a caption has every named creator, in the museum's order" (creators: List<Creator>) {
  var sent = List<Text>(), expected = List<Text>()
  for at, creator in creators {
    qualifier: Text? = if creator == :qualified { "after" } else { none }
    description: Text? = if creator == :nameless { none } else { "Ada {at} (Dutch)" }
    sent.push(
      json.object().opt_text("qualifier", qualifier).opt_text("description", description).finish()
    )
    match creator {
      :plain => expected.push("Ada {at}")
      :qualified => expected.push("after Ada {at}")
      :nameless => {}
    }
  }

  expect attribution_of(sent) == expected.join("; ")
}

test "only CC0 with no copyright notice is clear" {
  status = each(`"Copyrighted"`, `"Other"`, `"CC0?"`, `""`, "null", "true")
  expect work_in(record.replace(`"CC0"`, status)).terms == :unclear
  expect work_in(record.replace("null", each(`"© The Estate"`, `"©"`, "[]"))).terms == :unclear
  expect work_in(record.replace("null", each(`""`, `" "`))).terms == :public_domain
  expect work_in(`{"id": 1}`) == Work { museum: :cleveland, id: 1, terms: :unclear }
}

const prints = Category { period: categories.Period { first: 1400, last: 1599 }, medium: :print }

fn results(total: Int, size: Size) -> web.SendResult {
  items = List.filled(size, record).join(",")
  web.reply(200, "\{\"info\": \{\"total\": {total}}, \"data\": [{items}]}")
}

test "one call counts a category, and one more fetches the page of a position" {
  var http = web.FakeHttp { replies: [results(30_005, 1), results(30_005, 5)] }
  museum = configured()
  with Http = edit http {
    page = museum.page_holding(museum.search(prints), 30_003)
    expect page.start == 30_000 and page.works.size == 5
  }

  expect http.sent[1].url.starts_with(
    "https://openaccess-api.clevelandart.org/api/artworks/?cc0=1&has_image=1&type=Print"
      + "&created_after=1399&created_before=1600&skip=30000&limit=20&"
  )
}

test "an image on the museum's own host is fetched" {
  address = "https://openaccess-cdn.clevelandart.org/1926.211/1926.211_web.jpg"
  expect configured().images.site.path_to(address) is not none
}

test "an image has the same path on a mirror, however it's spelled" {
  (name, sent) = each(("a/b", "a/b"), ("a b", "a%20b"), ("a%20b", "a%20b"), ("é", "%C3%A9"))
  text = record.replace("cdn.example/1926.211_web", "openaccess-cdn.clevelandart.org/{name}")
  expect work_in(text).image_address == "https://mirror.example/cma/{sent}.jpg"
}

test "a page that doesn't match the count is a failure" {
  with Http = web.FakeHttp { replies: [each(results(51, 20), results(50, 19), results(50, 21))] } {
    expect configured().page_holding(Search { category: prints, total: 50 }, 0) fails error.Error {
      ..,
    }
  }
}
