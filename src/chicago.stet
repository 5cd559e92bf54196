// The Art Institute of Chicago's API. It only serves the first results of a search, so a position
// beyond them is reached by halving the range of ids until a search is small enough to be read.
import json
import rate_limit
import settings
import web
import ./categories { Category, Medium }
import ./reuse
import ./service { Page, page_size, text_of }
import ./works { Work }

// These are the museum's own limits for callers without a key.
const max_results = 1000
const max_rate = rate_limit.WindowLimit { n: 60, per: 1m }
const usual_image_width = 843

pub type Service { api: web.Client, pub readonly images: web.Client }

pub fn configured() -> Service {
  api: Url = settings.url("CHICAGO_URL") else "https://api.artic.edu/api/v1"
  images: Url = settings.url("CHICAGO_IMAGES_URL") else "https://www.artic.edu/iiif/2"
  var clients = Service {
    api: service.client(api, max_rate),
    images: service.client(images, max_rate),
  }

  // The museum asks callers to name themselves in this header.
  clients.api.headers.push(("aic-user-agent", "fairdraw"))
  clients.images.headers.push(("aic-user-agent", "fairdraw"))
  clients
}

table type_id(medium: Medium) -> Int {
  :drawing    => 14
  :painting   => 1
  :print      => 18
  :photograph => 2
  :sculpture  => 3
}

// Both ends are included.
data Ids { low: Size, high: Size }

// Returns an Elasticsearch query for a category's public-domain works that have an image.
fn query(category: Category, ids: Ids?) -> json.Writer {
  var filters: List<Text> = [
    `{"term":{"is_public_domain":true}}`,
    `{"exists":{"field":"image_id"}}`,
    "\{\"term\":\{\"artwork_type_id\":{type_id(category.medium)}}}",
    range_filter("date_start", category.period.first, category.period.last),
  ]
  if ids is some(range) { filters.push(range_filter("id", range.low, range.high)) }
  json.object().object("bool", json.object().raw_list("filter", filters))
}

fn range_filter(field: Str, low: Int, high: Int) -> Text {
  bounds = json.object().int("gte", low).int("lte", high)
  json.object().object("range", json.object().object(field, bounds)).finish()
}

// Returns the number of results, along with the one that has the highest id.
fn Service.ask_count(self, category: Category, ids: Ids?) -> json.Doc {
  @ask(query(category, ids), `[{"id":"desc"}]`, 0, 1, ["id"])
}

const fields: List<Text> = [
  "id", "is_public_domain", "copyright_notice", "title", "artist_title", "artist_display",
  "date_start", "date_display", "medium_display", "credit_line", "image_id", "thumbnail",
]

fn Service.ask(
  self,
  take query: json.Writer,
  sort: Str,
  skip: Size,
  size: Size,
  wanted: [Text],
) -> json.Doc {
  params = json
    .object()
    .object("query", query)
    .raw("sort", sort)
    .int("from", skip)
    .int("size", size)
    .texts("fields", wanted)
    .finish()
  @api.get("/artworks/search?params={params}").json()
}

fn total_in(reply: json.Doc) -> Size { service.count_of(reply.at("pagination").at("total")) }

// Positions are in the order of ids.
pub type Search {
  category: Category,
  pub readonly total: Size,
  highest_id: Size,
  counts: Map<Ids, Size> = Map(),
}

pub fn Service.search(self, category: Category) -> Search {
  reply = @ask_count(category, none)
  total = total_in(reply)
  highest_id = if total == 0 { 0 } else { service.count_of(reply.at("data").item(0).at("id")) }
  Search { category, total, highest_id }
}

// The results that have these ids. There are `size` of them, and the first is at position `start`.
data Block { ids: Ids, start: Size, size: Size }

// Returns a block that holds the position, and is small enough to be read to its end.
fn Search.block_holding<E>(edit self, position: Size, count: fn(Ids) -> Size fails E) -> Block {
  require position < @total
  claim if succeeds {
    result.start <= position < result.start + result.size and result.size <= max_results
  }

  var block = Block { ids: Ids { low: 0, high: @highest_id }, start: 0, size: @total }
  while block.size > max_results {
    invariant web.Client.get never failed

    if block.ids.low >= block.ids.high { fail service.changed() }
    lower = Ids { low: block.ids.low, high: (block.ids.low + block.ids.high) / 2 }
    lower_size = @counts.get(lower) else count(lower)
    if lower_size > block.size { fail service.changed() }
    @counts[lower] = lower_size

    block = if position < block.start + lower_size {
      Block { ids: lower, start: block.start, size: lower_size }
    } else {
      upper = Ids { low: lower.high + 1, high: block.ids.high }
      Block { ids: upper, start: block.start + lower_size, size: block.size - lower_size }
    }
  }

  block
}

pub fn Service.page_holding(self, edit search: Search, position: Size) -> Page {
  require position < search.total
  claim if succeeds { result.start <= position < result.start + result.works.size }

  category = search.category
  block = search.block_holding(position, ids => total_in(@ask_count(category, ids)))
  skip = (position - block.start) / page_size * page_size
  reply = @ask(query(category, block.ids), `[{"id":"asc"}]`, skip, page_size, fields)
  found = reply.at("data").list(record => @read_work(record))
  service.check_page(block.size, skip, total_in(reply), found.size)
  Page { start: block.start + skip, works: found }
}

fn Service.read_work(self, record: json.Node) -> Work {
  claim if succeeds {
    (result.terms == :public_domain)
      == (record.at("is_public_domain").as_bool() == true
        and reuse.is_null_or_blank(record.at("copyright_notice"))
        and not reuse.mentions_copyright(result.credit))
  }

  id = record.at("id").int()
  credit = text_of(record.at("credit_line"))
  is_marked_free = record.at("is_public_domain").as_bool() == true
  Work {
    museum: :chicago,
    id,
    terms: reuse.terms_of(is_marked_free, record.at("copyright_notice"), credit),
    title: text_of(record.at("title")),
    artist: text_of(record.at("artist_title")),
    attribution: text_of(record.at("artist_display")).lines().join(", "),
    year_begun: record.at("date_start").as_int(),
    date: text_of(record.at("date_display")),
    technique: text_of(record.at("medium_display")),
    credit,
    page_address: "https://www.artic.edu/artworks/{id}",
    image_address: @image_address(record) else "",
  }
}

fn Service.image_address(self, record: json.Node) -> Text? {
  image_id = try record.at("image_id").as_text()

  // The image server refuses to enlarge a small image.
  full_width = record.at("thumbnail").at("width").as_int() else usual_image_width
  width = if 0 < full_width < usual_image_width { full_width } else { usual_image_width }
  path: Url = "/{image_id}/full/{width},/0/default.jpg"
  @images.site.address_of(path)
}
