// Stand-ins for the two museums, which answer searches as the real ones are documented to, and send
// only the fields that are asked for.
import json
import server/scenarios { FakeResponse, PeerRequest, Peers, peer_address }

pub data Item {
  id: Int,
  title: Text,
  artist: Text = "Ada Quill",
  kind: Text = "Print",
  year: Int = 1500,
  is_free: Bool = true,
  notice: Text? = none,  // a copyright notice
  credit: Text? = none,  // in place of the usual credit line
  image: Text?,          // what the image shows. Its address also has this, and "gone" gets a 404
}

pub fn Item.credit_line(self) -> Text { @credit else "Gift {@id}" }

// Returns prints titled "{prefix} 0", "{prefix} 1" and so on.
pub fn prints(prefix: Str, count: Size, first_id: Int = 1) -> List<Item> {
  List.filled_by(count, i => Item { id: first_id + i, title: "{prefix} {i}", image: "{prefix}{i}" })
}

pub fn jpeg_of(image: Str) -> List<u8> {
  concat([[0xff, 0xd8, 0xff, 0xda, 0, 2], image, [0xff, 0xd9]])
}

pub shared data FakeMuseums {
  cleveland: List<Item> = [],
  chicago: List<Item> = [],  // in the order of their ids
  // Cleveland's records give whole addresses, and it knows nothing of a mirror.
  image_host: Text = "https://openaccess-cdn.clevelandart.org",
  // Unless this is set, they ignore the filters on reuse terms and images, so that the draw has to
  // check those itself.
  obeys_filters: Bool = false,
  includes_bounds: Bool = true,  // Cleveland doesn't say whether its date filter does
  grows: Text = "",              // the museum, if any, that gets one more work after each search
  // Replies that are sent in place of images, by the number of calls for images that came before.
  mishaps: Map<Int, FakeResponse> = Map(),
  records_sent: Int = 0,
  pages_sent: List<List<Item>> = [],  // leaves out the one record that comes with a count
  images_asked: List<Text> = [],
  images_sent: List<Text> = [],
}

pub const peers: List<Text> = ["cleveland", "cleveland-images", "chicago", "chicago-images"]

pub fn addresses() -> List<Text> {
  [
    "CLEVELAND_URL={peer_address("cleveland")}",
    "CLEVELAND_IMAGES_URL={peer_address("cleveland-images")}",
    "CHICAGO_URL={peer_address("chicago")}",
    "CHICAGO_IMAGES_URL={peer_address("chicago-images")}",
  ]
}

pub FakeMuseums is Peers {
  fn respond(edit self, request: PeerRequest) -> FakeResponse {
    match request.route {
      ["GET", "artworks"] => @search_cleveland(request.query) catch _ {
        FakeResponse { status: 400 }
      }
      ["GET", "artworks", "search"] => @search_chicago(request.query) catch _ {
        FakeResponse { status: 400 }
      }
      ["GET", image] if request.peer == "cleveland-images" => @send_image(image)
      ["GET", image, "full", size, "0", "default.jpg"] if request.peer == "chicago-images" => {
        if size == "{chicago_width}," { @send_image(image) } else { FakeResponse { status: 403 } }
      }
      else => FakeResponse { status: 404 }
    }
  }
}

// Chicago's images are all this small, and it won't enlarge one.
const chicago_width = 600

// An image called "moved" is redirected to "hare", at Cleveland's form of address.
fn FakeMuseums.send_image(edit self, image: Str) -> FakeResponse {
  @images_asked.push(image)
  if @mishaps.get(@images_asked.size - 1) is some(reply) { return reply }
  if image == "gone" { return FakeResponse { status: 404 } }
  if image == "barred" { return FakeResponse { status: 403 } }
  if image == "moved" {
    return FakeResponse { status: 301, headers: [("location", "/hare")] }
  }

  @images_sent.push(image)
  FakeResponse { binary_body: jpeg_of(image) }
}

fn number(query: Map<Text, Text>, name: Str) -> Int {
  query.get(name)?.to_int() else panic("a number is missing from the query")
}

// Returns a work that comes before all of these, and so moves each to another position.
fn newcomer(items: [Item]) -> Item { Item { id: items[0].id - 1, title: "New", image: "new" } }

fn only(fields: [Text], take record: json.Writer) -> Text fails json.Error {
  whole = json.parse(record.finish())
  var kept = json.object()
  for field in whole.root().entries() {
    if fields.has(field.name) { kept = kept.raw(field.name, field.value.json()) }
  }

  kept.finish()
}

fn cleveland_record(item: Item, image_host: Str) -> json.Writer {
  creator = json.object().text("description", "{item.artist} (Dutch)").text("qualifier", "after")
  address = item.image.map(image => "{image_host}/{image}")
  json.object()
    .int("id", item.id)
    .text("share_license_status", if item.is_free { "CC0" } else { "Other" })
    .opt_text("copyright", item.notice)
    .text("title", item.title)
    .raw_list("creators", [creator.finish()])
    .int("creation_date_earliest", item.year)
    .text("creation_date", "c. {item.year}")
    .text("technique", "{item.kind} on paper")
    .text("creditline", item.credit_line())
    .text("url", "https://clevelandart.org/art/{item.id}")
    .object("images", json.object().object("web", json.object().opt_text("url", address)))
}

fn FakeMuseums.search_cleveland(edit self, query: Map<Text, Text>) -> FakeResponse
    fails json.Error {
  (after, before) = (number(query, "created_after"), number(query, "created_before"))
  var found = @cleveland.filter(item => query.get("type") == item.kind)
  found.retain(item => after <= item.year <= before)
  if not @includes_bounds { found.retain(item => after < item.year < before) }
  if @obeys_filters and query.get("cc0") == "1" { found.retain(item => item.is_free) }
  if @obeys_filters and query.get("has_image") == "1" {
    found.retain(item => item.image is not none)
  }

  page = found[min(number(query, "skip"), found.size)..].first_items(number(query, "limit"))
  @records_sent += page.size
  if number(query, "limit") > 1 { @pages_sent.push(copy page) }
  if @grows == "cleveland" { @cleveland.insert(0, newcomer(@cleveland)) }
  fields = (query.get("fields") else "").split(',').map(field => copy field)
  records = page.map(item => only(fields, cleveland_record(item, @image_host)))
  info = json.object().int("total", found.size)
  FakeResponse { body: json.object().object("info", info).raw_list("data", records).finish() }
}

table chicago_kind(type_id: Int) -> Str {
  1    => "Painting"
  2    => "Photograph"
  3    => "Sculpture"
  5    => "Textile"
  14   => "Drawing"
  18   => "Print"
  else => "Other"
}

fn chicago_record(item: Item) -> json.Writer {
  json.object()
    .int("id", item.id)
    .bool("is_public_domain", item.is_free)
    .opt_text("copyright_notice", item.notice)
    .text("title", item.title)
    .text("artist_title", item.artist)
    .text("artist_display", "{item.artist}\nDutch")
    .int("date_start", item.year)
    .text("date_display", "c. {item.year}")
    .text("medium_display", "{item.kind} on paper")
    .text("credit_line", item.credit_line())
    .opt_text("image_id", item.image)
    .object("thumbnail", json.object().int("width", chicago_width))
}

fn FakeMuseums.search_chicago(edit self, query: Map<Text, Text>) -> FakeResponse fails json.Error {
  params = json.parse(query.get("params") else "")
  (skip, size) = (params.at("from").int(), params.at("size").int())
  if skip + size > 1000 { return FakeResponse { status: 403 } }

  var found = copy @chicago
  for filter in params.at("query").at("bool").at("filter").items() {
    if filter.at("term").at("artwork_type_id").as_int() is some(type_id) {
      found.retain(item => item.kind == chicago_kind(type_id))
    }

    if @obeys_filters and filter.at("term").at("is_public_domain").as_bool() is some(is_free) {
      found.retain(item => item.is_free == is_free)
    }

    if @obeys_filters and filter.at("exists").at("field").as_text() is some(field) {
      found.retain(item => field == "image_id" and item.image is not none)
    }

    if not filter.at("range").has_value() { continue }
    for range in filter.at("range").entries() {
      (low, high) = (range.value.at("gte").int(), range.value.at("lte").int())
      match range.name {
        "id" => found.retain(item => low <= item.id <= high)
        "date_start" => found.retain(item => low <= item.year <= high)
        else => found.clear()
      }
    }
  }

  if params.at("sort").item(0).at("id").text() == "desc" { found.reverse() }
  page = found[min(skip, found.size)..].first_items(size)
  @records_sent += page.size
  if size > 1 { @pages_sent.push(copy page) }
  if @grows == "chicago" { @chicago.insert(0, newcomer(@chicago)) }
  fields = params.at("fields").list(field => field.text())
  records = page.map(item => only(fields, chicago_record(item)))
  info = json.object().int("total", found.size)
  FakeResponse { body: json.object().object("pagination", info).raw_list("data", records).finish() }
}
