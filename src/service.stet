// What the two museums' services have in common.
import error
import json
import rate_limit
import web
import ./works { Work }

// A small page wastes little on a huge category, and still saves calls on a short one.
pub const page_size = 20

// A run of search results. The first is at position `start`.
pub data Page { start: Size, works: List<Work> }

pub fn client(url: Url, max_rate: rate_limit.WindowLimit? = none) -> web.Client {
  web.Client {
    site: web.site(url),
    timeout: 30s,
    headers: [("user-agent", "fairdraw")],
    retry: web.Retry {
      max_attempts: 5,
      statuses: [429, 500, 502, 503, 504],
      first_delay: 1s,
      max_delay: 15s,
      time_limit: 5m,
    },
    max_rate,
  }
}

// Positions only mean something while the results stay as they were counted.
pub fn changed() -> error.Error {
  error.other("its results no longer match its counts, so the collection may have just changed")
}

// Fails unless the page at `start` is all there, and from a search that still has `total` results.
pub fn check_page(total: Size, start: Size, reported_total: Int, size: Int) {
  claim succeeds == (reported_total == total and size == min(page_size, total - start))

  if reported_total != total or size != min(page_size, total - start) { fail changed() }
}

pub fn count_of(node: json.Node) -> Size {
  Size.of(node.int()) else fail node.error("isn't a count")
}

// Returns a caption's text, which is empty if the museum has none.
pub fn text_of(node: json.Node) -> Text { (node.as_text() else "").trim() }

pub spec fn is_null_or_blank(node: json.Node) -> Bool {
  not node.has_value() or (node.as_text() is some(text) and text.is_blank())
}

// A copyright notice of any form casts doubt on a work that's marked as free.
pub fn has_notice(node: json.Node) -> Bool {
  node.has_value() and not (node.as_text() is some(text) and text.is_blank())
}

const jpeg_start: List<u8> = [0xff, 0xd8, 0xff]

// Says whether a JPEG gets as far as the end mark after its picture. Other bytes may follow that.
// Segments are skipped by their sizes, since one may hold a thumbnail with an end mark of its own.
fn reaches_its_end(jpeg: [u8]) -> Bool {
  var at = 2, has_picture = false
  while jpeg.be16(at) is some(mark) {
    if mark == 0xffda { has_picture = true }
    match mark {
      0xffd9 => return has_picture
      0xffc0..=0xffcf | 0xffda..=0xfffe => at += 2 + Int(jpeg.be16(at + 2) else return false)
      else => at += 1  // This is padding, or part of the picture.
    }
  }

  false
}

// Returns none only if the museum has no usable image. Any other trouble might pass, so it's a
// failure: to skip the work would give the same seed different sets on another day.
pub fn fetch_jpeg(images: web.Client, address: Str) -> List<u8>? {
  claim if succeeds {
    every web.Client.request(_, _, _) failed e {
      e.source is :peer and (e.code == "404" or e.code == "410")
    }
  }

  // A reply that may be the start of a JPEG is never taken for a broken image.
  claim if succeeds and result is none {
    every web.Client.request(_, _, _) returned response {
      not response.truncated
        and not response.body.starts_with([0xff, 0xd8, 0xff])
        and not [0xff, 0xd8, 0xff].starts_with(response.body)
    }
  }

  // No student gets part of an image, however it was sent.
  claim if succeeds and result is some(image) {
    image.starts_with([0xff, 0xd8, 0xff]) and reaches_its_end(image)
  }

  // An image is what the host sent.
  claim if succeeds and result is some(image) {
    any web.Client.request(_, _, _) returned response { image == response.body }
  }

  // An image that's on the host is never given up without asking for it.
  claim if web.escape_reference(address) is some(escaped)
      and images.site.path_to(escaped) is not none {
    web.Client.request called
  }

  path = try images.site.path_to(try web.escape_reference(address))
  response = images.request(path, web.Request { max_redirects: 3 }) catch e {
    if e.source is :peer and (e.code == "404" or e.code == "410") { return none }
    fail e
  }

  body = response.full_body()

  // The cut may come before a JPEG's first mark is whole, or before its first byte. The reply's
  // length is no help, since a proxy may give the length of the part that it got.
  may_be_jpeg = jpeg_start.starts_with(body.first_items(jpeg_start.size))
  if may_be_jpeg and not reaches_its_end(body) { fail error.other("it was cut short") }

  if body.starts_with(jpeg_start) { return copy body }

  // A page in place of an image is likely to be a notice of an outage.
  if not (response.header("content-type") else "").lower_ascii().starts_with("image/") {
    fail error.other("it sent something other than an image")
  }

  none
}
