// What the two museums' services have in common.
import error
import json
import rate_limit
import url
import web
import ./works { Work }

// A small page wastes little on a huge category, and still saves calls on a short one.
pub const page_size = 20

// A run of search results. The first is at position `start`.
pub data Page { start: Size, works: List<Work> }

const temporary_statuses: List<u16> = [429, 500, 502, 503, 504]

pub fn client(address: Url, max_rate: rate_limit.WindowLimit? = none) -> web.Client {
  web.Client {
    site: web.site(address),
    timeout: 30s,
    headers: [("user-agent", "fairdraw")],
    retry: web.Retry {
      max_attempts: 5,
      statuses: temporary_statuses,
      first_delay: 1s,
      max_delay: 15s,
      time_limit: 5m,
      budget: false,  // With a budget, earlier failures would use up this call's tries.
    },
    max_rate,
  }
}

// Positions only mean something while the results stay as they were counted.
pub fn changed() -> error.Error {
  error.other("its results no longer match its counts, so the collection may have just changed")
}

// Fails unless the page at `start` is all there, and from a search that still has `total` results.
pub fn check_page(total: Size, start: Size, reported_total: Int, size: Int) {
  claim succeeds == (reported_total == total and size == min(page_size, total - start))

  if reported_total != total or size != min(page_size, total - start) { fail changed() }
}

pub fn count_of(node: json.Node) -> Size {
  Size.of(node.int()) else fail node.error("isn't a count")
}

// Returns a caption's text, which is empty if the museum has none.
pub fn text_of(node: json.Node) -> Text { (node.as_text() else "").trim() }

pub spec fn is_null_or_blank(node: json.Node) -> Bool {
  not node.has_value() or (node.as_text() is some(text) and text.is_blank())
}

// A copyright notice of any form casts doubt on a work that's marked as free.
pub fn has_notice(node: json.Node) -> Bool {
  node.has_value() and not (node.as_text() is some(text) and text.is_blank())
}

const jpeg_start: List<u8> = [0xff, 0xd8, 0xff]

// Says whether a JPEG gets as far as the end mark after its picture. Other bytes may follow that.
// Segments are skipped by their sizes, since one may hold a thumbnail with an end mark of its own.
fn reaches_its_end(jpeg: [u8]) -> Bool {
  var at = 2, has_picture = false
  while jpeg.be16(at) is some(mark) {
    if mark == 0xffda { has_picture = true }
    match mark {
      0xffd9 => return has_picture
      0xffc0..=0xffcf | 0xffda..=0xfffe => at += 2 + Int(jpeg.be16(at + 2) else return false)
      else => at += 1  // This is padding, or part of the picture.
    }
  }

  false
}

// These begin a PNG, a GIF and a TIFF. A TIFF has either byte order, and 32-bit or 64-bit offsets.
const other_starts: List<List<u8>> = [
  concat([[0x89], "PNG\r\n\u{1a}\n"]),
  "GIF87a",
  "GIF89a",
  "II*\0",
  "MM\0*",
  "II+\0",
  "MM\0+",
]

// Only the bytes count, since the notice of an outage may be labeled as an image.
fn is_other_image(body: [u8]) -> Bool {
  is_webp = body.starts_with("RIFF") and body.slice(8, 12) == "WEBP".bytes
  is_webp or other_starts.any(start => body.starts_with(start))
}

const max_redirects = 3
const max_megabytes = 16

fn ask(images: web.Client, path: Url, redirects: Int) -> web.SendResult {
  images.send(path, web.Request { max_redirects: redirects, max_body: max_megabytes << 20 })
}

// Returns the path that a redirect from `address` leads to, if that's on the site.
fn path_after(site: web.Site, address: Str, location: Str) -> Url? {
  site.path_to(try url.resolve_as_written(address, try web.escape_reference(location)))
}

fn looks_temporary(reply: web.SendResult) -> Bool {
  match reply {
    :response(response) => temporary_statuses.has(response.status)
    :truncated(..) | :not_sent(_) | :lost(_) | :timed_out => true
    :too_large(..) | :invalid(_) | :canceled(_) => false
  }
}

// Returns the reply at the end of a redirect from an image's own address.
fn follow(
  images: web.Client,
  own_address: Str,
  own_path: Url,
  take redirect: web.SendResult,
) -> web.SendResult {
  if redirect is :response(response) and response.header("location") is some(location) {
    path = path_after(images.site, own_address, location) else return redirect
    reply = ask(web.Client { ..images, retry: none }, path, max_redirects - 1)
    if not looks_temporary(reply) { return reply }
  }

  // More tries start at the image's own address, since the redirect may be part of an outage. The
  // client can also follow one whose body broke off, or whose Location isn't UTF-8.
  ask(images, own_path, max_redirects)
}

const cut_short: LogLine = "it was cut short"

// Says why a reply has no image. The client's own messages are written for programmers.
fn trouble_with(reply: web.SendResult) -> LogLine {
  status = reply.status() else return "the museum couldn't be reached"
  match status {
    200..=299 if reply is :too_large(_, :body) => "it's too large (the limit is {max_megabytes} MB)"
    200..=299 => cut_short
    300..=399 => "it was redirected to another site, or in a way that can't be followed"
    404 | 410 => "it was redirected to an address that has nothing"
    else => "the museum didn't send it (error {status})"
  }
}

fn body_of(reply: web.SendResult) -> [u8] {
  if reply is :response(response) and response.ok() and not response.truncated {
    return response.body
  }

  fail error.other(trouble_with(reply))
}

// Returns none only if the museum has no usable image. Any other trouble might pass, so it's a
// failure: to skip the work would give the same seed different sets on another day.
pub fn fetch_jpeg(images: web.Client, address: Str) -> List<u8>? {
  // An image is given up only if its own address says that it's gone, or it's of another kind.
  claim if succeeds and result is none and web.Client.send called {
    any web.Client.send(_, _, call) returned reply {
      if reply.status() is some(404 | 410) {
        call.max_redirects == 0 and web.Client.send.calls.size == 1
      } else {
        reply is :response(response) and response.ok() and is_other_image(response.body)
      }
    }
  }

  // A reply that may be the start of a JPEG is never taken for a broken image.
  claim if succeeds and result is none {
    every web.Client.send(_, _, _) returned reply {
      if reply is :response(response) and response.ok() {
        not response.truncated
          and not response.body.starts_with([0xff, 0xd8, 0xff])
          and not [0xff, 0xd8, 0xff].starts_with(response.body)
      }
    }
  }

  // No student gets part of an image, however it was sent.
  claim if succeeds and result is some(image) {
    image.starts_with([0xff, 0xd8, 0xff]) and reaches_its_end(image)
  }

  // An image is what the host sent.
  claim if succeeds and result is some(image) {
    any web.Client.send(_, _, _) returned :response(response) {
      response.ok() and image == response.body
    }
  }

  // An image that's on the host is never given up without asking for it.
  claim if web.escape_reference(address) is some(escaped)
      and images.site.path_to(escaped) is not none {
    web.Client.send called
  }

  // The first call follows no redirect, so that its answer is known to be the address's own.
  own_address = try web.escape_reference(address)
  own_path = try images.site.path_to(own_address)
  var answer = ask(images, own_path, redirects: 0)
  if answer.status() is some(404 | 410) { return none }
  if answer.status() is some(301 | 302 | 303 | 307 | 308) {
    answer = follow(images, own_address, own_path, answer)
  }

  body = body_of(answer)
  if is_other_image(body) { return none }

  // A cut may come before a JPEG's first mark is whole, or before its first byte. The reply's
  // length is no help, since a proxy may give the length of the part that it got.
  may_be_jpeg = jpeg_start.starts_with(body.first_items(jpeg_start.size))
  if not may_be_jpeg {
    fail error.other("the museum sent something else in its place")
  }

  if not body.starts_with(jpeg_start) or not reaches_its_end(body) { fail error.other(cut_short) }

  copy body
}
