// As in many real ones, a segment before the picture holds a thumbnail, with its own end mark.
const jpeg: List<u8> = concat([
  [0xff, 0xd8],
  [0xff, 0xe1, 0, 8, 0xff, 0xd8, 0xff, 0xda, 0xff, 0xd9],
  [0xff, 0xff, 0xda, 0, 2, 7],  // The picture, whose mark has a byte of padding.
  [0xff, 0xd9],
])

const real_jpeg: [u8] = embed "sample.jpg"  // 8 by 8 pixels, from Go's encoder

fn fetch(replies: List<web.SendResult>, address: Str = "https://img.example/a.jpg") -> List<u8>? {
  with Http = web.FakeHttp { replies } {
    fetch_jpeg(service.client("https://img.example"), address)
  }
}

fn image(body: [u8], maybe_truncated: Bool = false, label: Str = "image/jpeg") -> web.SendResult {
  :response(response) = web.reply(200, "", [("content-type", label)]) else panic("no response")
  :response(web.Response { ..response, body: copy body, maybe_truncated })
}

test "an image is fetched, after a retry if need be" {
  expect fetch([image(jpeg)]) == jpeg
  expect fetch([web.reply(each(429, 500, 503)), image(jpeg)]) == jpeg
}

test "trouble that looks temporary gets five tries, and no more" {
  trouble = web.reply(each(429, 500, 502, 503, 504))
  expect fetch(List.filled(4, trouble) + [image(jpeg)]) == jpeg
  expect fetch(List.filled(5, trouble) + [image(jpeg)]) fails error.Error { .. }
}

test "no status but 404 and 410 means that an image is gone" {
  for status in 300..600 {
    if status == 404 or status == 410 { continue }
    expect fetch(List.filled(5, web.reply(u16(status)))) fails error.Error { .. }
  }
}

test "an image that's gone is unusable" { expect fetch([web.reply(each(404, 410))]) is none }

fn redirect(location: Str, status: u16 = 302) -> web.SendResult {
  web.reply(status, "", [("location", location)])
}

test "a 404 or 410 after a redirect is a failure, even back at the image's own address" {
  moved = redirect(each("/b.jpg", "/a.jpg"), each(301, 302, 303, 307, 308))
  expect fetch([moved, web.reply(each(404, 410))]) fails error.Error { .. }
}

test "a redirect within the host is followed, however it's written" {
  location = each("b c.jpg", "/art/b%20c.jpg", "../art/b c.jpg#top", "//img.example/art/b c.jpg")
  var http = web.FakeHttp {
    replies: [redirect(location, each(301, 302, 303, 307, 308)), image(jpeg)],
  }

  with Http = edit http {
    expect fetch_jpeg(service.client("https://img.example/art"), "https://img.example/art/a.jpg")
      == jpeg
  }

  expect http.sent[1].url == "https://img.example/art/b%20c.jpg"
}

test "a redirect whose body broke off still leads to an image, and never gives one up" {
  broken = web.SendResult.truncated(302, :ended_early)
  expect fetch(List.filled(5, broken) + [image(jpeg)]) == jpeg
  expect fetch(List.filled(5, broken) + [web.reply(404)]) fails error.Error { .. }
}

const other_kinds: List<List<u8>> = [
  [0x89, 0x50, 0x4e, 0x47, 0x0d, 0x0a, 0x1a, 0x0a],
  [0x47, 0x49, 0x46, 0x38, 0x37, 0x61],
  [0x47, 0x49, 0x46, 0x38, 0x39, 0x61],
  [0x52, 0x49, 0x46, 0x46, 0xff, 1, 0, 0, 0x57, 0x45, 0x42, 0x50],
  [0x49, 0x49, 42, 0],
  [0x4d, 0x4d, 0, 42],
  [0x49, 0x49, 43, 0],
  [0x4d, 0x4d, 0, 43],
]

test "a PNG, GIF, WebP or TIFF is unusable whatever its label, once all of its start has come" {
  start = each(other_kinds)
  label = each("image/jpeg", "image/png", "text/html")
  expect fetch([image(concat([start, each("", "more")]), label: label)]) is none
  for size in 0..start.size {
    expect fetch([image(start[..size], label: label)]) fails error.Error { .. }
    notice = concat([start[..size], " is back soon"])
    expect fetch([image(notice, label: label)]) fails error.Error { .. }
  }
}

test "another kind of image is unusable after a redirect too" {
  expect fetch([redirect("/b"), image(each(other_kinds))]) is none
}

test "anything else that's labeled as an image is a failure" {
  body = each("\0\0\0\0", "<svg/>", "BM", "RIFF1234WAVE", "GIFT SHOP", " GIF89a")
  expect fetch([image(body, label: each("image/jpeg", "image/png"))]) fails error.Error { .. }
}

test "an image on another host isn't fetched" {
  expect fetch([image(jpeg)], each("", "https://other.example/a.jpg", "file:///a.jpg")) is none
}

test "trouble that might pass is a failure, and not a missing image" {
  expect fetch(List.filled(5, web.reply(each(403, 503)))) fails error.Error { .. }
  expect fetch([
    web.reply(200, "<p>Back soon", [("content-type", "text/html")]),
  ]) fails error.Error { .. }
  expect fetch([image(jpeg[..4], maybe_truncated: true)]) fails error.Error { .. }
}

test "a reply that doesn't say what it is isn't taken for a broken image" {
  expect fetch([web.reply(200, each("", "Back soon"))]) fails error.Error { .. }
}

test "an image that's cut off at any byte is a failure, and not a missing image" {
  expect fetch([image(jpeg[..each(0..jpeg.size)], maybe_truncated: true)]) fails error.Error { .. }
}

test "bytes that have no end mark are never taken for a whole JPEG" (rest: List<u8>) {
  body = concat([jpeg[..3], rest]).replace([0xff, 0xd9], [0xff, 0])
  expect fetch([image(body, maybe_truncated: true)]) fails error.Error { .. }
}

test "an image that ends with its connection is taken if it's whole, and skipped if it's no JPEG" {
  expect fetch([image(jpeg, maybe_truncated: true)]) == jpeg
  expect fetch([image("GIF89a", maybe_truncated: each(false, true))]) is none
}

test "a whole JPEG is taken though it's padded at the end" {
  padded = concat([real_jpeg, [0, 0]])
  expect fetch([image(padded, maybe_truncated: each(false, true))]) == padded
}

test "part of a JPEG is a failure, though it comes with a length of its own" {
  size = each(real_jpeg.size / 2, 3, 2, 0)
  expect fetch([image(real_jpeg[..size])]) fails error.Error { .. }
}

// A segment may hold anything. A scan of the picture has a zero after each 0xff.
type Part = segment(List<Symbol>) | scan(List<Symbol>)
type Parts = List<Part> where it.size <= 4

table Symbol | byte: u8 {
  mark       | 0xff
  end        | 0xd9
  picture    | 0xda
  other      | 7
}

fn Part.bytes(self) -> List<u8> {
  match self {
    :segment(symbols) =>
      concat([[0xff, 0xe1], u16(symbols.size + 2).be_bytes(), symbols.map(it => it.byte)])
    :scan(symbols) =>
      concat([[0xff, 0xda, 0, 2], symbols.map(it => it.byte).replace([0xff], [0xff, 0])])
  }
}

test "any JPEG is taken just when it has come as far as its own end" (
  parts: Parts,
  after: List<Symbol>,
  maybe_truncated: Bool,
) {
  inside = (parts + [Part.scan([:other])]).flat_map(part => part.bytes())
  whole = concat([[0xff, 0xd8], inside, [0xff, 0xd9]])
  padded = whole + after.map(it => it.byte)
  expect fetch([image(padded, maybe_truncated)]) == padded
  for size in 0..whole.size {
    expect fetch([image(whole[..size], maybe_truncated)]) fails error.Error { .. }
  }
}

test "an image whose address has a space or an accent is still fetched" {
  expect fetch([image(jpeg)], "https://img.example/{each("1942.5 a", "é", "a%20b")}.jpg") == jpeg
}

test "an image with a malformed address is unusable, and doesn't stop the draw" {
  expect fetch([], "https://img.example/{each("../a", "%zz", "a\\b", "a\nb", "a#b")}.jpg") is none
}
