// Tells from an image's bytes what kind it is, and whether a JPEG is whole. Nothing is decoded.

const jpeg_start: List<u8> = [0xff, 0xd8, 0xff]

// A cut may come before a JPEG's first mark is whole, or before its first byte.
pub fn may_be_jpeg(body: [u8]) -> Bool { jpeg_start.starts_with(body.first_items(jpeg_start.size)) }

pub fn is_whole_jpeg(body: [u8]) -> Bool { body.starts_with(jpeg_start) and reaches_its_end(body) }

// Says whether a JPEG gets as far as the end mark after its picture. Other bytes may follow that.
// Segments are skipped by their sizes, since one may hold a thumbnail with an end mark of its own.
pub fn reaches_its_end(jpeg: [u8]) -> Bool {
  var at = 2, has_picture = false
  while jpeg.be16(at) is some(mark) {
    if mark == 0xffda { has_picture = true }
    match mark {
      0xffd9 => return has_picture
      0xffc0..=0xffcf | 0xffda..=0xfffe => at += 2 + Int(jpeg.be16(at + 2) else return false)
      else => at += 1  // This is padding, or part of the picture.
    }
  }

  false
}

// These begin a PNG, a GIF and a TIFF. A TIFF has either byte order, and 32-bit or 64-bit offsets.
const other_starts: List<List<u8>> = [
  concat([[0x89], "PNG\r\n\u{1a}\n"]),
  "GIF87a",
  "GIF89a",
  "II*\0",
  "MM\0*",
  "II+\0",
  "MM\0+",
]

// Only the bytes count, since the notice of an outage may be labeled as an image.
pub fn is_other_image(body: [u8]) -> Bool {
  is_webp = body.starts_with("RIFF") and body.slice(8, 12) == "WEBP".bytes
  is_webp or other_starts.any(start => body.starts_with(start))
}
