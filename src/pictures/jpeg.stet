// A JPEG is a run of segments, each of which begins with `marker_prefix` and then its marker.
part of pictures

const marker_prefix: u8 = 0xFF
const start_of_image: u8 = 0xD8
const end_of_image: u8 = 0xD9
const start_of_scan: u8 = 0xDA
const jfif_header: u8 = 0xE0
const exif_header: u8 = 0xE1
const color_profile: u8 = 0xE2
const adobe_header: u8 = 0xEE

// A frame gives the picture's size. It has a marker for each way of coding the pixels.
fn is_frame(marker: u8) -> Bool {
  marker is 0xC0..=0xC3 | 0xC5..=0xC7 | 0xC9..=0xCB | 0xCD..=0xCF
}

fn is_frame_scan_or_table(marker: u8) -> Bool { marker is 0xC0..=0xCF | 0xDA..=0xDD }

fn is_restart(marker: u8) -> Bool { marker is 0xD0..=0xD7 }

// Among the pixels, this after `marker_prefix` says that no marker is meant.
const escape: u8 = 0x00

const jpeg_signature: [u8] = [marker_prefix, start_of_image]

// Only a scan has `pixels`, which follow its body.
data Segment { marker: u8, body: [u8], pixels: [u8] }

fn stripped_jpeg(file: [u8]) -> List<u8>? {
  var kept: List<u8> = copy jpeg_signature, found = Found.nothing
  is_whole = walk_segments(file, segment => {
    found = found.after(segment)
    copy_for_drawing(segment, edit kept)
  })

  if not is_whole or found is not :pixels { return none }
  kept.extend([marker_prefix, end_of_image])
  kept
}

// Visits each in turn, and says whether they lead to the end of the image. Whatever follows that is
// left out, as a phone may put a video or another picture there.
fn walk_segments(file: [u8], visit: fn(Segment)) -> Bool {
  var at: Int = jpeg_signature.size
  while file.get(at) == marker_prefix and file.get(at + 1) is some(marker) {
    if marker == end_of_image { return true }
    if marker == marker_prefix {
      at += 1  // This is padding.
    } else {
      segment = segment_at(file, at, marker) else return false
      visit(segment)
      at += 4 + segment.body.size + segment.pixels.size
    }
  }

  false
}

// The marker is followed by the body's size, which counts its own two bytes.
fn segment_at(file: [u8], at: Int, marker: u8) -> Segment? {
  body = try part_at(file, at + 4, Int(try file.be16(at + 2)) - 2)
  body_end = at + 4 + body.size
  end = if marker == start_of_scan { try scan_end(file, body_end) } else { body_end }
  Segment { marker, body, pixels: file[body_end..end] }
}

// A scan's pixels run up to the next marker that isn't a restart.
fn scan_end(file: [u8], start: Int) -> Int? {
  for at in start..file.size - 1 {
    if file[at] != marker_prefix { continue }
    next = file[at + 1]
    if next != escape and next != marker_prefix and not is_restart(next) { return at }
  }

  none
}

// A picture needs a frame, and after that a scan that has some pixels.
type Found = nothing | frame | pixels

fn Found.after(self, segment: Segment) -> Found {
  match self {
    :nothing if is_frame(segment.marker) => :frame
    :frame if begins_with_pixel(segment) => :pixels
    else => self
  }
}

// A restart or padding isn't a pixel.
fn begins_with_pixel(segment: Segment) -> Bool {
  first = segment.pixels.first() else return false
  first != marker_prefix or segment.pixels.get(1) == escape
}

fn copy_for_drawing(segment: Segment, edit kept: List<u8>) {
  body = body_for_drawing(segment.marker, segment.body) else return
  kept.extend([marker_prefix, segment.marker])
  kept.put_be16(u16(body.size + 2))
  kept.extend(body)
  kept.extend(segment.pixels)
}

fn body_for_drawing(marker: u8, body: [u8]) -> List<u8>? {
  if is_frame_scan_or_table(marker) { return body }
  if marker == color_profile and body.starts_with("ICC_PROFILE\u{0}") { return body }
  if marker == exif_header { return exif_of(try orientation(body)) }
  if marker == jfif_header and body.starts_with("JFIF\u{0}") {
    return concat([try part_at(body, 0, 12), no_thumbnail])
  }

  // This says how the colors are coded.
  if marker == adobe_header and body.starts_with("Adobe") { return try part_at(body, 0, 12) }
  none
}

// A JFIF header gives the shape of the pixels, and then a thumbnail's width, height and pixels.
const no_thumbnail: [u8] = [0, 0]

const orientation_tag = 0x0112

// A phone saves a photograph as its sensor lay, and says in EXIF how to turn it.
fn orientation(body: [u8]) -> u8? {
  exif = try body.strip_prefix("Exif\u{0}\u{0}")
  entries = Int(try if exif.starts_with("MM") { exif.be32(4) } else { exif.le32(4) })
  for n in 0..(try exif_number(exif, entries)) {
    entry = entries + 2 + 12 * n
    if (try exif_number(exif, entry)) == orientation_tag {
      turn = try exif_number(exif, entry + 8)
      return if 2 <= turn <= 8 { u8(turn) } else { none }
    }
  }

  none
}

fn exif_number(exif: [u8], at: Int) -> Int? {
  Int(try if exif.starts_with("MM") { exif.be16(at) } else { exif.le16(at) })
}

// EXIF whose one entry is the orientation.
fn exif_of(turn: u8) -> List<u8> {
  entry: [u8] = [0x01, 0x12, 0, 3, 0, 0, 0, 1, 0, turn, 0, 0]
  concat(["Exif", [0, 0], "MM", [0, 42, 0, 0, 0, 8, 0, 1], entry, [0, 0, 0, 0]])
}
