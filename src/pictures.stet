// Takes everything but the picture out of a photograph's file, since a camera saves where it was.
// It copies only the parts that are known to be for drawing, so no pixel is changed.
import crc
import ./zlib

// Returns none unless it's a whole JPEG, PNG, WebP or GIF that has some pixels. Only a PNG has
// checksums, so in the others, damage to the pixels goes unnoticed.
pub fn stripped(file: [u8]) -> List<u8>? {
  if file.starts_with([0xFF, 0xD8]) { return stripped_jpeg(file) }
  if file.starts_with(png_signature) { return stripped_png(file) }
  if file.starts_with("RIFF") { return stripped_webp(file) }
  if file.starts_with("GIF8") { return stripped_gif(file) }
  none
}

fn part_at(file: [u8], at: Int, size: Int) -> [u8]? {
  if size < 0 or at > file.size - size { none } else { file[at..at + size] }
}

// ## JPEG

// What follows the end is left out too, as a phone may put a video or another picture there.
fn stripped_jpeg(file: [u8]) -> List<u8>? {
  var kept: List<u8> = copy file[..2], at = 2, has_frame = false, has_pixels = false
  while file.get(at) == 0xFF {
    marker = try file.get(at + 1)
    if marker == 0xD9 {
      return if has_pixels { concat([kept, file[at..at + 2]]) } else { none }
    }

    if marker == 0xFF {
      at += 1  // This is padding.
      continue
    }

    segment = try part_at(file, at, 2 + Int(try file.be16(at + 2)))
    body = try part_at(segment, 4, segment.size - 4)
    at += segment.size
    if part_for_drawing(marker, body) is some(part) {
      kept.extend([0xFF, marker])
      kept.put_be16(u16(part.size + 2))
      kept.extend(part)
    }

    if marker == 0xE1 and orientation(body) is some(turn) { kept.extend(exif_of(turn)) }
    if marker is 0xC0..=0xC3 | 0xC5..=0xC7 | 0xC9..=0xCB | 0xCD..=0xCF { has_frame = true }
    if marker == 0xDA {
      end = try scan_end(file, at)
      if has_frame and (file[at] != 0xFF or file[at + 1] == 0x00) { has_pixels = true }
      kept.extend(file[at..end])
      at = end
    }
  }

  none
}

fn part_for_drawing(marker: u8, body: [u8]) -> List<u8>? {
  match marker {
    0xC0..=0xCF | 0xDA..=0xDD => body  // frames, scans and their tables
    0xE0 if body.starts_with("JFIF\u{0}") => concat([try part_at(body, 0, 12), no_thumbnail])
    0xE2 if body.starts_with("ICC_PROFILE\u{0}") => body
    0xEE if body.starts_with("Adobe") => try part_at(body, 0, 12)  // how its colors are coded
    else => none
  }
}

// A JFIF header gives the shape of the pixels, and then a thumbnail's width, height and pixels.
const no_thumbnail: [u8] = [0, 0]

// A scan's pixels run up to the next marker that's neither an escaped 0xFF nor a restart.
fn scan_end(file: [u8], start: Int) -> Int? {
  for at in start..file.size - 1 {
    if file[at] == 0xFF and file[at + 1] is not 0x00 | 0xD0..=0xD7 | 0xFF { return at }
  }

  none
}

const orientation_tag = 0x0112

// A phone saves a photograph as its sensor lay, and says in EXIF how to turn it.
fn orientation(body: [u8]) -> u8? {
  exif = try body.strip_prefix("Exif\u{0}\u{0}")
  entries = Int(try if exif.starts_with("MM") { exif.be32(4) } else { exif.le32(4) })
  for n in 0..(try exif_number(exif, entries)) {
    entry = entries + 2 + 12 * n
    if (try exif_number(exif, entry)) == orientation_tag {
      turn = try exif_number(exif, entry + 8)
      return if 2 <= turn <= 8 { u8(turn) } else { none }
    }
  }

  none
}

fn exif_number(exif: [u8], at: Int) -> Int? {
  Int(try if exif.starts_with("MM") { exif.be16(at) } else { exif.le16(at) })
}

// A segment of EXIF whose one entry is the orientation.
fn exif_of(turn: u8) -> List<u8> {
  entry: [u8] = [0x01, 0x12, 0, 3, 0, 0, 0, 1, 0, turn, 0, 0]
  concat([
    [0xFF, 0xE1, 0, 34],
    "Exif",
    [0, 0],
    "MM",
    [0, 42, 0, 0, 0, 8, 0, 1],
    entry,
    [0, 0, 0, 0],
  ])
}

// ## PNG, WebP and GIF

const png_signature: [u8] = [0x89, 'P', 'N', 'G', 0x0D, 0x0A, 0x1A, 0x0A]

const png_chunks: List<Str> = [
  "IHDR", "PLTE", "IDAT", "IEND", "tRNS", "gAMA", "cHRM", "sRGB", "iCCP", "cICP", "sBIT", "pHYs",
  "acTL", "fcTL", "fdAT",
]

fn stripped_png(file: [u8]) -> List<u8>? {
  if (try part_at(file, 12, 4)) != "IHDR" { return none }

  // These are the packed pixels of the picture, and then of each later frame of an animation.
  var frames: List<List<u8>> = [[]]
  var kept: List<u8> = copy png_signature, at = 8
  loop {
    chunk = try part_at(file, at, 12 + Int(try file.be32(at)))
    end = chunk.size - 4
    (name, body) = (chunk[4..8], chunk[8..end])
    if chunk.be32(end) != crc.crc32(0, chunk[4..end]) { return none }
    if name == "iCCP" and not unpacks(try body.cut_bytes([0, 0]).1) { return none }
    if name == "fcTL" and not frames[0].is_empty() { frames.push([]) }
    if name == "IDAT" { frames[0].extend(body) }
    if name == "fdAT" {
      frames[frames.size - 1].extend(try part_at(body, 4, body.size - 4))
    }

    if png_chunks.any(known => known.bytes == name) { kept.extend(chunk) }
    if name == "IEND" {
      return if frames.all(packed => unpacks(packed)) { kept } else { none }
    }

    at += chunk.size
  }
}

fn unpacks(packed: [u8]) -> Bool { zlib.unpacked_size(packed) is some(size) and size > 0 }

const webp_chunks: List<Str> = ["VP8X", "VP8 ", "VP8L", "ALPH", "ICCP", "ANIM", "ANMF"]
const webp_metadata_flags: u8 = 0x0C

fn stripped_webp(file: [u8]) -> List<u8>? {
  var rest = try (try part_at(file, 8, try file.le32(4))).strip_prefix("WEBP")
  var chunks = List<u8>(), has_pixels = false
  while not rest.is_empty() {
    chunk = try first_webp_chunk(rest)
    if webp_chunks.any(name => chunk.starts_with(name)) { chunks.extend(chunk) }
    if is_webp_pixels(chunk) or is_frame_with_pixels(chunk) { has_pixels = true }
    rest = rest[chunk.size..]
  }

  if not has_pixels { return none }
  if chunks.starts_with("VP8X") and chunks.size > 8 { chunks[8] = chunks[8] & ~webp_metadata_flags }
  var kept = concat(["RIFF"])
  kept.put_le32(try u32.of(4 + chunks.size))
  concat([kept, "WEBP", chunks])
}

fn first_webp_chunk(chunks: [u8]) -> [u8]? {
  size = Int(try chunks.le32(4))
  part_at(chunks, 0, 8 + size + size % 2)
}

// The pixels follow a header of ten bytes, or of five if they're lossless.
fn is_webp_pixels(chunk: [u8]) -> Bool {
  size = chunk.le32(4) else return false
  (chunk.starts_with("VP8 ") and size > 10) or (chunk.starts_with("VP8L") and size > 5)
}

// An animation's frame has chunks of its own, after its place and its time.
fn is_frame_with_pixels(chunk: [u8]) -> Bool {
  if not chunk.starts_with("ANMF") { return false }
  var rest = part_at(chunk, 24, chunk.size - 24) else return false
  loop {
    inner = first_webp_chunk(rest) else return false
    if is_webp_pixels(inner) { return true }
    rest = rest[inner.size..]
  }
}

fn stripped_gif(file: [u8]) -> List<u8>? {
  var at = 13 + palette_size(try file.get(10))
  var kept: List<u8> = copy try part_at(file, 0, at), has_pixels = false
  loop {
    (head_size, is_kept) = match try file.get(at) {
      ';' => return if has_pixels { concat([kept, ";"]) } else { none }
      ',' => (11 + palette_size(try file.get(at + 9)), true)  // a frame
      '!' => (2, file.get(at + 1) == 0xF9)  // Only this extension says how a frame is drawn.
      else => return none
    }

    var end = at + head_size
    while (try file.get(end)) != 0 { end += 1 + Int(file[end]) }
    if is_kept { kept.extend(file[at..end + 1]) }
    if file[at] == ',' and end > at + head_size { has_pixels = true }
    at = end + 1
  }
}

fn palette_size(flags: u8) -> Int {
  if (flags & 0x80) == 0 { 0 } else { 6 << Int(flags & 7) }
}
