import codec

// The samples are from Chromium's and Go's encoders, and have nothing in them but a picture.
pub const clay_jpeg: [u8] = embed "test_pictures/clay.jpeg"
const clay_png: [u8] = embed "test_pictures/clay.png"
const clay_webp: [u8] = embed "test_pictures/clay.webp"
const clay_gif: [u8] = embed "test_pictures/clay.gif"

// This one is 800 by 600, and zlib packed its pixels. The next was written by hand, in two scans.
pub const large_png: [u8] = embed "test_pictures/large.png"
pub const progressive_jpeg: [u8] = embed "test_pictures/progressive.jpeg"

pub type Format = jpeg | png | webp | gif

pub table Format.sample(self) -> [u8] {
  :jpeg => clay_jpeg
  :png  => clay_png
  :webp => clay_webp
  :gif  => clay_gif
}

pub type Spot = before_pixels | after_pixels | past_the_end
pub type Note = Text where 1 <= it.size <= 200

// A sample with a note in it, in any of the ways that its format has room for one.
pub data Annotated { format: Format, spot: Spot, kind: u8, note: Note }

pub fn Annotated.bytes(self) -> List<u8> {
  sample = @format.sample()
  if @spot is :past_the_end { return concat([sample, @part()]) }
  (head_size, tail_size) = match @format {
    :jpeg => (2, 2)
    :png => (33, 12)
    :webp => (30, 0)
    :gif => (19, 1)
  }

  at = if @spot is :before_pixels { head_size } else { sample.size - tail_size }
  var file = concat([sample[..at], @part(), sample[at..]])
  if @format is :webp {
    (file[4], file[5]) = (u8.wrap(file.size - 8), u8.wrap((file.size - 8) >> 8))
    file[20] = file[20] | 0x0C  // This says that it has EXIF and XMP.
  }

  file
}

fn Annotated.part(self) -> List<u8> {
  (kind, size) = (Int(@kind), u8(@note.size))
  match @format {
    :jpeg => {
      // A segment is known by how it starts, and this one mustn't pass for one about colors.
      marker = if kind % 17 == 16 { 0xFE } else { 0xE0 + kind % 17 }
      concat([[0xFF, u8(marker), 0, size + 6], "Note", @note])
    }
    :png => {
      name = ["tEXt", "zTXt", "iTXt", "eXIf", "tIME", "prVt"][kind % 6]
      concat([[0, 0, 0, size], name, @note, "CRC!"])
    }
    :webp => {
      name = ["EXIF", "XMP ", "prvt"][kind % 3]
      concat([name, [size, 0, 0, 0], @note, List.filled(@note.size % 2, u8(0))])
    }
    :gif => concat([[0x21, u8([0xFE, 0xFF, 0x01][kind % 3]), size], @note, [0]])
  }
}

test "only the picture is kept" (upload: Annotated) {
  expect stripped(upload.bytes()) == upload.format.sample()
}

test "a JPEG keeps the segment that says how its colors are coded" {
  file = concat([[0xFF, 0xD8, 0xFF, 0xEE, 0, 14], "Adobe", [0, 100, 0, 0, 0, 0, 1], clay_jpeg[2..]])
  expect stripped(file) == file
}

test "a file that's cut short is refused" {
  sample = each(Format.all).sample()
  for size in 0..sample.size { expect stripped(sample[..size]) is none }
}

test "a damaged file is refused or stripped, and never panics" (
  upload: Annotated,
  at: u16,
  to: u8,
) {
  var file = upload.bytes()
  file[at % file.size] = to
  if stripped(file) is some(kept) { expect kept.size <= file.size and stripped(kept) == kept }
}

test "a phone's photograph keeps its turn, and the rest of its EXIF goes" {
  // Each has an entry that points to GPS, and then the orientation, in one of the two byte orders.
  entries = each(
    "4d4d002a000000080002882500040000000100000026011200030000000100060000",
    "49492a00080000000200258804000100000026000000120103000100000006000000",
  )
  exif = concat(["Exif", [0, 0], codec.from_hex(entries) else never, [0, 0, 0, 0], "33 N 44 E"])
  file = concat([[0xFF, 0xD8, 0xFF, 0xE1, 0, u8(exif.size + 2)], exif, clay_jpeg[2..]])
  only_turn = "ffd8ffe100224578696600004d4d002a00000008000101120003000000010006000000000000"
  expect stripped(file) == concat([codec.from_hex(only_turn) else never, clay_jpeg[2..]])
}
