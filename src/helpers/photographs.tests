// Pictures of each kind, with and without notes in them, and a way to upload one.
import calls
import codec
import crc
import server/scenarios { TestClient }
import ../../share/fragments { FragmentId }
import ../photos { PhotoUpload }

// The samples are from Chromium's and Go's encoders, and have nothing in them but a picture.
pub const clay_jpeg: [u8] = embed "../test_pictures/clay.jpeg"
pub const clay_png: [u8] = embed "../test_pictures/clay.png"
pub const clay_webp: [u8] = embed "../test_pictures/clay.webp"
pub const clay_gif: [u8] = embed "../test_pictures/clay.gif"

// This one is 800 by 600, and zlib packed its pixels. The next was written by hand, in two scans.
pub const large_png: [u8] = embed "../test_pictures/large.png"
pub const progressive_jpeg: [u8] = embed "../test_pictures/progressive.jpeg"

pub type Format = jpeg | png | webp | gif

pub table Format.sample(self) -> [u8] {
  :jpeg => clay_jpeg
  :png  => clay_png
  :webp => clay_webp
  :gif  => clay_gif
}

pub type Spot = before_pixels | after_pixels | past_the_end

pub type Note = Text where 1 <= it.size <= 200

// A sample with a note in it, in any of the ways that its format has room for one.
pub data Annotated { format: Format, spot: Spot, kind: u8, note: Note }

pub fn Annotated.bytes(self) -> List<u8> {
  sample = @format.sample()
  if @spot is :past_the_end { return concat([sample, @part()]) }
  (head_size, tail_size) = match @format {
    :jpeg => (2, 2)
    :png => (33, 12)
    :webp => (30, 0)
    :gif => (19, 1)
  }

  at = if @spot is :before_pixels { head_size } else { sample.size - tail_size }
  var file = concat([sample[..at], @part(), sample[at..]])
  if @format is :webp {
    (file[4], file[5]) = (u8.wrap(file.size - 8), u8.wrap((file.size - 8) >> 8))
    file[20] = file[20] | 0x0C  // This says that it has EXIF and XMP.
  }

  file
}

fn Annotated.part(self) -> List<u8> {
  (kind, size) = (Int(@kind), u8(@note.size))
  match @format {
    :jpeg => {
      // A segment is known by how it starts, and this one mustn't pass for one about colors.
      marker = if kind % 17 == 16 { 0xFE } else { 0xE0 + kind % 17 }
      concat([[0xFF, u8(marker), 0, size + 6], "Note", @note])
    }
    :png => {
      name = ["tEXt", "zTXt", "iTXt", "eXIf", "tIME", "prVt"][kind % 6]
      png_chunk(name, @note)
    }
    :webp => {
      name = ["EXIF", "XMP ", "prvt"][kind % 3]
      webp_chunk(name, @note)
    }
    :gif => concat([[0x21, u8([0xFE, 0xFF, 0x01][kind % 3]), size], @note, [0]])
  }
}

pub fn png_chunk(name: Str, body: [u8]) -> List<u8> {
  var chunk = List<u8>()
  chunk.put_be32(u32(body.size))
  chunk.append(concat([name, body]))
  chunk.put_be32(crc.crc32(0, chunk[4..]))
  chunk
}

pub fn webp_chunk(name: Str, body: [u8]) -> List<u8> {
  var head = concat([name])
  head.put_le32(u32(body.size))
  concat([head, body, List.filled(body.size % 2, u8(0))])
}

pub fn with_bit_flipped(file: [u8], at: Int, bit: Int = 0) -> List<u8> {
  concat([file[..at], [file[at] ^ u8(1 << bit)], file[at + 1..]])
}

pub fn one_pixel() -> List<u8> {
  codec.from_base64(
    "iVBORw0KGgoAAAANSUhEUgAAAAEAAAABCAYAAAAfFcSJAAAADUlEQVR42mNk+M9QDwADhgGAWjR9awAAAABJRU5ErkJggg=="
  ) else never
}

pub fn add_photo(
  sender: TestClient,
  id: FragmentId,
  bytes: [u8] = one_pixel(),
  name: Str = "obverse.png",
) {
  photo: PhotoUpload = calls.Upload {
    client_file_name: name,
    client_content_type: "image/png",
    bytes,
  }

  sender.send(Server.photos.set(id, photo))
}
