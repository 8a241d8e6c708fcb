import codec
import ./helpers/photographs {
  Annotated, Format, clay_gif, clay_jpeg, clay_png, clay_webp, large_png, png_chunk, webp_chunk,
  with_bit_flipped,
}

test "only the picture is kept" (upload: Annotated) {
  expect stripped(upload.bytes()) == upload.format.sample()
}

test "a JPEG keeps the segment that says how its colors are coded" {
  file = concat([[0xFF, 0xD8, 0xFF, 0xEE, 0, 14], "Adobe", [0, 100, 0, 0, 0, 0, 1], clay_jpeg[2..]])
  expect stripped(file) == file
}

fn jpeg_segment(marker: u8, body: [u8]) -> List<u8> {
  var head: List<u8> = [0xFF, marker]
  head.put_be16(u16(body.size + 2))
  concat([head, body])
}

// The headers of which some part is kept, and JFIF's extension for thumbnails.
type Header = jfif | jfxx | exif | adobe

test "a JPEG's header keeps only how to draw it, whatever thumbnail it holds" (
  width: u8,
  height: u8,
  thumbnail: List<u8>,
) {
  jfif = clay_jpeg[6..18]
  adobe = concat(["Adobe", [0, 100, 0, 0, 0, 0, 1]])
  (segment, kept) = match each(Header.all) {
    :jfif =>
      (jpeg_segment(0xE0, concat([jfif, [width, height], thumbnail])), concat([clay_jpeg[2..20]]))
    :jfxx => (jpeg_segment(0xE0, concat(["JFXX", [0, 0x13, width, height], thumbnail])), List<u8>())
    :exif => (jpeg_segment(0xE1, concat([exif_of(6), thumbnail])), jpeg_segment(0xE1, exif_of(6)))
    :adobe => (jpeg_segment(0xEE, concat([adobe, thumbnail])), jpeg_segment(0xEE, adobe))
  }

  at = each(2, 20, clay_jpeg.size - 2)
  expect stripped(concat([clay_jpeg[..at], segment, clay_jpeg[at..]]))
    == concat([clay_jpeg[..at], kept, clay_jpeg[at..]])
}

test "a file that's cut short is refused" {
  sample = each(Format.all).sample()
  for size in 0..sample.size { expect stripped(sample[..size]) is none }
}

test "a damaged file is refused or stripped, and never panics" (
  upload: Annotated,
  at: u16,
  to: u8,
) {
  var file = upload.bytes()
  file[at % file.size] = to
  if stripped(file) is some(kept) { expect kept.size <= file.size and stripped(kept) == kept }
}

test "a phone's photograph keeps its turn, and the rest of its EXIF goes" {
  // Each has an entry that points to GPS, and then the orientation, in one of the two byte orders.
  entries = each(
    "4d4d002a000000080002882500040000000100000026011200030000000100060000",
    "49492a00080000000200258804000100000026000000120103000100000006000000",
  )
  exif = concat(["Exif", [0, 0], codec.from_hex(entries) else never, [0, 0, 0, 0], "33 N 44 E"])
  file = concat([[0xFF, 0xD8, 0xFF, 0xE1, 0, u8(exif.size + 2)], exif, clay_jpeg[2..]])
  only_turn = "ffd8ffe100224578696600004d4d002a00000008000101120003000000010006000000000000"
  expect stripped(file) == concat([codec.from_hex(only_turn) else never, clay_jpeg[2..]])
}

// ## Damage

test "a PNG with any one bit wrong is refused, even in a part that would be stripped" {
  file = Annotated { format: :png, spot: :after_pixels, kind: each(0, 1), note: "Note" }.bytes()
  expect stripped(file) == clay_png
  for at in 0..8 * file.size {
    expect stripped(with_bit_flipped(file, at / 8, at % 8)) is none
  }
}

// Its pixels have a checksum of their own, inside that of their chunk.
test "a PNG is refused if its pixels were damaged before their chunk was written" (
  at: u16,
  bit: u8,
) {
  packed = large_png[41..large_png.size - 16]
  (head, tail) = (large_png[..33], large_png[large_png.size - 12..])
  expect stripped(concat([head, png_chunk("IDAT", packed), tail])) == large_png

  // The byte before that checksum ends in spare bits, which mean nothing.
  spot = packed.size - 1 - at % packed.size
  damaged = with_bit_flipped(packed, spot, if spot == packed.size - 5 { 0 } else { bit % 8 })
  expect stripped(concat([head, png_chunk("IDAT", damaged), tail])) is none
}

// A sample, taken apart. Each of the `blanks` is well formed, but has no pixels.
data Parts { head: List<u8>, pixels: List<List<u8>>, blanks: List<List<u8>>, tail: List<u8> }

fn Format.parts(self) -> Parts {
  match self {
    :jpeg => {
      scan = clay_jpeg.find_bytes([0xFF, 0xDA]) else panic("it has a scan")
      scan_head = clay_jpeg[scan..scan + 14]
      Parts {
        head: clay_jpeg[..scan],
        pixels: [clay_jpeg[scan..clay_jpeg.size - 2]],
        blanks: [
          scan_head,
          concat([scan_head, [0xFF, 0xD0, 0xFF]]),
          [0xFF, 0xFE, 0, 4, 0xFF, 0xDA],
        ],
        tail: [0xFF, 0xD9],
      }
    }
    :png => Parts {
      head: clay_png[..33],
      pixels: [clay_png[33..85]],
      blanks: [
        png_chunk("IDAT", []),
        png_chunk("IDAT", [0x78, 0x9C, 3, 0, 0, 0, 0, 1]),
        png_chunk("tEXt", "IDAT"),
      ],
      tail: clay_png[85..],
    }
    :webp => {
      (alpha, lossy, frame_head) = (clay_webp[494..512], clay_webp[512..], List.filled(16, u8(0)))
      lossless: [u8] = [0x2F, 0, 0, 0, 0x10, 0x07, 0x10, 0x11, 0x11, 0x88, 0x88, 0xFE, 0x07]
      Parts {
        head: clay_webp[8..494],
        pixels: [
          lossy,
          webp_chunk("VP8L", lossless),
          webp_chunk("ANMF", concat([frame_head, lossy])),
        ],
        blanks: [
          alpha,
          webp_chunk("VP8 ", lossy[8..18]),
          webp_chunk("VP8L", lossless[..5]),
          webp_chunk("ANMF", concat([frame_head, alpha])),
          webp_chunk("EXIF", lossy),
        ],
        tail: [],
      }
    }
    :gif => Parts {
      head: clay_gif[..19],
      pixels: [clay_gif[27..44]],
      blanks: [clay_gif[19..27], concat([clay_gif[27..38], [0]]), [0x21, 0xFE, 1, ',', 0]],
      tail: [';'],
    }
  }
}

fn Format.file_of(self, middle: [u8]) -> List<u8> {
  whole = concat([@parts().head, middle, @parts().tail])
  if self is :webp { webp_chunk("RIFF", whole) } else { whole }
}

test "a file is accepted just when some part of it has pixels" (format: Format, picks: List<u8>) {
  parts = format.parts()
  blanks = picks.flat_map(pick => copy parts.blanks[pick % parts.blanks.size])
  expect stripped(format.file_of(blanks)) is none
  for pixels in parts.pixels {
    expect stripped(format.file_of(concat([pixels, blanks]))) is not none
  }
}

test "a PNG's color profile and each frame of its animation have checksums too" {
  packed = concat([clay_png[41..63], clay_png[75..81]])
  for stream in [copy packed, with_bit_flipped(packed, packed.size - 1)] {
    profile = png_chunk("iCCP", concat(["Clay", [0, 0], stream]))
    control = png_chunk("fcTL", List.filled(26, u8(0)))
    frame =
      [stream[..20], stream[20..]].flat_map(part => png_chunk("fdAT", concat([[0, 0, 0, 0], part])))
    with_profile = concat([clay_png[..33], profile, clay_png[33..]])
    animated = concat([clay_png[..33], control, clay_png[33..85], control, frame, clay_png[85..]])
    for file in [with_profile, animated] {
      expect stripped(file) == if stream == packed { some(file) } else { none }
    }
  }
}

test "pixels are refused if nothing gives the picture's size" {
  frame = clay_jpeg.find_bytes([0xFF, 0xC0]) else panic("it has a frame")
  expect stripped(concat([clay_jpeg[..frame], clay_jpeg[frame + 19..]])) is none
  expect stripped(concat([clay_png[..8], clay_png[33..]])) is none
}
