// A PNG is a run of chunks. Each has a checksum, and what's packed in them has another.
part of pictures

const png_signature: [u8] = [0x89, 'P', 'N', 'G', 0x0D, 0x0A, 0x1A, 0x0A]

const png_chunks_for_drawing: List<Str> = [
  "IHDR", "PLTE", "IDAT", "IEND", "tRNS", "gAMA", "cHRM", "sRGB", "iCCP", "cICP", "sBIT", "pHYs",
  "acTL", "fcTL", "fdAT",
]

// A chunk's bytes are its body's size, its name, its body, and a checksum of the name and the body.
data Chunk { bytes: [u8] }

fn Chunk.name(self) -> [u8] { @bytes[4..8] }

fn Chunk.body(self) -> [u8] { @bytes[8..@bytes.size - 4] }

fn Chunk.is_sound(self) -> Bool {
  end = @bytes.size - 4
  @bytes.be32(end) == crc.crc32(0, @bytes[4..end])
    and (@name() != "iCCP" or is_sound_profile(@body()))
}

fn stripped_png(file: [u8]) -> List<u8>? {
  chunks = try chunks_of(file)
  if not is_sound_png(chunks) { return none }

  var kept: List<u8> = copy png_signature
  for chunk in chunks {
    if png_chunks_for_drawing.any(name => name.bytes == chunk.name()) { kept.extend(chunk.bytes) }
  }

  kept
}

// Returns none unless they lead to the last chunk. Whatever follows that is left out.
fn chunks_of(file: [u8]) -> List<Chunk>? {
  var chunks = List<Chunk>(), at: Int = png_signature.size
  loop {
    chunk = Chunk { bytes: try part_at(file, at, 12 + Int(try file.be32(at))) }
    chunks.push(chunk)
    if chunk.name() == "IEND" { return chunks }
    at += chunk.bytes.size
  }
}

fn is_sound_png(chunks: [Chunk]) -> Bool {
  chunks.first()?.name() == "IHDR"
    and chunks.all(chunk => chunk.is_sound())
    and packed_frames(chunks) is some(frames)
    and frames.all(packed => is_intact_and_not_empty(packed))
}

// A color profile is packed, and follows its name and two zeros.
fn is_sound_profile(body: [u8]) -> Bool {
  body.cut_bytes([0, 0]).1 is some(packed) and is_intact_and_not_empty(packed)
}

// The packed pixels of the picture, and then of each later frame of an animation.
fn packed_frames(chunks: [Chunk]) -> List<List<u8>>? {
  var frames: List<List<u8>> = [[]]
  for chunk in chunks {
    (name, body) = (chunk.name(), chunk.body())
    if name == "IDAT" { frames[0].extend(body) }
    if name == "fcTL" and not frames[0].is_empty() { frames.push([]) }
    if name == "fdAT" {
      frames[frames.size - 1].extend(try part_at(body, 4, body.size - 4))
    }
  }

  frames
}

fn is_intact_and_not_empty(packed: [u8]) -> Bool {
  zlib.unpacked_size(packed) is some(size) and size > 0
}
