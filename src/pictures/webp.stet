// A WebP is a run of chunks, inside one that's named RIFF.
part of pictures

const webp_chunks: List<Str> = ["VP8X", "VP8 ", "VP8L", "ALPH", "ICCP", "ANIM", "ANMF"]
const webp_metadata_flags: u8 = 0x0C

fn stripped_webp(file: [u8]) -> List<u8>? {
  var rest = try (try part_at(file, 8, try file.le32(4))).strip_prefix("WEBP")
  var chunks = List<u8>(), has_pixels = false
  while not rest.is_empty() {
    chunk = try first_webp_chunk(rest)
    if webp_chunks.any(name => chunk.starts_with(name)) { chunks.extend(chunk) }
    if is_webp_pixels(chunk) or is_frame_with_pixels(chunk) { has_pixels = true }
    rest = rest[chunk.size..]
  }

  if not has_pixels { return none }
  if chunks.starts_with("VP8X") and chunks.size > 8 { chunks[8] = chunks[8] & ~webp_metadata_flags }
  var kept = concat(["RIFF"])
  kept.put_le32(try u32.of(4 + chunks.size))
  concat([kept, "WEBP", chunks])
}

fn first_webp_chunk(chunks: [u8]) -> [u8]? {
  size = Int(try chunks.le32(4))
  part_at(chunks, 0, 8 + size + size % 2)
}

// The pixels follow a header of ten bytes, or of five if they're lossless.
fn is_webp_pixels(chunk: [u8]) -> Bool {
  size = chunk.le32(4) else return false
  (chunk.starts_with("VP8 ") and size > 10) or (chunk.starts_with("VP8L") and size > 5)
}

// An animation's frame has chunks of its own, after its place and its time.
fn is_frame_with_pixels(chunk: [u8]) -> Bool {
  if not chunk.starts_with("ANMF") { return false }
  var rest = part_at(chunk, 24, chunk.size - 24) else return false
  loop {
    inner = first_webp_chunk(rest) else return false
    if is_webp_pixels(inner) { return true }
    rest = rest[inner.size..]
  }
}
