// A GIF is a header, and then a run of frames and extensions.
part of pictures

fn stripped_gif(file: [u8]) -> List<u8>? {
  var at = 13 + palette_size(try file.get(10))
  var kept: List<u8> = copy try part_at(file, 0, at), has_pixels = false
  loop {
    (head_size, is_kept) = match try file.get(at) {
      ';' => return if has_pixels { concat([kept, ";"]) } else { none }
      ',' => (11 + palette_size(try file.get(at + 9)), true)  // a frame
      '!' => (2, file.get(at + 1) == 0xF9)  // Only this extension says how a frame is drawn.
      else => return none
    }

    var end = at + head_size
    while (try file.get(end)) != 0 { end += 1 + Int(file[end]) }
    if is_kept { kept.extend(file[at..end + 1]) }
    if file[at] == ',' and end > at + head_size { has_pixels = true }
    at = end + 1
  }
}

fn palette_size(flags: u8) -> Int {
  if (flags & 0x80) == 0 { 0 } else { 6 << Int(flags & 7) }
}
