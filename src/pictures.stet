// Makes a photograph's file fit to keep. It refuses one that's damaged, which would replace a good
// one. From any other it takes out everything but the picture, since a camera saves where it was.
// It copies only the parts that are known to be for drawing, so no pixel is changed.
part pictures/gif, pictures/jpeg, pictures/png, pictures/webp

import crc
import ./zlib

// Returns none unless it's a whole JPEG, PNG, WebP or GIF that has some pixels. Only a PNG has
// checksums, so in the others, damage to the pixels goes unnoticed.
pub fn stripped(file: [u8]) -> List<u8>? {
  if file.starts_with(jpeg_signature) { return stripped_jpeg(file) }
  if file.starts_with(png_signature) { return stripped_png(file) }
  if file.starts_with("RIFF") { return stripped_webp(file) }
  if file.starts_with("GIF8") { return stripped_gif(file) }
  none
}

fn part_at(file: [u8], at: Int, size: Int) -> [u8]? {
  if size < 0 or at > file.size - size { none } else { file[at..at + size] }
}
