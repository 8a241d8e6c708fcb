import codec

fn bytes_of(hex: Str) -> List<u8> { codec.from_hex(hex) else panic("not hex") }

// zlib itself wrote these: a stored block, one in the fixed codes, one with codes of its own, and
// one that fills the window and repeats from its far end.
const samples: List<(Text, Int)> = [
  ("7801011800e7ff636c61792c20636c61792c20636c6179207461626c657473686108a3", 24),
  ("78014bce49acd4514886930a25894939a925c500686108a3", 24),
  ("780105c1010100000082a0add8ff0f0184a180000301080ed18c129c", 49),
  (
    "78daeddda11100200c00314661b5d2c355d6b03d862d487678fd597166c7aadd0300000000000000"
      + "0000000000000000000000000000000000000000000000e0492b74f834f90b86d90cd0",
    33_033,
  ),
]

test "a sound stream gives its size, whatever follows it" {
  (hex, size) = each(samples)
  expect unpacked_size(bytes_of(hex)) == size and unpacked_size(bytes_of("{hex}00ff")) == size
}

test "a stream that's cut short, or whose checksum is wrong, is refused" {
  var stream = bytes_of(each(samples).0)
  for size in 0..stream.size { expect unpacked_size(stream[..size]) is none }
  at = stream.size - each(1..=4)
  stream[at] = stream[at] ^ 1
  expect unpacked_size(stream) is none
}

test "a changed stream is refused, unless it still unpacks to as much" (at: u8, to: u8) {
  (hex, size) = each(samples)
  var stream = bytes_of(hex)
  stream[at % stream.size] = to
  expect (unpacked_size(stream) else size) == size
}
