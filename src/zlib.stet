// Checks a zlib stream (RFC 1950 and 1951), which is how a PNG packs its pixels. Its checksum is of
// the unpacked bytes, so this unpacks them all, but only holds the last 32 KB.
import cursor/low_bits { Reader }

// Returns none unless the stream is whole and its checksum is right. What follows it is ignored.
pub fn unpacked_size(stream: [u8]) -> Int? {
  unpack(stream) catch _ { return none }
}

data Damaged {}

fn unpack(stream: [u8]) -> Int {
  var input = low_bits.reader(stream), output = Output {}
  (method, flags) = (input.unsigned(8), input.unsigned(8))
  is_deflate = (method & 0x8F) == 8 and (flags & 0x20) == 0 and (method * 256 + flags) % 31 == 0
  if not is_deflate { fail Damaged {} }

  var is_last = false
  while not is_last {
    is_last = input.unsigned(1) == 1
    match input.unsigned(2) {
      0 => read_stored_block(edit input, edit output)
      1 => read_coded_block(edit input, edit output, fixed_codes)
      2 => {
        codes = read_codes(edit input)
        read_coded_block(edit input, edit output, codes)
      }
      else => fail Damaged {}
    }
  }

  _ = input.align()
  checksum = stream.be32(input.bytes_read().size) else fail Damaged {}
  if Int(checksum) != output.checksum() { fail Damaged {} }
  output.size
}

// ## What has been unpacked

const window_size = 32_768
const adler_modulus = 65_521

type Output {
  window: List<u8> = List.filled(window_size, u8(0)),
  size: Int = 0,
  sum: Int = 1,
  sum_of_sums: Int = 0,
}

fn Output.push(edit self, byte: u8) {
  at = @size % window_size
  if at == 0 {
    (@sum, @sum_of_sums) = (@sum % adler_modulus, @sum_of_sums % adler_modulus)
  }

  @window[at] = byte
  @size += 1
  @sum += byte
  @sum_of_sums += @sum
}

fn Output.repeat(edit self, distance: Int, count: Int) {
  if distance > @size { fail Damaged {} }
  for _ in 0..count { @push(@window[(@size - distance) % window_size]) }
}

// This is Adler-32.
fn Output.checksum(self) -> Int {
  (@sum_of_sums % adler_modulus) * 65_536 + @sum % adler_modulus
}

// ## Blocks

fn read_stored_block(edit input: Reader, edit output: Output) {
  _ = input.align()
  size = input.unsigned(16)
  if size + input.unsigned(16) != 0xFFFF { fail Damaged {} }
  for _ in 0..size { output.push(u8(input.unsigned(8))) }
}

fn read_coded_block(edit input: Reader, edit output: Output, codes: Codes) {
  loop {
    symbol = codes.symbols.read(edit input)
    match symbol {
      0..=255 => output.push(u8(symbol))
      256 => return
      257..=285 => {
        count = if symbol == 285 { 258 } else { 3 + read_amount(edit input, symbol - 257, 4) }
        range = codes.distances.read(edit input)
        if range > 29 { fail Damaged {} }
        output.repeat(1 + read_amount(edit input, range, 2), count)
      }
      else => fail Damaged {}
    }
  }
}

// A count or a distance is the number of a range, and then a place in it. The ranges come in sets,
// and from the third on, each set's are twice as wide as the last's.
fn read_amount(edit input: Reader, range: Int, set_size: Int) -> Int {
  if range < set_size { return range }
  bit_count = range / set_size - 1
  ((set_size + range % set_size) << bit_count) + input.unsigned(bit_count)
}

// ## Huffman codes

// `counts` has how many symbols there are of each length, and `symbols` has the shortest first.
type Code { counts: List<Int>, symbols: List<Int> }

// `lengths` has each symbol's length in bits, or 0 if it isn't used.
fn Code.new(lengths: [Int]) -> Code {
  var by_length = List.filled(16, List<Int>())
  for symbol, length in lengths { by_length[length].push(symbol) }
  Code { counts: by_length[1..].map(it => it.size), symbols: by_length[1..].flat_map(it => it) }
}

fn Code.read(self, edit input: Reader) -> Int {
  var bits = input.peek(), shorter = 0, place = 0
  for at, count in @counts {
    place = 2 * place + Int(bits & 1)
    if place < count {
      input.skip(at + 1)
      return @symbols[shorter + place]
    }

    (bits, shorter, place) = (bits >> 1, shorter + count, place - count)
  }

  fail Damaged {}
}

type Codes { symbols: Code, distances: Code }

const fixed_codes = Codes {
  symbols: Code(List.filled(144, 8) + List.filled(112, 9) + List.filled(24, 7) + List.filled(8, 8)),
  distances: Code(List.filled(32, 5)),
}

const length_order = [16, 17, 18, 0, 8, 7, 9, 6, 10, 5, 11, 4, 12, 3, 13, 2, 14, 1, 15]

// A block's codes are given by their lengths, which are themselves written in a code.
fn read_codes(edit input: Reader) -> Codes {
  (symbol_count, distance_count) = (257 + input.unsigned(5), 1 + input.unsigned(5))
  var length_lengths = List.filled(length_order.size, 0)
  for at in 0..4 + input.unsigned(4) { length_lengths[length_order[at]] = input.unsigned(3) }
  length_code = Code(length_lengths)

  var lengths = List<Int>()
  while lengths.size < symbol_count + distance_count {
    length = length_code.read(edit input)
    match length {
      16 => lengths.grow_by(3 + input.unsigned(2), lengths.last() else fail Damaged {})
      17 => lengths.grow_by(3 + input.unsigned(3), 0)
      18 => lengths.grow_by(11 + input.unsigned(7), 0)
      else => lengths.push(length)
    }
  }

  if lengths.size > symbol_count + distance_count { fail Damaged {} }
  Codes { symbols: Code(lengths[..symbol_count]), distances: Code(lengths[symbol_count..]) }
}
