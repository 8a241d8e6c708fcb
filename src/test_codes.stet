// The code that stands for a test in the address of its page, which a browser's history keeps for
// the next person to read. It's the pair, encrypted with the server's key. So it needs no row, and
// still works once a request has been withdrawn.
//
// This is the SIV construction, with HMAC for both of its parts: a tag of the pair, and then the
// pair under a mask that's made from that tag.
import codec
import sha256
import ../share/fragments { Label }
import ../share/pairs { Edge, Pair }

const tag_size = 16

// An id takes four bytes, and a label up to twelve. So a pair is just as long as a mask.
const edge_size = 16

// No text has this byte.
const padding: u8 = 0xFF

pub fn code_of(key: [u8], pair: Pair) -> Text {
  plain = bytes_of(pair.first) + bytes_of(pair.second)
  tag = copy sha256.hmac(key, concat(["tag", plain])).to_send()[..tag_size]
  codec.hex(concat([tag, masked(key, tag, plain)]))
}

// Returns none unless `code_of` gave this code.
pub fn pair_for(key: [u8], code: Str) -> Pair? {
  bytes = try codec.from_hex(code)
  if bytes.size != tag_size + 2 * edge_size { return none }
  plain = masked(key, bytes[..tag_size], bytes[tag_size..])
  pair = try Pair.between(try edge_from(plain[..edge_size]), try edge_from(plain[edge_size..]))
  if code_of(key, pair) == code { pair } else { none }
}

fn masked(key: [u8], tag: [u8], bytes: [u8]) -> List<u8> {
  mask = sha256.hmac(key, concat(["mask", tag])).to_send()
  List.filled_by(bytes.size, at => bytes[at] ^ mask[at])
}

fn bytes_of(edge: Edge) -> List<u8> {
  var bytes = List<u8>()
  bytes.put_be32(u32(edge.fragment))
  bytes.extend(edge.label)
  bytes.grow_by(edge_size - bytes.size, padding)
  bytes
}

fn edge_from(bytes: [u8]) -> Edge? {
  label = try Label.of(try bytes[4..].cut(padding).0.utf8())
  Edge { fragment: try bytes.be32(0), label }
}
