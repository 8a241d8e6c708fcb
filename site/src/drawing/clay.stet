// Turns a layout's rectangles into the shapes of broken clay. A crack's shape depends only on where
// it is on the grid, so the pieces on its two sides fit each other.
import random
import /share/fragments { Side }
import ./placement { Placed, Socket, Square }

// The width of one square of the grid.
pub const unit = 150

pub data Point { x: Int, y: Int }

pub fn center(placed: Placed) -> Point {
  Point {
    x: placed.corner.x * unit + placed.width * unit / 2,
    y: placed.corner.y * unit + placed.height * unit / 2,
  }
}

// The middle of an edge, moved `inset` into its piece.
pub fn middle(socket: Socket, inset: Int) -> Point {
  outward = Square { x: 0, y: 0 }.toward(socket.side)
  reach = unit / 2 - inset
  Point {
    x: socket.square.x * unit + unit / 2 + outward.x * reach,
    y: socket.square.y * unit + unit / 2 + outward.y * reach,
  }
}

// An SVG path round a piece. A side with no broken edge is the tablet's own, so it's smooth.
pub fn outline(placed: Placed, seed: Int) -> Text {
  var path = ""
  for side in Side.all {
    (start, end) = (corner_before(placed, side), corner_before(placed, side.turned(1)))
    if is_broken(placed, side) {
      for point in crack(start, end, seed) { path.add(" L{point.x} {point.y}") }
    } else {
      path.add(smooth_side(placed, side))
    }
  }

  "M{path[2..]} Z"
}

// An SVG path along one edge's crack.
pub fn seam(socket: Socket, seed: Int) -> Text {
  (start, end) = (
    corner_of(socket.square, 1, 1, socket.side),
    corner_of(socket.square, 1, 1, socket.side.turned(1)),
  )
  "M{crack(start, end, seed).map(point => "{point.x} {point.y}").join(" L")}"
}

// An SVG path of rows of wedges round the origin, for a piece with its writing upright.
pub fn writing(placed: Placed) -> Text {
  is_on_side = placed.turns % 2 == 1
  (width, height) = if is_on_side {
    (placed.height, placed.width)
  } else {
    (placed.width, placed.height)
  }

  (reach_x, reach_y) = (width * unit / 2 - 24, height * unit / 2 - 24)
  var rng = random.new(placed.piece.id), path = ""
  for y in -reach_y..reach_y - 10 by 18 {
    var x = rng.below(8) - reach_x
    while x < reach_x - 10 {
      (wedge, room) = wedges[rng.below(wedges.size)]
      path.add("M{x} {y}{wedge}")
      x += room + (if rng.below(3) == 0 { 7 } else { 0 })
    }
  }

  path
}

// An upright wedge, a level one, a pair of level ones and a corner wedge, each with its width.
const wedges: List<(Str, Int)> = [
  ("h6l-2 3l-1 10l-1-10z", 7),
  ("m0 3v6l3-2l9-1l-9-1z", 13),
  ("v5l3-2l8-.5l-8-.5zm0 7v5l3-2l8-.5l-8-.5z", 12),
  ("m0 6l7-5l-3 5l3 5z", 8),
]

fn is_broken(placed: Placed, side: Side) -> Bool { placed.sockets.any(it => it.side == side) }

// Where a side begins, going clockwise.
fn corner_before(placed: Placed, side: Side) -> Square {
  corner_of(placed.corner, placed.width, placed.height, side)
}

fn corner_of(top_left: Square, width: Int, height: Int, side: Side) -> Square {
  Square {
    x: top_left.x + (if side is :right | :bottom { width } else { 0 }),
    y: top_left.y + (if side is :bottom | :left { height } else { 0 }),
  }
}

// A straight side. If the next is smooth too, the corner between them is rounded.
fn smooth_side(placed: Placed, side: Side) -> Text {
  next = side.turned(1)
  start = rounded_end(corner_before(placed, side), next, is_broken(placed, side.turned(3)))
  corner = corner_before(placed, next)
  end = rounded_end(corner, side.turned(3), is_broken(placed, next))
  line = " L{start.x} {start.y} L{end.x} {end.y}"
  if is_broken(placed, next) { return line }
  beyond = rounded_end(corner, side.turned(2), false)
  "{line} Q{corner.x * unit} {corner.y * unit} {beyond.x} {beyond.y}"
}

// Where a smooth side leaves a corner, heading toward `side`.
fn rounded_end(corner: Square, side: Side, is_sharp: Bool) -> Point {
  (step, radius) = (Square { x: 0, y: 0 }.toward(side), if is_sharp { 0 } else { 40 })
  Point { x: corner.x * unit + step.x * radius, y: corner.y * unit + step.y * radius }
}

// The points of a crack along a line of the grid.
fn crack(start: Square, end: Square, seed: Int) -> List<Point> {
  steps_per_square = 10
  steps = ((end.x - start.x).abs() + (end.y - start.y).abs()) * steps_per_square
  List.filled_by(steps + 1, step => {
    x = start.x * unit + (end.x - start.x) * unit * step / steps
    y = start.y * unit + (end.y - start.y) * unit * step / steps
    var rng = random.stream(seed, (x * 7_919 + y).abs())
    stray = if step % 5 == 0 { 0 } else { rng.below(19) - 9 }
    if start.y == end.y { Point { x, y: y + stray } } else { Point { x: x + stray, y } }
  })
}
