// Lays a group out on a grid. Each piece is a rectangle with one square of its border for each
// broken edge, and is turned and moved so that joined edges meet. The catalog has no measurements,
// so this shows what joins what, and isn't to scale.
import /share/fragments { FragmentId, Side }
import /share/groups { Piece }
import /share/pairs { Edge, Pair }

pub data Square { x: Int, y: Int }

// Where a broken edge is: on one side of one square.
pub data Socket { edge: Edge, square: Square, side: Side }

// `turns` counts quarter turns clockwise, from having the writing upright.
pub data Placed {
  piece: Piece,
  corner: Square,
  width: Int,
  height: Int,
  turns: Int,
  sockets: List<Socket>,
}

// Starts from the first piece, and adds the others by the earliest join that reaches them. So if
// two joins can't both meet on the grid, it's the later one that's drawn apart.
pub fn arrange(pieces: [Piece], joins: [Pair]) -> List<Placed> {
  var layout = List<Placed>(), placed_ids = Set<FragmentId>()
  var next = if pieces.is_empty() { none } else { some(upright(pieces[0])) }
  while next is some(placed) {
    placed_ids.add(placed.piece.id)
    layout.push(placed)
    join = joins.first_where(
      it => placed_ids.has(it.first.fragment) != placed_ids.has(it.second.fragment)
    ) else break
    next = if placed_ids.has(join.first.fragment) {
      attach(layout, pieces, join.first, join.second)
    } else {
      attach(layout, pieces, join.second, join.first)
    }
  }

  layout
}

pub fn socket_of(layout: [Placed], edge: Edge) -> Socket? {
  placed = try layout.first_where(it => it.piece.id == edge.fragment)
  placed.sockets.first_where(socket => socket.edge == edge)
}

pub fn Socket.meets(self, other: Socket) -> Bool {
  @square.toward(@side) == other.square and other.square.toward(other.side) == @square
}

pub fn Square.toward(self, side: Side) -> Square {
  match side {
    :top => Square { x: @x, y: @y - 1 }
    :right => Square { x: @x + 1, y: @y }
    :bottom => Square { x: @x, y: @y + 1 }
    :left => Square { x: @x - 1, y: @y }
  }
}

fn upright(piece: Piece) -> Placed {
  counts = Side.all.map(side => piece.edges.count(edge => edge.side == side))
  (width, height) = (max(1, max(counts[0], counts[2])), max(1, max(counts[1], counts[3])))
  var sockets = List<Socket>()
  for broken in piece.edges {
    along = sockets.count(socket => socket.side == broken.side)
    square = match broken.side {
      :top => Square { x: along, y: 0 }
      :right => Square { x: width - 1, y: along }
      :bottom => Square { x: along, y: height - 1 }
      :left => Square { x: 0, y: along }
    }

    edge = Edge { fragment: piece.id, label: broken.label }
    sockets.push(Socket { edge, square, side: broken.side })
  }

  Placed { piece, corner: Square { x: 0, y: 0 }, width, height, turns: 0, sockets }
}

// Places the piece that has `edge` against `anchor`, or as far beyond it as it takes to find room.
fn attach(layout: [Placed], pieces: [Piece], anchor: Edge, edge: Edge) -> Placed? {
  target = try socket_of(layout, anchor)
  var placed = upright(try pieces.first_where(piece => piece.id == edge.fragment))
  at = try placed.sockets.find_where(socket => socket.edge == edge)
  while placed.sockets[at].side != target.side.turned(2) { placed.turn() }

  var square = target.square
  loop {
    square = square.toward(target.side)
    placed.shift(square.x - placed.sockets[at].square.x, square.y - placed.sockets[at].square.y)
    if not layout.any(other => other.overlaps(placed)) { return placed }
  }
}

// The piece has to be at the origin, and stays there.
fn Placed.turn(edit self) {
  height = @height
  for edit socket in @sockets {
    socket.square = Square { x: height - 1 - socket.square.y, y: socket.square.x }
    socket.side = socket.side.turned(1)
  }

  (@width, @height) = (height, @width)
  @turns += 1
}

fn Placed.shift(edit self, across: Int, down: Int) {
  @corner = Square { x: @corner.x + across, y: @corner.y + down }
  for edit socket in @sockets {
    socket.square = Square { x: socket.square.x + across, y: socket.square.y + down }
  }
}

fn Placed.overlaps(self, other: Placed) -> Bool {
  @corner.x < other.corner.x + other.width
    and other.corner.x < @corner.x + @width
    and @corner.y < other.corner.y + other.height
    and other.corner.y < @corner.y + @height
}
