// Draws a group as pieces of clay. A join is a gold seam, or a thread if its edges couldn't meet.
import /share/fragments { FragmentId }
import /share/groups { Group }
import /share/pairs { Edge, Pair }
import ./clay { unit }
import ./placement { Placed, Socket, socket_of }

// `trial` is a test to draw as if it had joined, for which `groups` has both of its sides.
// `marked` edges and the `current` piece stand out. A small drawing has no labels and no links.
pub view GroupDrawing(
  groups: [Group],
  trial: Pair? = none,
  marked: [Edge] = [],
  current: FragmentId? = none,
  is_small: Bool = false,
) {
  live joins = groups.flat_map(group => copy group.joins)
  live links = if trial is some(pair) { @joins + [pair] } else { @joins }
  live layout = placement.arrange(groups.flat_map(group => copy group.pieces), @links)
  live seed = groups.first().map(group => group.id()) else 0

  <svg
    class="drawing"
    class.small={is_small}
    viewBox={view_box(@layout)}
    role={if is_small { "img" } else { "group" }}
    aria-label="Drawing of {groups.map(group => group.title()).join(" and ")}"
  >
    for placed in @layout key placed.piece.id {
      if is_small {
        <Clay placed={placed} seed={@seed}/>
      } else {
        <a href="/fragments/{placed.piece.id}" aria-label="{placed.piece.number} in the drawing">
          <Clay placed={placed} seed={@seed} is_current={current == placed.piece.id}/>
        </a>
      }
    }
    for link in @links key link {
      one = socket_of(@layout, link.first) else continue
      other = socket_of(@layout, link.second) else continue
      <path
        class={if one.meets(other) { "seam" } else { "thread" }}
        class.trial={link == trial}
        d={if one.meets(other) { clay.seam(one, @seed) } else { thread(one, other) }}
      />
    }
    if not is_small {
      for placed in @layout key placed.piece.id { <NumberTag placed={placed}/> }
      for socket in @layout.flat_map(placed => copy placed.sockets) key socket.edge {
        <EdgeTag
          socket={socket}
          is_joined={@joins.any(join => join.has(socket.edge))}
          is_marked={marked.has(socket.edge)}
        />
      }
    }
  </svg>
}

view Clay(placed: Placed, seed: Int, is_current: Bool = false) {
  center = clay.center(placed)

  <path
    class="clay tone-{placed.piece.id % 3}"
    class.current={is_current}
    transform={shrunk(placed)}
    d={clay.outline(placed, seed)}
  />
  <path
    class="writing"
    transform="translate({center.x} {center.y}) rotate({placed.turns * 90})"
    d={clay.writing(placed)}
  />
}

view NumberTag(placed: Placed) {
  center = clay.center(placed)
  length = placed.piece.number.char_count()
  size = min(14, (placed.width * unit - 60) * 10 / (6 * max(1, length)))
  width = length * size * 6 / 10 + 8

  <g class="number-tag" transform="translate({center.x} {center.y})">
    <rect x={-width / 2} y="-11" width={width} height="22" rx="3"/>
    <text font-size={size}>{placed.piece.number}</text>
  </g>
}

view EdgeTag(socket: Socket, is_joined: Bool, is_marked: Bool) {
  at = clay.middle(socket, 14)

  <g
    class="edge-tag"
    class.joined={is_joined}
    class.marked={is_marked}
    transform="translate({at.x} {at.y})"
  >
    <circle r="11"/>
    <text font-size={if socket.edge.label.char_count() > 2 { 9 } else { 12 }}>
      {socket.edge.label}
    </text>
  </g>
}

// Leaves a gap round each piece, so that two which only lie side by side don't look joined.
fn shrunk(placed: Placed) -> Text {
  (center, gap) = (clay.center(placed), 6.0)
  (across, down) = (1.0 - gap / F64(placed.width * unit), 1.0 - gap / F64(placed.height * unit))
  "translate({center.x} {center.y}) scale({across} {down}) translate({-center.x} {-center.y})"
}

// It bows to one side, to keep clear of the numbers on any pieces in between.
fn thread(one: Socket, other: Socket) -> Text {
  (start, end) = (clay.middle(one, 0), clay.middle(other, 0))
  (leaving, arriving) = (clay.middle(one, -50), clay.middle(other, -50))
  (across, down) = if one.side is :top | :bottom { (60, 0) } else { (0, 60) }
  bends = "{leaving.x + across} {leaving.y + down} {arriving.x + across} {arriving.y + down}"
  "M{start.x} {start.y} C{bends} {end.x} {end.y}"
}

fn view_box(layout: [Placed]) -> Text {
  margin = 40
  left = layout.map(it => it.corner.x).min() else 0
  top = layout.map(it => it.corner.y).min() else 0
  right = layout.map(it => it.corner.x + it.width).max() else 1
  bottom = layout.map(it => it.corner.y + it.height).max() else 1
  size = "{(right - left) * unit + 2 * margin} {(bottom - top) * unit + 2 * margin}"
  "{left * unit - margin} {top * unit - margin} {size}"
}
