// What a visitor sees at any address: what the desk is for, beside the form to sign in.
import /share/fragments { BrokenEdge, Label, Side }
import /share/groups { Group, Piece }
import /share/pairs { Edge, Pair }
import ./drawing/group_drawing { GroupDrawing }
import ./sign_in { SignInForm }

pub view Welcome() {
  <main class="welcome">
    <div class="stack">
      <GroupDrawing groups={[emblem()]} is_small={true}/>
      <h1>"Do these fragments join?"</h1>
      <p class="muted">
        "Name a broken edge on each of two clay tablet fragments, and the museum's catalogers will try them by hand. Other scholars can't see what you're waiting on, and a join is credited to whoever asked first."
      </p>
    </div>
    <SignInForm/>
  </main>
}

// An invented tablet that's still missing one corner.
fn emblem() -> Group {
  Group {
    pieces: [
      piece(1, [("A", :right), ("B", :bottom), ("C", :bottom)]),
      piece(2, [("A", :left), ("B", :bottom)]),
      piece(3, [("A", :top), ("B", :right)]),
      piece(5, [("A", :top), ("B", :left), ("C", :right)]),
    ],
    joins: [join(1, "A", 2, "A"), join(1, "B", 3, "A"), join(1, "C", 5, "A"), join(3, "B", 5, "B")],
  }
}

fn piece(id: Int, sides: [(Label, Side)]) -> Piece {
  edges = sides.map(((label, side)) => BrokenEdge { label, side })
  Piece { id, number: "fragment {id}", edges }
}

fn join(one: Int, label: Label, other: Int, other_label: Label) -> Pair {
  Pair {
    first: Edge { fragment: one, label },
    second: Edge { fragment: other, label: other_label },
  }
}
