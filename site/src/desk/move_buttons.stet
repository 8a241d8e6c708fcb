// The three moves. Each sends its pieces as they're drawn, and the server refuses if they're no
// longer so.
import icons { Icon }
import widgets/dialog
import widgets/toasts
import /share/fragments { FragmentId }
import /share/groups
import /share/places { Errand, SeenPiece }
import /src/fetching { Fetch }
import /src/moving

pub view TakeOutButton(errand: Errand, pieces: [Fetch], ...button) {
  <button
    class="screen-only"
    on.click={
      count = pieces.count(it => not is_mine(it))
      await Server.moving.take_out(errand, as_seen(pieces))
      toasts.show("Took {count.with_noun("piece", "pieces")} out to your bench.", kind: :success)
    }
    ...
  >
    <Icon name={icons.package_open}/>"Take out"
  </button>
}

pub view TakeOverButton(group: [Fetch]) {
  <button
    class="small screen-only"
    aria-label="Take over {title_of(group)}"
    on.click={
      title = title_of(group)
      await Server.moving.take_over(group[0].id, as_seen(group))
      toasts.show("Took {title} over to your bench.", kind: :success)
    }
  >
    "Take over"
  </button>
}

pub view PutBackButton(group: [Fetch], waiting_count: Size) {
  <button
    class="small screen-only"
    aria-label="Put back {title_of(group)}"
    on.click={await put_back(group[0].id, title_of(group), as_seen(group), waiting_count)}
  >
    "Put back"
  </button>
}

// These are the values at the press, so a change while the question is open stops the move.
fn put_back(id: FragmentId, title: Text, seen: List<SeenPiece>, waiting_count: Size) {
  if waiting_count > 0 {
    waiting = waiting_count.with_noun("test is", "tests are")
    is_sure = await dialog.confirm(
      "Put back {title}?",
      detail: "{waiting} waiting for it, so it would have to come out again.",
      accept: "Put back",
    )
    if not is_sure { return }
  }

  await Server.moving.put_back(id, seen, waiting_count)
  toasts.show("Put {title} back in the store.", kind: :success)
}

pub fn is_mine(piece: Fetch) -> Bool { piece.place.bench?.is_me == true }

pub fn title_of(group: [Fetch]) -> Text { groups.title_of(group.map(it => copy it.number)) }

fn as_seen(pieces: [Fetch]) -> List<SeenPiece> {
  pieces.map(it => SeenPiece { id: it.id, move_count: it.place.move_count })
}
