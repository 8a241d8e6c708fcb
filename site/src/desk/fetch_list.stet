// The fragments to bring from the store, and where each is kept.
import /src/bench { Fetch }
import ../parts { FragileBadge }

pub view FetchList(pieces: [Fetch]) {
  <section>
    <h2>"Pieces to fetch"</h2>
    <ul class="list fetch">
      for piece in pieces {
        <li>
          <div>
            <a href="/fragments/{piece.id}">{piece.number}</a>
            <small dir="auto">
              if piece.shelf.is_blank() { "No place recorded" } else { "{piece.shelf}" }
            </small>
          </div>
          if piece.is_fragile { <FragileBadge/> }
          if piece.is_in_group { <span class="badge">"In the group"</span> }
        </li>
      }
    </ul>
  </section>
}
