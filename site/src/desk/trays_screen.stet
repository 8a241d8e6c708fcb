// The desk's first screen lists the trays, with the fullest first.
import icons { Icon }
import locale
import /src/trays { TraySummary }
import ../drawing/group_drawing { GroupDrawing }
import ../parts { FragileBadge }
import ./addresses
import ./desk_layout { DeskLayout }

const trays_at_a_time = 24

view TraysScreen(limit: Size = trays_at_a_time) at "/desk" in DeskLayout {
  live listed = await Server.trays.list(limit)

  <title>"Trays"</title>
  if @listed.trays.is_empty() {
    <div class="empty">
      <Icon name={icons.inbox}/>
      <p>"When scholars ask for tests, they're gathered here by group."</p>
    </div>
  } else {
    <p class="muted">
      "A tray has every waiting test of one group, but its pieces may be wanted for other tests too. "
      "Take it out to your bench, which shows those, and says when each piece can go back."
    </p>
    <ul class="gallery">
      for tray in @listed.trays key tray.group.id() { <TrayCard tray={tray}/> }
    </ul>
    if @listed.tray_count > limit {
      <a href="/desk?limit={limit + trays_at_a_time}">"More trays"</a>
    }
  }
}

view TrayCard(tray: TraySummary) {
  <li>
    <a
      class="tile"
      href={addresses.of_tray(tray.group.id())}
      aria-label="Tray for {tray.group.title()}"
    >
      <div class="cloth"><GroupDrawing groups={[tray.group]} is_small={true}/></div>
      <h3>{tray.group.title()}</h3>
      <p class="muted">"{tray.fetch_count} pieces, first asked {locale.moment_date(tray.since)}"</p>
      <div class="row">
        <span class="badge primary">{tray.test_count.with_noun("test", "tests")}</span>
        if tray.is_fragile { <FragileBadge/> }
        if tray.has_piece_out { <span class="badge">"Pieces out"</span> }
      </div>
    </a>
  </li>
}
