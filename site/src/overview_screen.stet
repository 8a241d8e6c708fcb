// The first screen has the groups so far, and who found the latest joins.
import icons { Icon }
import locale
import /share/groups { Group }
import /src/overview { Overview }
import ./drawing/group_drawing { GroupDrawing }
import ./layout { Shell }
import ./parts { PersonName }

view OverviewScreen(page: Int = 1) at "/" in Shell {
  live overview = await Server.overview.get(page)

  <title>"Do these fragments join?"</title>
  <main class="flow">
    <header>
      <hgroup>
        <h1>"Do these fragments join?"</h1>
        <p>"Name two broken edges, and the museum's catalogers will try them by hand."</p>
      </hgroup>
      <a class="button primary" href="/ask">"Ask for a test"</a>
    </header>
    <dl class="stats">
      <div><dt>"Fragments"</dt><dd>{@overview.fragment_count.with_commas()}</dd></div>
      <div><dt>"Confirmed joins"</dt><dd>{@overview.join_count.with_commas()}</dd></div>
      <div><dt>"Groups"</dt><dd>{@overview.group_count.with_commas()}</dd></div>
    </dl>
    if @overview.groups.is_empty() {
      <div class="empty">
        <Icon name={icons.puzzle}/>
        <p>"Nothing has been joined yet. Each group will be drawn here as it grows."</p>
        <a href="/fragments">"Browse the catalog"</a>
      </div>
    } else {
      <div class="with-aside">
        <section><h2>"Groups"</h2><Groups overview={@overview}/></section>
        <section>
          <h2>"Latest joins"</h2>
          <ul class="list latest">
            for join in @overview.latest key join.test.pair {
              <li>
                <div>
                  <a href="/fragments/{join.test.pair.first.fragment}">
                    "{join.test.first.number} + {join.test.second.number}"
                  </a>
                  <small>
                    "Credited to " <PersonName name={join.credit}/>", {locale.moment_date(join.at)}"
                  </small>
                </div>
              </li>
            }
          </ul>
        </section>
      </div>
    }
  </main>
}

view Groups(overview: Overview) {
  <ul class="gallery">
    for group in overview.groups key group.id() { <GroupCard group={group}/> }
  </ul>
  if overview.page_count > 1 {
    <nav class="row" aria-label="Pages of groups">
      if overview.page > 1 { <a href="/?page={overview.page - 1}">"Larger groups"</a> }
      if overview.page < overview.page_count {
        <a class="end" href="/?page={overview.page + 1}">"More groups"</a>
      }
    </nav>
  }
}

view GroupCard(group: Group) {
  free_count = group.free_edge_count()

  <li>
    <a class="tile" href="/fragments/{group.id()}">
      <div class="cloth"><GroupDrawing groups={[group]} is_small={true}/></div>
      <h3>{group.title()}</h3>
      <p class="muted">
        "{group.pieces.size} fragments, "
        if free_count == 0 {
          "complete"
        } else {
          "{free_count.with_noun("free edge", "free edges")}"
        }
      </p>
    </a>
  </li>
}
