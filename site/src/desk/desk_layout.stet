// Goes around the desk's three lists, with a tab for each.
import router
import widgets/tabs
import /src/trays
import /src/benches { BenchSummary }
import ../layout { Shell }
import ../parts { PersonName }
import ./addresses

table Section | title: Str     | address: Href {
  trays       | "Trays"        | "/desk"
  register    | "All requests" | "/desk/register"
  log         | "Log"          | "/desk/log"
}

pub view DeskLayout(children: view()) in Shell {
  live waiting_count = await Server.trays.waiting_count()
  live bench_list = await Server.benches.list()
  live section = Section.from_name(router.segments().get(1) else "") else :trays

  <main class="flow">
    <header>
      <hgroup>
        <h1>"Desk"</h1><p>"{@waiting_count.with_noun("test is", "tests are")} waiting."</p>
      </hgroup>
      <a class="button" href="/people">"People"</a>
      <a class="button primary" href={addresses.of_bench(@bench_list.own_id)}>"My bench"</a>
    </header>
    if not @bench_list.in_use.is_empty() {
      <ul class="row benches" aria-label="Benches that have pieces">
        for it in @bench_list.in_use key it.owner.id { <BenchLink summary={it}/> }
      </ul>
    }
    <tabs.Tabs
      id="desk"
      aria-label="Desk"
      items={Section.all}
      selected={@section}
      on.select={router.push(value.address)}
    >
      view label(tab) { "{tab.title}" }
    </tabs.Tabs>
    <tabs.Panel id="desk" class="stack">children()</tabs.Panel>
  </main>
}

view BenchLink(summary: BenchSummary) {
  <li>
    <a href={addresses.of_bench(summary.owner.id)}>
      <PersonName name={summary.owner.name}/>"’s bench"
    </a>
    " "
    <span class="badge">{summary.piece_count.with_noun("piece", "pieces")}</span>
  </li>
}
