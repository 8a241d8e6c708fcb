// Goes around the desk's three lists, with a tab for each.
import router
import widgets/tabs
import /src/bench
import ../layout { Shell }

table Section | title: Str     | address: Href {
  trays       | "Trays"        | "/desk"
  register    | "All requests" | "/desk/register"
  log         | "Log"          | "/desk/log"
}

pub view DeskLayout(children: view()) in Shell {
  live waiting_count = await Server.bench.waiting_count()
  live section = Section.from_name(router.segments().get(1) else "") else :trays

  <main class="flow">
    <header>
      <hgroup>
        <h1>"Desk"</h1><p>"{@waiting_count.with_noun("test is", "tests are")} waiting."</p>
      </hgroup>
      <a class="button" href="/people">"People"</a>
    </header>
    <tabs.Tabs
      id="desk"
      aria-label="Desk"
      items={Section.all}
      selected={@section}
      on.select={router.push(value.address)}
    >
      view label(tab) { "{tab.title}" }
    </tabs.Tabs>
    <tabs.Panel id="desk" class="stack">children()</tabs.Panel>
  </main>
}
