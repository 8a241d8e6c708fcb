// One group's waiting tests, with the pieces to fetch for them. It prints as a worksheet.
import icons { Icon }
import /src/trays
import ../drawing/figure { Figure }
import ../layout { Shell }
import ./fetch_list { FetchList }
import ./log_list { LogList }
import ./test_cards { TestCards }

view TrayScreen(fragment: Int) at "/desk/trays/{fragment}" in Shell {
  live tray = await Server.trays.get(fragment)
  live edges = @tray.tests.flat_map(it => [it.card.test.pair.first, it.card.test.pair.second])
  live opened =
    @tray.group.pieces.first_where(it => it.id == fragment) else panic("it's in its group")

  // The browser's history keeps this, and a test may be waiting between two pieces of one group.
  <title>"Tray for {@opened.number}"</title>
  <main class="flow">
    <header>
      <hgroup>
        <h1>"Tray for {@tray.group.title()}"</h1>
        <p>"{@tray.tests.size.with_noun("test", "tests")} waiting"</p>
      </hgroup>
      <button class="screen-only" on.click={Window.print()}>
        <Icon name={icons.printer}/>"Print"
      </button>
    </header>
    <div class="with-aside pieces-first">
      <div>
        <FetchList pieces={@tray.to_fetch} errand={:tray(@tray.group.id())}/>
        <LogList title="Handling notes" lines={@tray.notes}/>
      </div>
      <div>
        <Figure groups={[@tray.group]} marked={@edges} marks_mean="To try"/>
        if @tray.tests.is_empty() {
          <div class="empty">
            <p>"Nothing is waiting for this group, so its pieces can go back."</p>
            <a href="/desk">"Choose another tray"</a>
          </div>
        }
        <TestCards tests={@tray.tests} why_gone="This test has left the tray"/>
      </div>
    </div>
  </main>
}
