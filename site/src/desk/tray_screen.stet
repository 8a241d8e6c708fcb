// One group's waiting tests, with the pieces to fetch for them. It prints as a worksheet.
import icons { Icon }
import /src/bench
import ../drawing/figure { Figure }
import ../layout { Shell }
import ./fetch_list { FetchList }
import ./log_list { LogList, address_of }
import ./test_card { TestCard }

view TrayScreen(fragment: Int) at "/desk/trays/{fragment}" in Shell {
  live tray = await Server.bench.tray(fragment)
  live edges = @tray.tests.flat_map(it => [it.test.pair.first, it.test.pair.second])

  <title>"Tray for {@tray.group.title()}"</title>
  <main class="flow">
    <header>
      <hgroup>
        <h1>"Tray for {@tray.group.title()}"</h1>
        <p>"{@tray.tests.size.with_noun("test", "tests")} waiting"</p>
      </hgroup>
      <button class="screen-only" on.click={Window.print()}>
        <Icon name={icons.printer}/>"Print"
      </button>
    </header>
    <div class="with-aside">
      <div>
        <Figure groups={[@tray.group]} marked={@edges} marks_mean="To try"/>
        if @tray.tests.is_empty() {
          <div class="empty">
            <p>"Nothing is waiting for this group, so its pieces can go back."</p>
            <a href="/desk">"Choose another tray"</a>
          </div>
        }
        for test in @tray.tests key test.test.pair {
          <TestCard shown={test}>
            <a class="screen-only" href={address_of(test.test.pair)}>"See them together"</a>
          </TestCard>
        }
      </div>
      <div>
        <FetchList pieces={@tray.to_fetch} own_group={@tray.group.id()}/>
        <LogList title="Handling notes" lines={@tray.notes}/>
      </div>
    </div>
  </main>
}
