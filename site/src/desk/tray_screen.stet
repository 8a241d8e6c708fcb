// One group's waiting tests, with the pieces to fetch for them. It prints as a worksheet.
import icons { Icon }
import /share/pairs { Pair }
import /src/bench { BenchTest }
import ../drawing/figure { Figure }
import ../layout { Shell }
import ./fetch_list { FetchList }
import ./log_list { LogList, address_of }
import ./test_card { TestCard }

view TrayScreen(fragment: Int) at "/desk/trays/{fragment}" in Shell {
  live tray = await Server.bench.tray(fragment)
  live edges = @tray.tests.flat_map(it => [it.test.pair.first, it.test.pair.second])

  // A test with an unsaved note keeps its card, even once it has left the tray.
  var with_notes = Map<Pair, BenchTest>()
  live waiting = Set.of(@tray.tests.map(it => it.test.pair))
  live left = @with_notes.values().filter(it => not @waiting.has(it.test.pair))

  // This is the server's order, so such a card stays where it was.
  live cards = (@tray.tests + @left).sorted_by(it => (it.test.first.edge, it.askers[0].at))

  fn set_unsaved(test: BenchTest, is_unsaved: Bool) {
    pair = test.test.pair
    if is_unsaved == @with_notes.has(pair) { return }  // Each card reports as it appears.
    if is_unsaved { @with_notes[pair] = test } else { _ = @with_notes.swap_remove(pair) }
  }

  <title>"Tray for {@tray.group.title()}"</title>
  <main class="flow">
    <header>
      <hgroup>
        <h1>"Tray for {@tray.group.title()}"</h1>
        <p>"{@tray.tests.size.with_noun("test", "tests")} waiting"</p>
      </hgroup>
      <button class="screen-only" on.click={Window.print()}>
        <Icon name={icons.printer}/>"Print"
      </button>
    </header>
    <div class="with-aside pieces-first">
      <div>
        <FetchList pieces={@tray.to_fetch} errand={:tray(@tray.group.id())}/>
        <LogList title="Handling notes" lines={@tray.notes}/>
      </div>
      <div>
        <Figure groups={[@tray.group]} marked={@edges} marks_mean="To try"/>
        if @tray.tests.is_empty() {
          <div class="empty">
            <p>"Nothing is waiting for this group, so its pieces can go back."</p>
            <a href="/desk">"Choose another tray"</a>
          </div>
        }
        for test in @cards key test.test.pair {
          <TestCard
            shown={test}
            has_left={not @waiting.has(test.test.pair)}
            on.unsaved={set_unsaved(test, value)}
          >
            <a class="screen-only" href={address_of(test.test.pair)}>"See them together"</a>
          </TestCard>
        }
      </div>
    </div>
  </main>
}
