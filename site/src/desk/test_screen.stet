// One test, whatever its status, with the pieces drawn together and all that has been recorded.
import /src/test_page
import ../drawing/figure { Comparison }
import ../layout { Shell }
import ../parts { StatusBadge }
import ./fetch_list { FetchList }
import ./log_list { LogList }
import ./test_card { TestCard }

// Its address and its title stay in the browser's history, so neither names the fragments.
view TestScreen(code: Text) at "/desk/tests/{code}" in Shell {
  live found = await Server.test_page.by_code(code)
  live named = @found.card.test

  <title>"A test at the desk"</title>
  <main class="flow">
    <h1>"{@named.first.number} with {@named.second.number}"</h1>
    <div class="with-aside">
      <div>
        <Comparison
          groups={@found.groups}
          edges={[@named.pair.first, @named.pair.second]}
          marks_mean="This test"
        />
        <TestCard key={@named.pair} card={@found.card}>
          <StatusBadge status={@found.card.standing.status}/>
        </TestCard>
      </div>
      <div>
        <FetchList pieces={@found.to_fetch} errand={:test(@named.pair)}/>
        <LogList title="History" lines={@found.history}/>
      </div>
    </div>
  </main>
}
