// One test, whatever its status, with the pieces drawn together and all that has been recorded.
import /share/fragments { Label }
import /share/pairs { Edge }
import /src/bench
import ../drawing/figure { Comparison }
import ../layout { Shell }
import ../parts { StatusBadge }
import ./fetch_list { FetchList }
import ./log_list { LogList }
import ./test_card { TestCard }

view TestScreen(
  one: Int = 0,
  one_edge: Label = "A",
  other: Int = 0,
  other_edge: Label = "A",
) at "/desk/test" in Shell {
  live found = await Server.bench.test(
    Edge { fragment: one, label: one_edge },
    Edge { fragment: other, label: other_edge },
  )
  live named = @found.test.test

  <title>{@named.title()}</title>
  <main class="flow">
    <h1>"{@named.first.number} with {@named.second.number}"</h1>
    <div class="with-aside">
      <div>
        <Comparison
          groups={@found.groups}
          edges={[@named.pair.first, @named.pair.second]}
          marks_mean="This test"
        />
        <TestCard key={@named.pair} shown={@found.test}>
          <StatusBadge status={@found.test.standing.status}/>
        </TestCard>
      </div>
      <div>
        <FetchList pieces={@found.to_fetch} errand={:test(@named.pair)}/>
        <LogList title="History" lines={@found.history}/>
      </div>
    </div>
  </main>
}
