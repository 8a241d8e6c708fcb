// Small pieces that several screens show.
import icons { Icon }
import /share/fragments { Details }
import /share/names
import /share/pairs { NamedEdge, NamedPair }
import /share/results { Join, Status, Verdict }

pub view PersonName(name: Str) { <bdi>{names.contained(name)}</bdi> }

pub view EdgeLink(named: NamedEdge) {
  <span class="edge">
    <a href="/fragments/{named.edge.fragment}">{named.number}</a>" edge {named.edge.label}"
  </span>
}

pub view TestName(test: NamedPair) {
  <EdgeLink named={test.first}/>
  <span class="muted">" with "</span>
  <EdgeLink named={test.second}/>
}

// Says which joins rule a test out.
pub view Blockers(joins: [Join]) {
  for join in joins key join.test.pair {
    <p class="blocker danger">"Ruled out by the join of {join.test.title()}."</p>
  }
}

pub view StatusBadge(status: Status) {
  <span class="badge {tone_of(status)}">{status.title}</span>
}

table tone_of(status: Status) -> Literal {
  :waiting   => "primary"
  :uncertain => "warning"
  :ruled_out => "danger"
  :mismatch  => "neutral"
  :joined    => "success"
}

pub view VerdictBadge(verdict: Verdict) {
  <StatusBadge status={results.status_of(verdict, false)}/>
}

pub view FragileBadge() {
  <span class="badge warning"><Icon name={icons.feather}/>"Fragile"</span>
}

pub fn provenance(details: Details) -> Text {
  parts: List<Text> = [details.period.title, details.genre.title, details.findspot]
  parts.filter(part => not part.is_blank()).join(" · ")
}
