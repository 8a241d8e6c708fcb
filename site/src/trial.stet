// What a scholar's choice of edges comes to, whether they're asking or changing a request.
import /share/groups { Group }
import /share/pairs { Edge, Pair }
import /share/results { Join }
import /src/catalog { Record }
import ./parts { TestName }

// `joins` have taken one of the `edges`, and an `obstacle` says why they can't be asked for.
pub data Trial {
  edges: List<Edge>,
  pair: Pair?,
  groups: List<Group>,
  joins: List<Join>,
  obstacle: Text?,
}

pub fn Trial.new(first: Record?, first_label: Str, second: Record?, second_label: Str) -> Trial {
  edges = chosen_edge(first, first_label) + chosen_edge(second, second_label)
  pair = if edges is [a, b] { Pair.between(a, b) } else { none }
  joins = joins_at(first, first_label) + joins_at(second, second_label)
  tried = (first?.tried else []).first_where(it => it.test.pair == pair)
  obstacle: Text? = if joins.any(join => join.test.pair == pair) {
    "These edges are already joined."
  } else {
    tried.map(it => "These edges have already been tried, and the result was “{it.verdict.title}”.")
  }

  Trial { edges, pair, groups: groups_of(first, second), joins, obstacle }
}

pub view TrialAlert(obstacle: Text?, joins: [Join]) {
  if obstacle is some(reason) {
    <p class="alert danger" role="status">{reason}</p>
  } else if not joins.is_empty() {
    <TakenWarning joins={joins}/>
  }
}

view TakenWarning(joins: [Join]) {
  <div class="alert warning" role="status">
    <div>
      for join in joins key join.test.pair {
        <p>"Already joined: " <TestName test={join.test}/></p>
      }
      <p>"You can still ask, but your request will be ruled out unless that's undone."</p>
    </div>
  </div>
}

// This is empty until the label is one of the fragment's.
fn chosen_edge(record: Record?, label: Str) -> List<Edge> {
  found = record else return []
  chosen = found.edges.filter(state => state.edge.label == label)
  chosen.map(state => Edge { fragment: found.id, label: state.edge.label })
}

fn joins_at(record: Record?, label: Str) -> List<Join> {
  found = record else return []
  found.edges.filter(state => state.edge.label == label).filter_map(state => copy state.join)
}

fn groups_of(first: Record?, second: Record?) -> List<Group> {
  groups = [first, second].filter_map(record => record?.group)
  if groups is [a, b] and a.id() == b.id() { [a] } else { groups }
}
