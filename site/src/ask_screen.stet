// Where a scholar picks two edges, sees how they'd sit together, and asks for the test.
import icons { Icon }
import router
import widgets/toasts
import ../../share/fragments { Remarks }
import ../../share/groups { Group }
import ../../share/pairs { Edge, Pair }
import ../../src/asking
import ../../src/catalog { Record }
import ./drawing/figure { Comparison }
import ./edge_picker { EdgePicker }
import ./layout { Shell }
import ./parts { TestName }
import ./photograph { Photograph }
import ../../share/results { Join }

// The choices are kept in the address, so that a fragment's screen can link to one of its edges.
view AskScreen(
  edit one: Int? = none,
  edit one_edge: Text = "",
  edit other: Int? = none,
  edit other_edge: Text = "",
) at "/ask" in Shell {
  live first = await Server.catalog.record_if_any(@one)
  live second = await Server.catalog.record_if_any(@other)
  live edges = chosen_edge(@first, @one_edge) + chosen_edge(@second, @other_edge)
  live pair = if @edges is [a, b] { Pair.between(a, b) } else { none }
  live tried = (@first?.tried else []).first_where(it => it.test.pair == @pair)
  live joins = joins_at(@first, @one_edge) + joins_at(@second, @other_edge)
  live obstacle: Text? = if @one is not none and @one == @other {
    "Choose two different fragments."
  } else if @joins.any(join => join.test.pair == @pair) {
    "These edges are already joined."
  } else {
    @tried.map(
      it => "These edges have already been tried, and the result was “{it.verdict.title}”."
    )
  }

  action send(reason: Remarks) {
    skip if running

    chosen = @pair else return
    await Server.asking.propose(chosen.first, chosen.second, reason)
    toasts.show("Your request is with the desk.", kind: :success)
    router.push("/requests")
  }

  <title>"Ask for a test"</title>
  <main class="flow">
    <header>
      <hgroup>
        <h1>"Ask for a test"</h1>
        <p>
          "Only the catalogers see your request. If it joins, whoever asked first gets the credit."
        </p>
      </hgroup>
    </header>
    <div class="with-aside aside-first">
      <form on.submit={send(form)}>
        <EdgePicker name="First" record={@first} id={edit @one} label={edit @one_edge}/>
        <EdgePicker name="Second" record={@second} id={edit @other} label={edit @other_edge}/>
        if @obstacle is some(reason) {
          <p class="alert danger" role="status">{reason}</p>
        } else if not @joins.is_empty() {
          <TakenWarning joins={@joins}/>
        }
        <label>
          "Why might they join?"
          <textarea
            name="reason"
            dir="auto"
            placeholder="The hand, the clay, a line that runs on…"
          ></textarea>
        </label>
        <button class="primary" disabled={@pair is none or @obstacle is not none}>
          "Send request"
        </button>
      </form>
      <div>
        if @first is none and @second is none {
          <div class="empty cloth">
            <Icon name={icons.puzzle}/>
            <p>"The pieces that you choose are drawn here."</p>
          </div>
        }
        <Comparison groups={groups_of(@first, @second)} edges={@edges} marks_mean="To try"/>
        <div class="previews">
          if @first is some(record) { <Photograph key={record.id} record={record}/> }
          if @second is some(record) { <Photograph key={record.id} record={record}/> }
        </div>
      </div>
    </div>
  </main>
}

view TakenWarning(joins: [Join]) {
  <div class="alert warning" role="status">
    <div>
      for join in joins key join.test.pair {
        <p>"Already joined: " <TestName test={join.test}/></p>
      }
      <p>"You can still ask, but your request will be ruled out unless that's undone."</p>
    </div>
  </div>
}

// This is empty until the label is one of the fragment's.
fn chosen_edge(record: Record?, label: Str) -> List<Edge> {
  found = record else return []
  chosen = found.edges.filter(state => state.edge.label == label)
  chosen.map(state => Edge { fragment: found.id, label: state.edge.label })
}

fn joins_at(record: Record?, label: Str) -> List<Join> {
  found = record else return []
  found.edges.filter(state => state.edge.label == label).filter_map(state => copy state.join)
}

fn groups_of(first: Record?, second: Record?) -> List<Group> {
  groups = [first, second].filter_map(record => record?.group)
  if groups is [a, b] and a.id() == b.id() { [a] } else { groups }
}
