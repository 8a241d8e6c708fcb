// Where a scholar chooses other edges for one of their requests.
import widgets/dialog
import widgets/toasts
import /share/pairs { NamedEdge, NamedPair }
import /src/asking
import /src/catalog { Record }
import ./drawing/figure { Comparison }
import ./edge_picker { EdgeChoices }
import ./trial { Trial, TrialAlert }

pub view ChangeDialog(test: NamedPair, on.close) {
  var one = test.first
  var other = test.second
  live first = Server.catalog.record(test.pair.first.fragment)
  live second = Server.catalog.record(test.pair.second.fragment)
  live trial = Trial(@first, @one.edge.label, @second, @other.edge.label)

  fn save() {
    (chosen_one, chosen_other) = (@one, @other)
    await Server.asking.change_edges(test.pair, chosen_one.edge, chosen_other.edge)
    if (chosen_one, chosen_other) != (test.first, test.second) {
      toasts.show(
        "Your request is now for {chosen_one.title()} with {chosen_other.title()}.",
        kind: :success,
      )
    }

    on.close()
  }

  <dialog.Dialog class="change" aria-label="Change edges" on.close={on.close()}>
    <h2>"Change edges"</h2>
    <p class="muted">
      "Your request for {test.title()} keeps its reason and its date. "
      "For the credit, you'll lose your place, and go behind anyone who has asked for the new edges."
    </p>
    <form on.submit={await save()}>
      <FragmentEdges record={@first} chosen={edit @one}/>
      <FragmentEdges record={@second} chosen={edit @other}/>
      <TrialAlert obstacle={@trial.obstacle} joins={@trial.joins}/>
      <footer>
        <button type="button" on.click={on.close()}>"Cancel"</button>
        <button class="primary" disabled={@trial.obstacle is not none}>"Change request"</button>
      </footer>
    </form>
    <Comparison groups={@trial.groups} edges={@trial.edges} marks_mean="To try"/>
  </dialog.Dialog>
}

view FragmentEdges(record: Record?, edit chosen: NamedEdge) {
  <div class="picker">
    <b>{@chosen.number}</b>
    if record is some(found) {
      <EdgeChoices
        name={@chosen.number}
        record={found}
        chosen={@chosen.edge.label}
        on.choose={@chosen.edge.label = value}
      />
    }
  </div>
}
