// Where a scholar picks two edges, sees how they'd sit together, and asks for the test.
import icons { Icon }
import router
import widgets/toasts
import ../../share/fragments { Remarks }
import ../../src/asking
import ../../src/catalog
import ./drawing/figure { Comparison }
import ./edge_picker { EdgePicker }
import ./layout { Shell }
import ./photograph { Photograph }
import ./trial { Trial, TrialAlert }

// The choices are kept in the address, so that a fragment's screen can link to one of its edges.
view AskScreen(
  edit one: Int? = none,
  edit one_edge: Text = "",
  edit other: Int? = none,
  edit other_edge: Text = "",
) at "/ask" in Shell {
  live first = await Server.catalog.record_if_any(@one)
  live second = await Server.catalog.record_if_any(@other)
  live trial = Trial(@first, @one_edge, @second, @other_edge)
  live obstacle: Text? = if @one is not none and @one == @other {
    "Choose two different fragments."
  } else {
    @trial.obstacle
  }

  action send(reason: Remarks) {
    skip if running

    chosen = @trial.pair else return
    await Server.asking.propose(chosen.first, chosen.second, reason)
    toasts.show("Your request is with the desk.", kind: :success)
    router.push("/requests")
  }

  <title>"Ask for a test"</title>
  <main class="flow">
    <header>
      <hgroup>
        <h1>"Ask for a test"</h1>
        <p>
          "Only the catalogers see your request. If it joins, whoever asked first gets the credit."
        </p>
      </hgroup>
    </header>
    <div class="with-aside aside-first">
      <form on.submit={send(form)}>
        <EdgePicker name="First" record={@first} id={edit @one} label={edit @one_edge}/>
        <EdgePicker name="Second" record={@second} id={edit @other} label={edit @other_edge}/>
        <TrialAlert obstacle={@obstacle} joins={@trial.joins}/>
        <label>
          "Why might they join?"
          <textarea
            name="reason"
            dir="auto"
            placeholder="The hand, the clay, a line that runs on…"
          ></textarea>
        </label>
        <button class="primary" disabled={@trial.pair is none or @obstacle is not none}>
          "Send request"
        </button>
      </form>
      <div>
        if @first is none and @second is none {
          <div class="empty cloth">
            <Icon name={icons.puzzle}/>
            <p>"The pieces that you choose are drawn here."</p>
          </div>
        }
        <Comparison groups={@trial.groups} edges={@trial.edges} marks_mean="To try"/>
        <div class="previews">
          if @first is some(record) { <Photograph key={record.id} record={record}/> }
          if @second is some(record) { <Photograph key={record.id} record={record}/> }
        </div>
      </div>
    </div>
  </main>
}
