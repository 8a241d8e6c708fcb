// Where a scholar picks two edges, sees how they'd sit together, and asks for the test.
import icons { Icon }
import router
import widgets/toasts
import /share/fragments { Remarks }
import /src/asking
import /src/catalog { Record }
import ./drawing/figure { Comparison }
import ./edge_picker { EdgePicker }
import ./layout { Shell }
import ./photograph { Photograph }
import ./trial { Trial, TrialAlert }

// A fragment's screen can link to one of its edges. What's chosen here stays out of the address,
// since the browser's history outlasts a sign-out.
view AskScreen(one: Int? = none, one_edge: Text = "") at "/ask" in Shell {
  live start = await Server.catalog.record_if_any(one)

  <title>"Ask for a test"</title>
  <AskForm key={(@start?.id, one_edge)} start={@start} start_edge={one_edge}/>
}

view AskForm(start: Record?, start_edge: Text) {
  var one = start?.id
  var one_edge = start_edge
  var other: Int? = none
  var other_edge = ""
  live first_found = Server.catalog.record_if_any(@one)
  live second_found = Server.catalog.record_if_any(@other)
  live first: Record? = if @one == start?.id { start } else { @first_found else none }
  live second: Record? = @second_found else none
  live trial = Trial(@first, @one_edge, @second, @other_edge)
  live obstacle: Text? = if @one is not none and @one == @other {
    "Choose two different fragments."
  } else {
    @trial.obstacle
  }

  action send(reason: Remarks) {
    skip if running

    chosen = @trial.pair else return
    await Server.asking.propose(chosen.first, chosen.second, reason)
    toasts.show("Your request is with the desk.", kind: :success)
    router.push("/requests")
  }

  <main class="flow">
    <header>
      <hgroup>
        <h1>"Ask for a test"</h1>
        <p>
          "Only the catalogers see your request. If it joins, whoever asked first gets the credit."
        </p>
      </hgroup>
    </header>
    <div class="with-aside aside-first">
      // Otherwise a browser may fill the fields in again after Back, whoever is signed in by then.
      <form autocomplete="off" on.submit={send(form)}>
        <EdgePicker name="First" record={@first} id={edit @one} label={edit @one_edge}/>
        <EdgePicker name="Second" record={@second} id={edit @other} label={edit @other_edge}/>
        <TrialAlert obstacle={@obstacle} joins={@trial.joins}/>
        <label>
          "Why might they join?"
          <textarea
            name="reason"
            dir="auto"
            placeholder="The hand, the clay, a line that runs on…"
          ></textarea>
        </label>
        <button class="primary" disabled={@trial.pair is none or @obstacle is not none}>
          "Send request"
        </button>
      </form>
      <div>
        if @first is none and @second is none {
          <div class="empty cloth">
            <Icon name={icons.puzzle}/>
            <p>"The pieces that you choose are drawn here."</p>
          </div>
        }
        <Comparison groups={@trial.groups} edges={@trial.edges} marks_mean="To try"/>
        <div class="previews">
          if @first is some(record) { <Photograph key={record.id} record={record}/> }
          if @second is some(record) { <Photograph key={record.id} record={record}/> }
        </div>
      </div>
    </div>
  </main>
}
