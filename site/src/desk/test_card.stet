// One test, with who asked for it, and the forms for whatever a cataloger can do with it now.
import calls
import locale
import widgets/toasts
import /share/fragments { Remarks }
import /share/results { Verdict }
import /src/bench { Asker, BenchTest }
import /src/deciding
import ../layout { Field }
import ../parts { Blockers, TestName }

// The children go beside its name.
pub view TestCard(shown: BenchTest, children: view()) {
  live decision = calls.deciding_on(shown.standing)
  live status = shown.standing.status

  action record(verdict: Verdict, note: Remarks) {
    skip if running

    title = shown.test.title()
    await Server.deciding.record(@decision.seen, verdict, note)
    toasts.show("Recorded “{verdict.title}” for {title}.", kind: :success)
  }

  <article class="card stack test" aria-label={shown.test.title()} tabindex="-1">
    <div class="row">
      <h2><TestName test={shown.test}/></h2>
      <span class="end">children()</span>
    </div>
    <Askers askers={shown.askers}/>
    <Blockers joins={shown.blockers}/>
    if @status.is_open and not shown.askers.is_empty() {
      <form key={shown.standing.revision} on.submit={record(form)}>
        <ResultFields/>
        <div class="row">
          <button class="primary screen-only">"Record result"</button>
          if shown.rival_count > 0 {
            <small class="muted rivals">
              "A join will rule out {other_requests(shown.rival_count)}."
            </small>
          }
        </div>
      </form>
    }
    if shown.has_result {
      <form
        key={shown.standing.revision}
        on.submit={await Server.deciding.undo(@decision.seen, form)}
      >
        <Field label="Why is it being undone?" name="reason" dir="auto" required/>
        <div class="row">
          <button class="danger">"Undo this result"</button>
          if @status is :joined and shown.rival_count > 0 {
            <small class="muted rivals">
              "Undoing it will restore {other_requests(shown.rival_count)}."
            </small>
          }
        </div>
      </form>
    }
  </article>
}

fn other_requests(count: Int) -> Text { count.with_noun("other request", "other requests") }

view ResultFields() {
  <fieldset class="verdicts" name="verdict">
    <legend class="sr-only">"Result"</legend>
    for verdict in Verdict.all {
      <label>
        <input type="radio" name="verdict" value={verdict.name} required/>{verdict.title}
      </label>
    }
  </fieldset>
  <label>
    "Handling note (only catalogers see this)" <textarea name="note" dir="auto"></textarea>
  </label>
}

view Askers(askers: [Asker]) {
  if askers.is_empty() { <p class="muted">"Nobody is asking for this test."</p> }
  <ol class="askers">
    for place, asker in askers key place {
      <li>
        <b>{asker.name}</b>
        <small class="muted">
          if place == 0 { " asked first, " } else { " also asked, " }
          {locale.date_time(asker.at)}
        </small>
        <p class="prose" dir="auto">{asker.reason}</p>
      </li>
    }
  </ol>
}
