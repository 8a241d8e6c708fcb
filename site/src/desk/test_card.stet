// One test, with who asked for it, and the forms for whatever a cataloger can do with it now.
import calls
import locale
import widgets/toasts
import /share/fragments { Remarks }
import /share/results { EdgeRevisions, Verdict }
import /src/cards { Asker, Card }
import /src/deciding
import /src/history
import ../layout { Field }
import ../parts { Blockers, PersonName, TestName }

// The children go beside its name. `on.unsaved` says whether it holds a note that isn't saved yet.
// Once it has left its list, `why_gone` says so. Then `card` is out of date, and it's only there
// to save that note.
pub view TestCard(card: Card, children: view(), why_gone: Str? = none, on.unsaved: Bool) {
  var note = ""

  // These don't follow `card`, since a correction can't change which edges are in someone's hands.
  var card_revisions = card.edge_revisions
  live has_left = why_gone is not none
  live decision = calls.deciding_on(card.standing)
  live status = card.standing.status
  live is_open = @status.is_open and not card.askers.is_empty() and not @has_left

  // Once it has left, it stays until it's saved or discarded, even if the text is rubbed out.
  task report_note {
    run while not @has_left
    restart on @note.is_empty()

    on.unsaved(not @note.is_empty())
  }

  action save(verdict: Verdict?, note: Remarks, is_note_only: Bool) {
    skip if running

    title = card.test.title()
    if is_note_only {
      await Server.history.add_note(card.test.pair, note)
      toasts.show("Saved the note on {title}.", kind: :success)
    } else {
      chosen = verdict else fail calls.invalid("Choose a result.", field: "verdict")
      await Server.deciding.record(@decision.seen, @card_revisions, chosen, note) catch error {
        // Once they've been told of a shift, it doesn't stop their next result.
        if EdgeRevisions.from_refusal_code(error.code else "") is some(told) {
          @card_revisions = told
        }

        fail error
      }

      toasts.show("Recorded “{chosen.title}” for {title}.", kind: :success)
    }

    clear_note()
  }

  fn clear_note() {
    @note = ""
    on.unsaved(false)
  }

  <article class="card stack test" aria-label={card.test.title()} tabindex="-1">
    <div class="row">
      <h2><TestName test={card.test}/></h2>
      if not @has_left { <span class="end">children()</span> }
    </div>
    if why_gone is some(why) {
      <p class="warning" role="status">"{why}, but you can still save your note."</p>
    } else {
      <Askers askers={card.askers}/>
      <Blockers joins={card.blockers}/>
    }
    // The form outlasts any change to the test, and only the choice of a result starts over.
    <form key={card.test.pair} on.submit={save(form)}>
      if @is_open { <VerdictChoices key={card.standing.revision}/> }
      <label>
        "Handling note (only catalogers see this)"
        <textarea name="note" dir="auto" value={edit @note}></textarea>
      </label>
      <div class="row">
        if @is_open { <button class="primary screen-only">"Record result"</button> }
        <button class="screen-only" name="is_note_only" value="true">"Save note only"</button>
        if @has_left {
          <button type="button" class="ghost screen-only" on.click={clear_note()}>"Discard"</button>
        }
        if @is_open and card.rival_count > 0 {
          <small class="muted rivals">
            "A join will rule out {other_requests(card.rival_count)}."
          </small>
        }
      </div>
    </form>
    if card.has_result {
      <form
        key={card.standing.revision}
        on.submit={await Server.deciding.undo(@decision.seen, form)}
      >
        <Field label="Why is it being undone?" name="reason" dir="auto" required/>
        <div class="row">
          <button class="danger">"Undo this result"</button>
          if @status is :joined and card.rival_count > 0 {
            <small class="muted rivals">
              "Undoing it will restore {other_requests(card.rival_count)}."
            </small>
          }
        </div>
      </form>
    }
  </article>
}

fn other_requests(count: Int) -> Text { count.with_noun("other request", "other requests") }

view VerdictChoices() {
  <fieldset class="verdicts" name="verdict">
    <legend class="sr-only">"Result"</legend>
    for verdict in Verdict.all {
      <label>
        <input type="radio" name="verdict" value={verdict.name}/>{verdict.title}
      </label>
    }
  </fieldset>
}

view Askers(askers: [Asker]) {
  if askers.is_empty() { <p class="muted">"Nobody is asking for this test."</p> }
  <ol class="askers">
    for turn, asker in askers key turn {
      <li>
        <b><PersonName name={asker.name}/></b>
        <small class="muted">
          if turn == 0 {
            " asked first, "
          } else if askers[..turn].any(ahead => ahead.at > asker.at) {
            " changed to these edges later, having asked on "
          } else {
            " also asked, "
          }
          {locale.date_time(asker.at)}
        </small>
        <p class="prose" dir="auto">{asker.reason}</p>
      </li>
    }
  </ol>
}
