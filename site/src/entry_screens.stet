// Where a cataloger adds a fragment or corrects one, beside a drawing that follows their typing.
import editing { Draft }
import router
import /share/entries { Entry }
import /share/fragments { Genre, Period }
import /share/groups { Group, Piece }
import /src/account
import /src/cataloging
import ./drawing/group_drawing { GroupDrawing }
import ./layout { Field, Shell }

view NewFragmentScreen() at "/fragments/new" in Shell {
  live is_cataloger = await Server.account.is_cataloger()

  <title>"Add a fragment"</title>
  <main class="flow">
    <h1>"Add a fragment"</h1>
    if @is_cataloger {
      <NewFragmentForm/>
    } else {
      <p>"Only catalogers can add to the catalog."</p>
    }
  </main>
}

view NewFragmentForm() {
  var draft = Draft<Entry>.blank()

  <form
    class="with-aside"
    edits={edit @draft}
    key={0}
    on.submit={
      id = await Server.cataloging.add(form)
      router.push("/fragments/{id}")
    }
  >
    <EntryFields entry={edit @draft} on.cancel={router.push("/fragments")}/>
  </form>
}

view EditFragmentScreen(id: Int) at "/fragments/{id}/edit" in Shell {
  live saved = await Server.cataloging.entry(id)
  var draft = Draft.of(@saved)

  <title>"Edit {@saved.details.number}"</title>
  <main class="flow">
    <h1>"Edit {@saved.details.number}"</h1>
    <form
      class="with-aside"
      edits={edit @draft}
      key={id}
      on.submit={
        await Server.cataloging.update(id, form)
        router.push("/fragments/{id}")
      }
    >
      <EntryFields entry={edit @draft} on.cancel={router.push("/fragments/{id}")}/>
    </form>
  </main>
}

view EntryFields(edit entry: Draft<Entry>, on.cancel) {
  <div>
    <div class="field-grid">
      <Field
        label="Museum number"
        value={edit @entry.details.number}
        placeholder="IM 55357"
        required
      />
      <Field label="Findspot" value={edit @entry.details.findspot} dir="auto"/>
      <label>
        "Period"
        <select value={edit @entry.details.period}>
          for period in Period.all { <option value={period.name}>{period.title}</option> }
        </select>
      </label>
      <label>
        "Genre"
        <select value={edit @entry.details.genre}>
          for genre in Genre.all { <option value={genre.name}>{genre.title}</option> }
        </select>
      </label>
    </div>
    <label>
      "Description" <textarea value={edit @entry.details.description} dir="auto"></textarea>
    </label>
    <fieldset>
      <legend>"Labels of the broken edges"</legend>
      <p class="muted">
        "Hold it with the writing upright. If a side has several, list them from the left or the top, as in “B, C”. Leave an unbroken side blank."
      </p>
      <div class="field-grid sides">
        <Field label="Top" value={edit @entry.labels.top}/>
        <Field label="Right" value={edit @entry.labels.right}/>
        <Field label="Bottom" value={edit @entry.labels.bottom}/>
        <Field label="Left" value={edit @entry.labels.left}/>
      </div>
    </fieldset>
    <Field label="Where it's kept (only catalogers see this)" value={edit @entry.shelf} dir="auto"/>
    <label>
      <input type="checkbox" checked={edit @entry.details.is_fragile}/>"It's especially fragile"
    </label>
    <footer class="row">
      <button class="primary">"Save"</button>
      <button type="button" on.click={on.cancel()}>"Cancel"</button>
    </footer>
  </div>
  <div class="cloth" inert>
    <GroupDrawing groups={[sketch(@entry.details.number.text(), @entry.labels.value())]}/>
  </div>
}

// Labels that don't make sense yet are left out, and saving says what's wrong with them.
fn sketch(number: Str, labels: entries.Labels?) -> Group {
  edges = (labels else entries.Labels {}).edges() catch _ { [] }
  Group {
    pieces: [Piece { id: 0, number: if number.is_blank() { "?" } else { number }, edges }],
    joins: [],
  }
}
