// One fragment: how it lies in its group, what each edge joins, and what else has been tried.
import icons { Icon }
import locale
import /share/fragments { FragmentId }
import /share/pairs { Edge }
import /src/account
import /src/catalog { EdgeState, Record, Tried }
import /src/history
import ./desk/addresses
import ./desk/log_list { LogList }
import ./desk/place_views { MoveList, PlaceAndTrips }
import ./drawing/figure { Figure }
import ./layout { Shell }
import ./parts { EdgeLink, FragileBadge, PersonName, TestName, VerdictBadge, provenance }
import ./photograph { Photograph, PhotographButtons }

view FragmentScreen(id: Int) at "/fragments/{id}" in Shell {
  live record = await Server.catalog.record(id)
  live is_cataloger = await Server.account.is_cataloger()
  live details = @record.details

  <title>{@details.number}</title>
  <main class="flow">
    <header>
      <hgroup>
        <h1>
          {@details.number} if @details.is_fragile { " " <FragileBadge/> }
        </h1>
        <p>{provenance(@details)}</p>
      </hgroup>
      if @is_cataloger { <a class="button" href="/fragments/{id}/edit">"Edit"</a> }
      <a class="button primary" href="/ask?one={id}">"Ask for a test"</a>
    </header>
    <div class="with-aside">
      <div>
        <Figure groups={[@record.group]} current={id}/>
        <p class="prose" dir="auto">{@details.description}</p>
        <Photograph record={@record}/>
        if @is_cataloger { <DeskFile record={@record}/> }
      </div>
      <div>
        <section>
          <h2>"Broken edges"</h2>
          <ul class="list edges">
            for state in @record.edges key state.edge.label { <EdgeRow id={id} state={state}/> }
          </ul>
        </section>
        if not @record.tried.is_empty() {
          <section>
            <h2>"Also tried"</h2>
            <ul class="list tried">
              for tried in @record.tried key tried.test.pair { <TriedRow tried={tried}/> }
            </ul>
          </section>
        }
      </div>
    </div>
  </main>
}

// What only catalogers see.
view DeskFile(record: Record) {
  live found = Server.history.file(record.id)

  file = @found else return

  <div class="card stack">
    <div class="row">
      <Icon name={icons.lock}/>
      <div>
        <span>
          if file.shelf.is_blank() {
            "No shelf is recorded for it."
          } else {
            "Kept in {file.shelf}"
          }
        </span>
        <PlaceAndTrips place={file.place}/>
      </div>
      <a class="end" href={addresses.of_tray(record.id)}>"Open its tray"</a>
    </div>
    <PhotographButtons record={record}/>
    <LogList title="From the desk's log" lines={file.lines}/>
    <MoveList moves={file.moves}/>
  </div>
}

view EdgeRow(id: FragmentId, state: EdgeState) {
  <li>
    <span class="edge-label" class.joined={state.join is not none}>{state.edge.label}</span>
    if state.join is some(join) {
      other = if join.test.first.edge.fragment == id { join.test.second } else { join.test.first }
      <div>
        <span>"Joins " <EdgeLink named={other}/></span>
        <small>
          "Credited to " <PersonName name={join.credit}/>", {locale.moment_date(join.at)}"
        </small>
      </div>
    } else {
      <div>"Free" <small>"On the {state.edge.side.name} side"</small></div>
      <a
        class="button small"
        href="/ask?one={id}&one_edge={state.edge.label}"
        aria-label="Propose a join for edge {state.edge.label}"
      >
        "Propose a join"
      </a>
    }
  </li>
}

view TriedRow(tried: Tried) {
  <li>
    <div>
      <span><TestName test={tried.test}/></span>
      <small><VerdictBadge verdict={tried.verdict}/>" {locale.moment_date(tried.at)}"</small>
    </div>
  </li>
}
