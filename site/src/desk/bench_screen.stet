// One cataloger's bench: its pieces, and every waiting test that involves them. It prints as a
// worksheet.
import icons { Icon }
import locale
import /share/names
import /src/fetching { Fetch }
import /src/benches { BenchGroup, Need }
import ../layout { Shell }
import ../parts { FragileBadge, PersonName, TestName }
import ./addresses
import ./fetch_list { FetchGroup, by_group }
import ./log_list { LogList }
import ./move_buttons { PutBackButton, TakeOutButton, TakeOverButton, title_of }
import ./test_cards { TestCards }
import ./place_views { Keeper }

view BenchScreen(owner_id: Text) at "/desk/benches/{owner_id}" in Shell {
  live found = await Server.benches.get(owner_id)
  live is_own = @found.owner.is_me
  live piece_count = @found.groups.sum(group => group.pieces.size)

  <title>"{names.in_plain_text(@found.owner.name)}’s bench"</title>
  <main class="flow">
    <header>
      <hgroup>
        <h1><PersonName name={@found.owner.name}/>"’s bench"</h1>
        <p>"{@piece_count.with_noun("piece", "pieces")} out"</p>
      </hgroup>
      <button class="screen-only" on.click={Window.print()}>
        <Icon name={icons.printer}/>"Print"
      </button>
    </header>
    <div class="with-aside pieces-first">
      <div>
        <section class="pieces">
          <h2>"Pieces"</h2>
          if @found.groups.is_empty() {
            <p class="muted">"Nothing is on this bench. " <a href="/desk">"Choose a tray"</a></p>
          }
          for group in @found.groups { <GroupOnBench group={group} is_own={@is_own}/> }
        </section>
        <LogList title="Handling notes" lines={@found.notes}/>
      </div>
      <div>
        <section class="ready">
          <h2>"Ready to try"</h2>
          if @found.ready.is_empty() {
            <p class="muted">"No waiting test has both of its fragments here."</p>
          }
          <TestCards tests={@found.ready} why_gone="This test is no longer ready to try here"/>
        </section>
        <section class="needs">
          <h2>"Needs more pieces"</h2>
          if @found.needs.is_empty() {
            <p class="muted">"No waiting test has just one of its fragments here."</p>
          }
          <NeedCards needs={@found.needs} to_fetch={@found.to_fetch} is_own={@is_own}/>
        </section>
      </div>
    </div>
  </main>
}

view GroupOnBench(group: BenchGroup, is_own: Bool) {
  <FetchGroup pieces={group.pieces} is_on_bench={true}>
    <div class="row">
      if group.waiting_count == 0 {
        <span class="badge success waiting">"Can go back"</span>
      } else {
        <span class="badge primary waiting">
          {group.waiting_count.with_noun("waiting test", "waiting tests")}
        </span>
      }
      <span class="row end">
        if not is_own { <TakeOverButton group={group.pieces}/> }
        <PutBackButton group={group.pieces} waiting_count={group.waiting_count}/>
      </span>
    </div>
  </FetchGroup>
}

view NeedCards(needs: [Need], to_fetch: [Fetch], is_own: Bool) {
  live groups = by_group(to_fetch)
  live group_ids = Map.of(to_fetch, it => (it.id, it.group_id))
  live needed = needs.map(it => @group_ids.get(it.missing) else panic("it's a piece to fetch"))

  for i, need in needs key need.test.pair {
    missing = @groups.get(@needed[i]) else panic("it has that piece")
    <NeedCard
      need={need}
      missing={missing}
      is_repeat={@needed[..i].has(@needed[i])}
      is_own={is_own}
    />
  }
}

view NeedCard(need: Need, missing: [Fetch], is_repeat: Bool, is_own: Bool) {
  <article class="card stack need" aria-label="Pieces for {need.test.title()}">
    <div class="row">
      <h3><TestName test={need.test}/></h3>
      <a class="end screen-only" href={addresses.of_test(need.test_code)}>"See them together"</a>
    </div>
    <small class="muted">"First asked {locale.date_time(need.asked_at)}"</small>
    if is_repeat and missing.size > max_repeated_rows {
      <BriefGroup pieces={missing}/>
    } else {
      <FetchGroup pieces={missing}/>
    }
    // A move brings the group to my bench, so it's no help to a test on a colleague's.
    if is_own {
      <div class="row screen-only">
        if missing[0].place.bench is none {
          <TakeOutButton
            class="small"
            aria-label="Take out {title_of(missing)}"
            errand={:group(need.missing)}
            pieces={missing}
          />
        } else {
          <TakeOverButton group={missing}/>
        }
      </div>
    }
  </article>
}

// A large group may be needed by hundreds of tests, so only the first gives each piece a row.
const max_repeated_rows = 8

view BriefGroup(pieces: [Fetch]) {
  live fragile = pieces.filter(it => it.is_fragile).map(it => copy it.number)

  <div class="fetch joined brief">
    <h3>"These {pieces.size} are joined"</h3>
    <p>{pieces.map(it => copy it.number).join(", ")}</p>
    if not @fragile.is_empty() { <p><FragileBadge/>" {@fragile.join(", ")}"</p> }
    <p class="place">
      <Keeper place={pieces[0].place}/>" · Shelves and trips are listed above"
    </p>
  </div>
}
