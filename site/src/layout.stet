// What the screens share.
import avatar { Avatar }
import icons { Icon }
import router
import widgets/dialog
import widgets/toasts
import /share/names
import /src/account
import /src/trays
import ./sign_in { SignInAgain }
import ./parts { PersonName }

// Goes around every screen, including the sign-in form.
pub view Layout(children: view()) {
  <title>"Join Desk"</title>
  if Server.session_ended { <SignInAgain/> }

  // An invisible screen keeps its typing and its scroll position.
  <div class.signed-out={Server.session_ended}>children()</div>

  // The last title wins, and the screen's may be private.
  if Server.session_ended { <title>"Sign in again"</title> }
}

// Goes around the screens that need an account.
pub view Shell(children: view()) in Layout {
  live name = await Server.account.my_name()
  live is_cataloger = await Server.account.is_cataloger()

  task live { await Server.follow_changes() }

  <div class="shell">
    <header>
      <a class="brand" href="/"><Icon name={icons.puzzle}/>"Join Desk"</a>
      <nav>
        <a href="/" aria-current={current("")}><Icon name={icons.blocks}/>"Groups"</a>
        <a href="/fragments" aria-current={current("fragments")}>
          <Icon name={icons.library}/>"Catalog"
        </a>
        <a href="/requests" aria-current={current("requests")}>
          <Icon name={icons.send}/>"My requests"
        </a>
        if @is_cataloger { <DeskLink/> }
      </nav>
      <div class="row">
        <a class="account" href="/account" aria-label="Your account">
          <Avatar name={names.contained(@name)}/>
          <span class="wide-only"><PersonName name={@name}/></span>
        </a>
        // This waits for unfinished saves itself, and holds even if the tab is closed meanwhile.
        <button class="ghost small" on.click={Server.sign_out("/")}>"Sign out"</button>
      </div>
    </header>
    children()
  </div>
  <dialog.ConfirmDialog/>
  <toasts.ToastList/>
}

view DeskLink() {
  live waiting_count = Server.trays.waiting_count()

  <a href="/desk" aria-current={current("desk")}>
    <Icon name={icons.inbox}/>
    <span>
      "Desk"
      if @waiting_count is some(count) and count > 0 {
        " " <span class="badge primary">{count}</span>
      }
    </span>
  </a>
}

fn current(section: Str) -> Literal? {
  if (router.segments().first() else "") == section { "page" } else { none }
}

// An input and its label. If what's typed is refused, Stet puts the reason after the label, inside
// the div.
pub view Field(label: Str, ...input) {<div><label>{label} <input .../></label></div>}
