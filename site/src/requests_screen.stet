// A scholar's own requests, and what has become of each.
import icons { Icon }
import locale
import widgets/dialog
import /share/pairs { NamedPair }
import /src/asking { OwnRequest }
import ./change_dialog { ChangeDialog }
import ./layout { Shell }
import ./parts { Blockers, PersonName, StatusBadge, TestName }

view RequestsScreen() at "/requests" in Shell {
  var changing: NamedPair? = none
  live requests = await Server.asking.mine()
  live untried = @requests.filter(it => it.tried_at is none)
  live tried = @requests
    .filter(it => it.tried_at is not none)
    .sorted_by(it => it.tried_at else it.asked_at)
    .reversed()

  <title>"My requests"</title>
  <main class="flow">
    <header>
      <hgroup>
        <h1>"My requests"</h1>
        <p>"No other scholar can see what you're waiting on."</p>
      </hgroup>
      <a class="button primary" href="/ask">"Ask for a test"</a>
    </header>
    if @requests.is_empty() {
      <div class="empty">
        <Icon name={icons.send}/>
        <p>"When you think that two fragments fit, ask for a test, and follow it here."</p>
      </div>
    } else {
      <dl class="stats">
        <div><dt>"Waiting"</dt><dd>{@requests.count(it => it.status is :waiting)}</dd></div>
        <div><dt>"Ruled out"</dt><dd>{@requests.count(it => it.status is :ruled_out)}</dd></div>
        <div>
          <dt>"Your joins"</dt><dd>{@requests.count(it => it.credit is some(:own))}</dd>
        </div>
      </dl>
      <div class="columns">
        <RequestList title="Not yet tried" requests={@untried} on.change_edges={@changing = value}/>
        <RequestList title="Tried" requests={@tried}/>
      </div>
    }
  </main>

  // It isn't in its request's row, which may go before the answer has come.
  if @changing is some(test) {
    <ChangeDialog key={test.pair} test={test} on.close={@changing = none}/>
  }
}

view RequestList(title: Str, requests: [OwnRequest], on.change_edges: NamedPair) {
  <section aria-label={title}>
    <h2>{title}</h2>
    if requests.is_empty() { <p class="muted">"There are none."</p> }
    <ul class="list requests">
      for request in requests key request.test.pair {
        <RequestRow request={request} on.change_edges={on.change_edges(request.test)}/>
      }
    </ul>
  </section>
}

view RequestRow(request: OwnRequest, on.change_edges) {
  action withdraw() {
    skip if running

    detail = "If anyone else has asked for {request.test.title()}, you'll lose your place to them."
    if await dialog.confirm(
      "Withdraw this request?",
      detail: detail,
      accept: "Withdraw it",
      is_destructive: true,
    ) {
      await Server.asking.withdraw(request.test.pair)
    }
  }

  <li tabindex="-1">
    <div>
      <p><TestName test={request.test}/></p>
      <p class="prose muted" dir="auto">{request.reason}</p>
      <Blockers joins={request.blockers}/>
      <small>
        <StatusBadge status={request.status}/>
        " " <span><Summary request={request}/></span>
      </small>
    </div>
    if request.tried_at is none {
      <span class="row">
        <button
          class="small"
          aria-label="Change edges of {request.test.title()}"
          on.click={on.change_edges()}
        >
          "Change edges"
        </button>
        <button class="small" aria-label="Withdraw {request.test.title()}" on.click={withdraw()}>
          "Withdraw"
        </button>
      </span>
    }
  </li>
}

view Summary(request: OwnRequest) {
  day = locale.moment_date(request.tried_at else request.asked_at)

  match request.credit {
    some(:own) => "Credited to you, {day}"
    some(:other(name)) => {
      "Credited to " <PersonName name={name}/>", who asked before you, {day}"
    }
    none => if request.tried_at is none { "Asked {day}" } else { "Tried {day}" }
  }
}
