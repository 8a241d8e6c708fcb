// What a scholar does and sees. `proposal`, `withdrawal` and `change_of` make a call without
// sending it.
import calls { ExportCall }
import server/scenarios { TestClient }
import ../../share/fragments { Remarks }
import ../../share/results { Status }
import ../asking { OwnRequest }
import ./shorthand { edges_of, pair_of }

pub fn proposal(test: Str, reason: Str = "") -> ExportCall<()> {
  (one, other) = edges_of(test)
  Server.asking.propose(one, other, Remarks.of(reason) else panic("too long"))
}

pub fn ask(scholar: TestClient, test: Str, reason: Str = "") {
  scholar.send(proposal(test, reason))
}

pub fn withdrawal(test: Str) -> ExportCall<()> { Server.asking.withdraw(pair_of(test)) }

pub fn withdraw_from(scholar: TestClient, test: Str) { scholar.send(withdrawal(test)) }

pub fn change_of(from: Str, to: Str) -> ExportCall<()> {
  (one, other) = edges_of(to)
  Server.asking.change_edges(pair_of(from), one, other)
}

pub fn change(scholar: TestClient, from: Str, to: Str) { scholar.send(change_of(from, to)) }

pub fn request_for(scholar: TestClient, test: Str) -> OwnRequest {
  requests = scholar.send(Server.asking.mine())
  requests.first_where(it => it.test.pair == pair_of(test)) else panic("not asked for")
}

pub fn statuses(scholar: TestClient, tests: [Str]) -> List<Status> {
  tests.map(test => request_for(scholar, test).status)
}
