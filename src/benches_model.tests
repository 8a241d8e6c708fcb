// Plays long runs of random requests, results and moves against the server, some of them from
// screens that are out of date. After each step it compares the benches with a slow model that's
// written from NOTES.md's rules for places, moves and benches.
import random
import server/scenarios { TestClient }
import ../share/fragments { FragmentId }
import ../share/pairs { Pair }
import ../share/places { Errand, SeenPiece }
import ../share/results { Verdict }
import ./benches
import ./fetching { Fetch }
import ./history
import ./main { play }
import ./moving
import ./trays
import ./helpers/accounts { invited, joined }
import ./helpers/decisions { decide, take_back }
import ./helpers/desks { open_shelved_desk }
import ./helpers/model { ModelTest, ends_of, model_group, model_status, model_waiting, siblings }
import ./helpers/moves { seen_for }
import ./helpers/requests { ask, change, withdraw_from }

const piece_count = 6

// These can make a ring, and two of them are between the same two fragments.
const candidates: List<Str> = [
  "1A-2A", "1A-3A", "2B-3B", "1B-3C", "1C-2C",
  "3B-4A", "4B-5A", "2D-5B", "5C-6A", "4C-6A",
]

data Person { client: TestClient, id: Text, name: Text }

// The piece `id` went to the bench of the person numbered `to`, or else to the store.
data ModelMove { id: FragmentId, from: Int?, to: Int?, mover: Int }

// `line` has the tests that are asked for, oldest first.
data Model { tests: List<ModelTest>, line: List<Pair> = [], moves: List<ModelMove> = [] }

fn Model.holder(self, id: FragmentId) -> Int? { @moves.last_where(it => it.id == id)?.to }

fn Model.waiting_with(self, pieces: [FragmentId]) -> List<Pair> {
  waiting = @line.filter(pair => model_waiting(@tests).has(pair))
  waiting.filter(pair => ends_of(pair).any(id => pieces.has(id)))
}

fn Model.pieces_for(self, errand: Errand) -> List<FragmentId> {
  named: List<FragmentId> = match errand {
    :tray(id) => [id] + @waiting_with(model_group(@tests, id)).flat_map(ends_of)
    :test(pair) => ends_of(pair)
    :group(id) => [id]
  }

  Set.of(named.flat_map(id => model_group(@tests, id))).keys().sorted()
}

// Asks for, withdraws, decides or undoes one test.
fn change_test(edit model: Model, edit rng: random.Rng, desk: TestClient, scholar: TestClient) {
  at = rng.below(model.tests.size)
  test = copy model.tests[at]
  pair = test.pair()
  if test.verdict is not none {
    take_back(desk, test.name)
    model.tests[at].verdict = none
  } else if test.askers.is_empty() {
    scenarios.wait(1s)
    ask(scholar, test.name)
    model.tests[at].askers = [0]
    model.line.push(pair)
  } else if rng.below(4) == 0 {
    withdraw_from(scholar, test.name)
    model.tests[at].askers = []
    model.line.retain(it => it != pair)
  } else {
    verdict = [Verdict.join, :join, :join, :mismatch, :uncertain][rng.below(5)]
    are_together = model.holder(pair.first.fragment) == model.holder(pair.second.fragment)
    is_allowed = model_status(model.tests, test) is :waiting and (are_together or verdict != :join)
    expect is_allowed != (decide(desk, test.name, verdict) fails _)
    if is_allowed { model.tests[at].verdict = verdict }
  }
}

// A request whose edges are changed keeps its turn on the benches.
fn change_edges(edit model: Model, edit rng: random.Rng, scholar: TestClient) {
  from = rng.below(model.tests.size)
  to = siblings(model.tests, from).first_where(it => it != from) else return
  turn = model.line.find(model.tests[from].pair()) else return
  if model.tests[from].verdict is not none or not model.tests[to].askers.is_empty() { return }
  change(scholar, model.tests[from].name, model.tests[to].name)
  model.tests[from].askers = []
  model.tests[to].askers = [0]
  model.line[turn] = model.tests[to].pair()
}

type Kind = take_out | take_over | put_back

// A button as a screen drew it, and the model as it was then.
data Press { kind: Kind, errand: Errand, seen: List<SeenPiece>, then: Model }

fn draw_press(model: Model, edit rng: random.Rng, desk: TestClient) -> Press {
  (kind, id) =
    ([Kind.take_out, :take_over, :put_back, :put_back][rng.below(4)], 1 + rng.below(piece_count))
  errands: List<Errand> = [
    :group(id),
    :tray(id),
    :test(model.tests[rng.below(model.tests.size)].pair()),
  ]
  errand = errands[if kind is :take_out { rng.below(3) } else { 0 }]
  Press { kind, errand, seen: seen_for(desk, errand), then: model }
}

fn make_move(edit model: Model, press: Press, people: [Person], who: Int) {
  ids = model.pieces_for(press.errand)
  is_fresh = ids == press.then.pieces_for(press.errand)
    and not model.moves[press.then.moves.size..].any(it => ids.has(it.id))
  is_colleagues = ids.any(id => model.holder(id) is some(holder) and holder != who)
  told = press.then.waiting_with(ids).size
  is_allowed = is_fresh and match press.kind {
    :take_out => not is_colleagues
    :take_over => is_colleagues
    :put_back => model.holder(ids[0]) is not none and model.waiting_with(ids).size <= told
  }

  reply = people[who].client.post_call(match (press.kind, press.errand) {
    (:take_over, :group(id)) => Server.moving.take_over(id, press.seen)
    (:put_back, :group(id)) => Server.moving.put_back(id, press.seen, told)
    else => Server.moving.take_out(press.errand, press.seen)
  })

  expect reply.status() == if is_allowed { 200 } else { 400 }
  to = if press.kind is :put_back { none } else { some(who) }
  for id in ids.filter(it => is_allowed and model.holder(it) != to) {
    model.moves.push(ModelMove { id, from: model.holder(id), to, mover: who })
  }
}

fn name_of(people: [Person], who: Int?) -> Text? { who.map(it => copy people[it].name) }

fn check_pieces(model: Model, people: [Person], pieces: [Fetch]) {
  for piece in pieces {
    expect piece.place.bench?.name == name_of(people, model.holder(piece.id))
    expect piece.place.trips == model.moves.count(it => it.id == piece.id and it.from is none)
    expect piece.shelf == "Drawer {piece.id}" and piece.is_fragile == (piece.id == 5)
  }
}

fn check_bench(model: Model, people: [Person], who: Int) {
  shown = people[0].client.send(Server.benches.get(people[who].id))
  here = List.filled_by(piece_count, i => i + 1).filter(id => model.holder(id) == who)
  groups = Set.of(here.map(id => model_group(model.tests, id))).keys()
  expect shown.groups.map(group => group.pieces.map(it => it.id)) == groups
  expect shown.groups.map(it => Int(it.waiting_count))
    == groups.map(group => Int(model.waiting_with(group).size))
  check_pieces(model, people, shown.groups.flat_map(group => group.pieces) + shown.to_fetch)

  waiting = model.waiting_with(here)
  expect shown.ready.map(it => it.card.test.pair)
    == waiting.filter(pair => ends_of(pair).all(id => here.has(id)))
  expect shown.needs.map(it => it.test.pair)
    == waiting.filter(pair => not ends_of(pair).all(id => here.has(id)))
  missing = waiting.flat_map(ends_of).filter(id => not here.has(id))
  expect shown.needs.map(it => it.missing) == missing
  expect shown.to_fetch.map(it => it.id)
    == Set.of(missing.flat_map(id => model_group(model.tests, id))).keys()

  listed = people[0].client.send(Server.benches.list()).in_use
  expect listed.filter(it => it.owner.id == people[who].id).map(it => it.piece_count)
    == if here.is_empty() { List<Int>() } else { [Int(here.size)] }
}

fn check_desk(model: Model, people: [Person]) {
  for who in 0..people.size { check_bench(model, people, who) }
  for card in people[0].client.send(Server.trays.list(50)).trays {
    pieces = model.pieces_for(:tray(card.group.id()))
    expect card.has_piece_out == pieces.any(id => model.holder(id) is not none)
  }

  for id in 1..=piece_count {
    check_pieces(model, people, people[0].client.send(Server.trays.get(id)).to_fetch)
    moves = people[0].client.send(Server.history.file(id)).moves
    expect moves.map(it => [it.from, it.to, some(it.cataloger)])
      == model.moves.filter(it => it.id == id).reversed().map(it => {
        [name_of(people, it.from), name_of(people, it.to), name_of(people, it.mover)]
      })

    expect model_group(model.tests, id).all(other => model.holder(other) == model.holder(id))
  }
}

fn cataloger(name: Str) -> Person {
  (client, id) = invited(name, :cataloger)
  Person { client, id, name }
}

test "places, trips and benches match a plain model" with scenarios {
  set_time_limit(5m)
  seed = each(1..=6)
  play(() => {
    (desk, ann) = (open_shelved_desk(piece_count), joined("ann"))
    people = [cataloger("omar"), cataloger("huda")]
    var rng = random.new(seed)
    var model = Model { tests: candidates.map(name => ModelTest { name }) }
    for _ in 0..80 {
      change_test(edit model, edit rng, desk, ann)
      press = draw_press(model, edit rng, desk)
      change_edges(edit model, edit rng, ann)

      // Others may get in before the press arrives.
      if rng.below(3) == 0 {
        change_test(edit model, edit rng, desk, ann)
        sooner = draw_press(model, edit rng, desk)
        make_move(edit model, sooner, people, rng.below(2))
      }

      make_move(edit model, press, people, rng.below(2))
      check_desk(model, people)
    }

    expect model.moves.any(it => it.from is not none and it.to is not none)
  })
}
