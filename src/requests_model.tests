// Plays long runs of random requests and results against the server, and after each one compares
// statuses, credit, groups and trays with the slow model in helpers/model.tests.
import random
import server/scenarios { TestClient }
import ../share/fragments { FragmentId }
import ../share/pairs { Pair }
import ../share/results { Verdict }
import ./asking
import ./fetching { Fetch }
import ./history
import ./main { play }
import ./trays
import ./helpers/accounts { joined }
import ./helpers/decisions { decide, open_test, take_back, write_note }
import ./helpers/desks { open_shelved_desk }
import ./helpers/model { ModelTest, ends_of, model_group, model_status, model_waiting, siblings }
import ./helpers/requests { ask, change, withdraw_from }

// Few edges, so that the tests often compete for one, and enough to make a ring.
const candidates: List<Str> = [
  "1A-2A", "1A-3A", "2A-3A", "1B-2B", "2B-3B",
  "3B-4A", "1B-4A", "4B-5A", "1A-5A", "2C-5B",
]

const names = ["ann", "bo", "cy"]

// How many other requests a join of this pair would rule out.
fn model_rivals(tests: [ModelTest], pair: Pair) -> Int {
  var after = List<ModelTest>()
  for test in tests {
    after.push(if test.pair() == pair { ModelTest { ..test, verdict: :join } } else { copy test })
  }

  after.count(it => {
    not it.askers.is_empty()
      and model_status(after, it) is :ruled_out
      and model_status(tests, it) is not :ruled_out
  })
}

// Takes one step on the server, and on the model if SPEC.md allows it.
fn step(
  edit tests: List<ModelTest>,
  edit rng: random.Rng,
  desk: TestClient,
  scholars: [TestClient],
) {
  (at, who) = (rng.below(tests.size), rng.below(scholars.size))
  is_open = model_status(tests, tests[at]) is :waiting | :uncertain
  edit test = tests[at]
  match rng.below(8) {
    0..=2 => {
      is_allowed = test.verdict is none and not test.askers.has(who)
      written = if who == 0 { copy test.name } else { test.edges().reversed().join("-") }
      expect is_allowed != (ask(scholars[who], written) fails _)
      if is_allowed { test.askers.push(who) }
    }
    3 => {
      is_allowed = test.verdict is none
      expect is_allowed != (withdraw_from(scholars[who], test.name) fails _)
      if is_allowed { test.askers.retain(asker => asker != who) }
    }
    4..=6 => {
      verdict = [Verdict.join, :join, :mismatch, :uncertain][rng.below(4)]
      is_allowed = is_open and not test.askers.is_empty()
      expect is_allowed != (decide(desk, test.name, verdict) fails _)
      if is_allowed { test.verdict = verdict }
    }
    else => {
      expect (test.verdict is none) == (take_back(desk, test.name) fails _)
      test.verdict = none
    }
  }
}

// Tries to change a request's edges, mostly to others of the same fragments.
fn change_step(edit tests: List<ModelTest>, edit rng: random.Rng, scholars: [TestClient]) {
  (from, who) = (rng.below(tests.size), rng.below(scholars.size))
  near = siblings(tests, from)
  to = if rng.below(4) == 0 { rng.below(tests.size) } else { near[rng.below(near.size)] }
  is_allowed = tests[from].askers.has(who)
    and tests[from].verdict is none
    and (to == from
      or (near.has(to) and tests[to].verdict is none and not tests[to].askers.has(who)))
  expect is_allowed != (change(scholars[who], tests[from].name, tests[to].name) fails _)
  if is_allowed and to != from {
    tests[from].askers.retain(asker => asker != who)
    tests[to].askers.push(who)
  }
}

fn check_scholar(tests: [ModelTest], scholar: TestClient, who: Int) {
  sent = scholar.send(Server.asking.mine())
  expected = tests.filter(it => it.askers.has(who))
  expect sent.size == expected.size
  for test in expected {
    request = sent.first_where(it => it.test.pair == test.pair()) else panic("it's missing")
    expect request.status == model_status(tests, test)
    expect (request.credit == some(:own)) == (test.verdict == :join and test.askers[0] == who)
  }
}

fn check_trays(tests: [ModelTest], desk: TestClient) {
  waiting = model_waiting(tests)
  listed = desk.send(Server.trays.list(50)).trays
  for pair in waiting {
    expect listed.any(it => ends_of(pair).any(id => it.group.has(id)))
  }

  // No tray is listed if another that's listed has all of its tests.
  contents = listed.map(it => waiting.filter(pair => ends_of(pair).any(id => it.group.has(id))))
  for own in contents {
    expect not own.is_empty() and contents.count(other => own.all(pair => other.has(pair))) == 1
  }

  for fragment in 1..=5 {
    (tray, group) = (desk.send(Server.trays.get(fragment)), model_group(tests, fragment))
    expected = waiting.filter(pair => ends_of(pair).any(id => group.has(id)))
    expect tray.group.pieces.map(piece => piece.id) == group
    expect tray.tests.map(it => it.card.test.pair).sorted() == expected
    for card in tray.tests.map(it => copy it.card) {
      expect card.rival_count == model_rivals(tests, card.test.pair)
    }

    expect listed.all(it => not it.group.has(fragment) or it.test_count == expected.size)

    lifted = check_fetched(tests, tray.to_fetch, [fragment] + expected.flat_map(ends_of))
    for card in listed.filter(it => it.group.has(fragment)) {
      expect card.fetch_count == lifted.size and card.is_fragile == lifted.has(5)
    }

    notes = lifted
      .flat_map(id => desk.send(Server.history.file(id)).lines)
      .filter(line => not line.note.is_blank())
    expect tray.notes.map(line => copy line.id).sorted()
      == Set.of(notes.map(line => copy line.id)).keys().sorted()
  }

  for test in tests {
    opened = open_test(desk, test.name)
    expect opened.card.askers.map(it => copy it.name) == test.askers.map(who => Text(names[who]))
    _ = check_fetched(tests, opened.to_fetch, ends_of(test.pair()))
  }
}

// The named fragments' groups are fetched whole and in turn. Returns their pieces.
fn check_fetched(tests: [ModelTest], to_fetch: [Fetch], named: [FragmentId]) -> List<FragmentId> {
  lifted = Set.of(named.flat_map(id => model_group(tests, id))).keys()
  expect to_fetch.map(it => it.id) == lifted
  expect to_fetch.all(it => it.shelf == "Drawer {it.id}" and it.is_fragile == (it.id == 5))
  expect to_fetch.all(it => it.group_id == model_group(tests, it.id)[0])
  lifted
}

test "statuses, credit, groups and trays match a plain model" with scenarios {
  set_time_limit(5m)
  seed = each(1..=6)
  play(() => {
    (desk, scholars) = (open_shelved_desk(5), names.map(name => joined(name)))
    var rng = random.new(seed), tests = candidates.map(name => ModelTest { name })
    for turn in 0..120 {
      step(edit tests, edit rng, desk, scholars)
      change_step(edit tests, edit rng, scholars)

      // The model takes no notice of a note.
      test = candidates[turn / 5 % candidates.size]
      if turn % 5 == 0 { write_note(desk, test, "Flaking") }
      for who, scholar in scholars { check_scholar(tests, scholar, who) }
      check_trays(tests, desk)
    }
  })
}
