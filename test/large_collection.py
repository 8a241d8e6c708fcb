#!/usr/bin/env python3
# Fills the built server with a large collection, and checks that each screen's query gives the right
# totals. It prints how long each took, and fails if one takes over five seconds.
import http.client, json, os, subprocess, tempfile, threading, time, uuid
from concurrent.futures import ThreadPoolExecutor

FRAGMENTS = int(os.environ.get("FRAGMENTS", 3000))
CHAIN = 200  # The first fragments make one long group, and the rest of the first half are in twos.
NEVER_SHIFTED = {"first": 0, "second": 0}
PORT = int(os.environ["PORT"])
connections = threading.local()
cookie = ""


def call(name, **arguments):
    global cookie
    if not hasattr(connections, "own"):
        connections.own = http.client.HTTPConnection("127.0.0.1", PORT, timeout=60)
    headers = {
        "content-type": "application/json",
        "cookie": cookie,
        "idempotency-key": str(uuid.uuid4()),
        "origin": f"http://127.0.0.1:{PORT}",
    }
    connections.own.request("POST", f"/_calls/{name}", json.dumps(arguments), headers)
    reply = connections.own.getresponse()
    body = reply.read()
    assert reply.status == 200, (name, reply.status, body)
    cookie = reply.getheader("set-cookie", cookie).split(";")[0]
    return json.loads(body)


def timed(name, **arguments):
    began = time.monotonic()
    result = call(name, **arguments)
    took = time.monotonic() - began
    print(f"{name} {took * 1000:.0f} ms")
    assert took < 5, f"{name} is too slow"
    return result


def add(number):
    details = {"number": f"IM {number}", "findspot": "Nippur", "description": "Barley rations. " * 20}
    labels = {"top": "A", "right": "B", "bottom": "C", "left": "D"}
    call("cataloging/add", entry={"details": details, "labels": labels})


def ask(one, label, other, other_label):
    first, second = {"fragment": one, "label": label}, {"fragment": other, "label": other_label}
    call("asking/propose", one=first, other=second, reason="")
    return {"first": first, "second": second}


def join_to_next(fragment):
    seen = {"pair": ask(fragment, "B", fragment + 1, "D"), "status": "waiting", "revision": 0}
    call("deciding/record", seen=seen, card_revisions=NEVER_SHIFTED, verdict="join", note="A tight fit.")


def wait_until_up():
    for _ in range(300):
        try:
            return http.client.HTTPConnection("127.0.0.1", PORT).connect()
        except OSError:
            time.sleep(0.1)


def check():
    half = FRAGMENTS // 2
    joined = [*range(1, CHAIN), *range(CHAIN + 1, half, 2)]
    with ThreadPoolExecutor(8) as pool:
        list(pool.map(add, range(FRAGMENTS)))
        list(pool.map(join_to_next, joined))
        list(pool.map(lambda one: ask(one, "C", one + half, "A"), range(1, half + 1)))

    assert timed("overview/get", page=1)["join_count"] == len(joined)
    assert timed("catalog/list", query={})["total"] == FRAGMENTS
    assert timed("catalog/list", query={"search": "barley nippur"})["total"] == FRAGMENTS
    assert timed("catalog/suggest", typed="im 12")[0]["details"]["number"] == "IM 12"
    assert len(timed("catalog/record", id=1)["group"]["pieces"]) == CHAIN
    assert len(timed("asking/mine")) == len(joined) + half
    assert timed("trays/waiting_count") == half
    assert timed("trays/list", limit=24)["tray_count"] == 1 + (half - CHAIN) // 2
    assert len(timed("trays/get", fragment=1)["tests"]) == CHAIN
    assert timed("register/list", query={})["total"] == len(joined) + half
    assert timed("history/log", query={"search": "tight"})["total"] == len(joined)


# Many trays each have a test with the long group, and so fetch all of it.
def check_neighbors():
    lone = range(FRAGMENTS // 2 + CHAIN + 1, FRAGMENTS // 2 + 2 * CHAIN + 1)
    with ThreadPoolExecutor(8) as pool:
        list(pool.map(lambda other: ask(1, "A", other, "C"), lone))

    trays = timed("trays/list", limit=FRAGMENTS)["trays"]
    neighbors = [tray for tray in trays if tray["group"]["pieces"][0]["id"] in lone]
    assert [tray["fetch_count"] for tray in neighbors] == [1 + CHAIN + 2] * CHAIN
    assert len(timed("trays/get", fragment=lone[0])["to_fetch"]) == 1 + CHAIN + 2

    pair = ask(2, "A", lone[0], "B")
    timed("history/add_note", pair=pair, note="ش" * 2000)
    opened = timed("test_page/by_edges", one=pair["first"], other=pair["second"])
    assert len(opened["to_fetch"]) == CHAIN + 1 and len(opened["history"]) == 1


# Many requests name one edge, so each is a rival of all the others.
def check_crowd():
    rivals = [(other, label) for other in range(1, FRAGMENTS) for label in "ABC"]
    with ThreadPoolExecutor(8) as pool:
        list(pool.map(lambda rival: ask(*rival, FRAGMENTS, "D"), rivals))

    # They wait, are ruled out by a join, and are restored.
    pair = {"first": {"fragment": 1, "label": "A"}, "second": {"fragment": FRAGMENTS, "label": "D"}}
    count = read_crowd(pair)
    assert count > FRAGMENTS
    seen = {"pair": pair, "status": "waiting", "revision": 0}
    timed("deciding/record", seen=seen, card_revisions=NEVER_SHIFTED, verdict="join", note="")
    assert read_crowd(pair) == 0
    timed("deciding/undo", seen={"pair": pair, "status": "joined", "revision": 1}, reason="No.")
    assert read_crowd(pair) == count

    # One of them is changed to another edge, and back.
    elsewhere = {**pair, "second": {"fragment": FRAGMENTS, "label": "B"}}
    timed("asking/change_edges", pair=pair, one=pair["first"], other=elsewhere["second"])
    assert read_crowd(pair) == count - 1
    timed("asking/change_edges", pair=elsewhere, one=pair["first"], other=pair["second"])


# Times every query that reads requests, and returns how many of the crowd are on the tray.
def read_crowd(pair):
    timed("asking/mine")
    timed("trays/list", limit=24)
    timed("register/list", query={"search": "im"})
    opened = timed("test_page/by_edges", one=pair["first"], other=pair["second"])
    assert opened["card"]["rival_count"] > 0
    cards = [listed["card"] for listed in timed("trays/get", fragment=FRAGMENTS)["tests"]]
    crowd = [card for card in cards if card["test"]["pair"]["second"] == pair["second"]]
    assert all(card["rival_count"] >= len(crowd) - 1 for card in crowd)
    return len(crowd)


def as_seen(pieces):
    return [{"id": piece["id"], "move_count": piece["place"]["move_count"]} for piece in pieces]


# The crowded tray brings nearly the whole collection to one bench. The long group then goes back,
# so that hundreds of tests need it, and comes out again.
def check_bench():
    pieces = call("trays/get", fragment=FRAGMENTS)["to_fetch"]
    assert len(pieces) > FRAGMENTS - 10
    timed("moving/take_out", errand={"tray": FRAGMENTS}, seen=as_seen(pieces))
    benches = timed("benches/list")
    assert [bench["piece_count"] for bench in benches["in_use"]] == [len(pieces)]
    assert all(tray["has_piece_out"] for tray in timed("trays/list", limit=FRAGMENTS)["trays"])
    timed("trays/get", fragment=FRAGMENTS)

    bench = timed("benches/get", owner_id=benches["own_id"])
    assert len(bench["ready"]) + len(bench["needs"]) == call("trays/waiting_count")
    chain = bench["groups"][0]
    seen, waiting = as_seen(chain["pieces"]), chain["waiting_count"]
    timed("moving/put_back", fragment=1, seen=seen, told_waiting=waiting)

    bench = timed("benches/get", owner_id=benches["own_id"])
    assert len(bench["needs"]) == waiting and len(bench["to_fetch"]) == CHAIN
    timed("moving/take_out", errand={"group": 1}, seen=as_seen(bench["to_fetch"]))
    file = timed("history/file", id=1)
    assert file["place"]["trips"] == 2 and len(file["moves"]) == 3


with tempfile.TemporaryDirectory() as data:
    admin = {"ADMIN_EMAIL": "admin@example.com", "ADMIN_PASSWORD": "a-long-password"}
    settings = {**os.environ, **admin, "DATA": f"{data}/data"}
    with open(f"{data}/log", "w") as log:
        server = subprocess.Popen([os.environ["PROGRAM"]], env=settings, stdout=log, stderr=log)
    try:
        wait_until_up()
        call("account/sign_in", email=admin["ADMIN_EMAIL"], password=admin["ADMIN_PASSWORD"])
        check()
        check_neighbors()
        check_crowd()
        check_bench()
    finally:
        server.terminate()
        server.wait()
