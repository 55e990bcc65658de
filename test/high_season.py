#!/usr/bin/env python3
# Runs the built server with far more boats than one dock has: 300 in the line, 30 parties that
# nobody fits, and 300 trips. Then it kills the server, and checks that the board comes back.
import http.cookiejar, json, os, subprocess, time, urllib.request, uuid

URL = os.environ["URL"]
BOATS = 300
browser = urllib.request.build_opener(urllib.request.HTTPCookieProcessor(http.cookiejar.CookieJar()))


def call(name, **arguments):
    headers = {"content-type": "application/json", "origin": URL, "idempotency-key": uuid.uuid4().hex}
    request = urllib.request.Request(f"{URL}/_calls/{name}", json.dumps(arguments).encode(), headers)
    with browser.open(request, timeout=30) as reply:
        return json.loads(reply.read() or "null")


def start():
    admin = {"ADMIN_EMAIL": "admin@example.com", "ADMIN_PASSWORD": "a-long-felucca-password"}
    server = subprocess.Popen([os.environ["PROGRAM"]], env=os.environ | admin, stderr=subprocess.DEVNULL)
    for _ in range(300):
        try:
            call("account/sign_in", email=admin["ADMIN_EMAIL"], password=admin["ADMIN_PASSWORD"])
            return server
        except OSError:
            time.sleep(0.1)
    server.kill()
    raise SystemExit("the server didn't start")


def add_party(people):
    call("parties/add", details={"guests": {}, "needs": {"people": people, "trip": "sunset"}})


def work_a_day():
    # Only every tenth boat has room for the parties that sail.
    for number in range(BOATS):
        listing = {"captain_name": f"Captain {number}", "boat_name": f"Boat {number}",
                   "seats": 12 if number % 10 == 9 else 4, "languages": ["arabic"], "trips": ["sunset"]}
        call("line/join", captain_id=call("fleet/add", listing=listing))
    for trip in range(300):
        add_party(10)
        offer = call("board/show")["parties"][0]["offer"]
        assert offer["captain_name"] == f"Captain {(trip * 10 + 9) % BOATS}", offer
        call("line/accept", seen=offer["standing"])
        call("line/come_back", seen=call("board/show")["voyages"][0]["standing"])
    for _ in range(30):
        add_party(50)


server = start()
try:
    work_a_day()
    board = call("board/show")
    small_boats = [f"Captain {number}" for number in range(BOATS) if number % 10 != 9]
    assert [place["listing"]["captain_name"] for place in board["line"][:270]] == small_boats
    assert [len(party["skipped"]) for party in board["parties"]] == [BOATS] * 30
    server.kill()
    server.wait()
    server = start()
    assert call("board/show") == board
finally:
    server.kill()
    server.wait()
