#!/usr/bin/env python3
# Runs the built server with far more boats than one dock has: 300 in the line, 30 parties that
# nobody fits, and 300 trips. Then it kills the server, and checks that the board comes back. Last,
# it fills the day's logbook with corrections, and reads it,
# and shares out the largest group among 150 more boats, behind the 300 that are skipped.
# By then all but one of those have stepped away, and they return after another restart.
# Its argument is the number of corrections. slow/long_logbook.sh makes far more.
import datetime, http.cookiejar, json, os, subprocess, sys, time, urllib.request, uuid

URL = os.environ["URL"]
BOATS = 300
CORRECTIONS = int(sys.argv[1]) if len(sys.argv) > 1 else 100
browser = urllib.request.build_opener(urllib.request.HTTPCookieProcessor(http.cookiejar.CookieJar()))


def call(name, **arguments):
    headers = {"content-type": "application/json", "origin": URL, "idempotency-key": uuid.uuid4().hex}
    request = urllib.request.Request(f"{URL}/_calls/{name}", json.dumps(arguments).encode(), headers)
    with browser.open(request, timeout=30) as reply:
        return json.loads(reply.read() or "null")


def start():
    admin = {"ADMIN_EMAIL": "admin@example.com", "ADMIN_PASSWORD": "a-long-felucca-password"}
    server = subprocess.Popen([os.environ["PROGRAM"]], env=os.environ | admin, stderr=subprocess.DEVNULL)
    for _ in range(300):
        try:
            call("account/sign_in", email=admin["ADMIN_EMAIL"], password=admin["ADMIN_PASSWORD"])
            return server
        except OSError:
            time.sleep(0.1)
    server.kill()
    raise SystemExit("the server didn't start")


def party_of(people):
    return {"guests": {}, "needs": {"people": people, "trip": "sunset"}}


def add_party(people):
    return call("parties/add", details=party_of(people))


def longest(name):
    return name.ljust(60, "𞸀")  # as many bytes as a name can have


def captain_name(number):
    return longest(f"Captain {number} ")


def line_up(number, seats, trip):
    listing = {"captain_name": captain_name(number), "boat_name": longest(f"Boat {number} "),
               "seats": seats, "languages": ["arabic"], "trips": [trip]}
    call("line/join", captain_id=call("fleet/add", listing=listing))


def work_a_day():
    # Only every tenth boat has room for the parties that sail.
    for number in range(BOATS):
        line_up(number, 12 if number % 10 == 9 else 4, "sunset")
    for trip in range(300):
        add_party(10)
        offer = call("board/show")["parties"][0]["offer"]
        assert offer["captain_name"] == captain_name((trip * 10 + 9) % BOATS), offer
        call("line/accept", seen=offer["standing"])
        call("line/come_back", seen=call("board/show")["voyages"][0]["standing"])
    for _ in range(30):
        add_party(50)


# Each correction makes a new offer, which skips the 270 small boats.
def fill_the_logbook():
    for party in call("board/show")["parties"]:
        call("parties/remove", number=party["number"])
    number = add_party(10)
    for count in range(CORRECTIONS):
        change = {"was": party_of(10 + count % 2), "now": party_of(11 - count % 2)}
        call("parties/update", number=number, details=change)


# Makes each query that a steward's screens do. The script may run past midnight in Aswan.
def read_everything():
    for query in ["account/me", "board/show", "fleet/list", "line/my_standing", "people/list"]:
        call(query)
    call("parties/forecast", needs=party_of(10)["needs"])
    today = datetime.date.fromisoformat(call("logbook/summary")["today"])
    days = [str(today - datetime.timedelta(days=1)), str(today)]
    totals = [call("logbook/summary", day=day)["totals"] for day in days]
    sums = [sum(day[figure] for day in totals) for figure in ["parties", "trips", "passengers"]]
    assert sums == [331, 300, 3000], sums
    for captain_id in [None, call("fleet/list")[0]["id"]]:
        pages = [call("logbook/entries", day=day, captain_id=captain_id) for day in days]
        assert max(len(page["entries"]) for page in pages) > 0
    assert call("logbook/entries", captain_id="nobody")["entries"] == []


# One captain holds an offer, and so has to stay.
def step_everyone_away():
    for place in call("board/show")["line"]:
        if "offered_party" not in place:
            call("line/step_away", seen=place["standing"])


# Returns the board once a few of the boatloads have sailed, and one has been called off.
def share_out_a_group():
    for number in range(BOATS, BOATS + 150):
        line_up(number, 2, "sehel")
    needs = {"people": 300, "trip": "sehel", "group": {"smallest_boatload": 2}}
    assert [load["people"] for load in call("parties/forecast", needs=needs)["boatloads"]] == [2] * 150
    call("parties/add", details={"guests": {}, "needs": needs})
    for boatload in call("board/show")["parties"][-1]["group"]["boatloads"][:10]:
        call("line/accept", seen=boatload["standing"])
    call("line/call_off", seen=call("board/show")["voyages"][0]["standing"])
    board = call("board/show")
    card = board["parties"][-1]
    assert [card["group"][place] for place in ["sailed", "offered", "waiting", "left"]] == [18, 280, 0, 2]
    assert len(card["skipped"]) == BOATS
    assert sum("stepped_away" in skip["reasons"] for skip in card["skipped"]) == BOATS - 1
    assert len(call("logbook/entries")["entries"]) > 0
    return board


def return_everyone(board):
    call("parties/remove", number=board["parties"][-1]["number"])
    for place in board["line"]:
        if "away_since" in place:
            call("line/return_to_place", seen=place["standing"])
    line = call("board/show")["line"]
    assert [place["turn"] for place in line] == [place["turn"] for place in board["line"]]
    assert not any("away_since" in place for place in line)


server = start()
try:
    work_a_day()
    board = call("board/show")
    small_boats = [captain_name(number) for number in range(BOATS) if number % 10 != 9]
    assert [place["listing"]["captain_name"] for place in board["line"][:270]] == small_boats
    assert [len(party["skipped"]) for party in board["parties"]] == [BOATS] * 30
    server.kill()
    server.wait()
    server = start()
    assert call("board/show") == board
    fill_the_logbook()
    read_everything()
    step_everyone_away()
    board = share_out_a_group()
    server.kill()
    server.wait()
    server = start()
    assert call("board/show") == board
    return_everyone(board)
finally:
    server.kill()
    server.wait()
