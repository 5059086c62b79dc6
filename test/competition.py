#!/usr/bin/env python3
"""Runs a competition through the built program, and checks the spec's rules against its downloads.

It has hundreds of entries and dozens of judges, or with --largest, all that the limits allow.
"""
import csv, io, json, os, random, re, socketserver, subprocess, sys, threading, time
import urllib.error, urllib.request
from collections import defaultdict, namedtuple
from concurrent.futures import ThreadPoolExecutor
from itertools import takewhile

IS_LARGEST = "--largest" in sys.argv
ENTRIES, JUDGES, CATEGORIES, PANEL = (2000, 300, 200, 10) if IS_LARGEST else (500, 80, 40, 3)
MIN, MAX = 6, 12
STYLES = [f"Style {n}" for n in range(CATEGORIES)]
SESSIONS = [f"Round {n}" for n in range(20)]
SETTINGS = {"name": "Spring Cup", "categories": STYLES, "min_flight": MIN, "max_flight": MAX,
            "panel_size": PANEL, "max_spread": 7}
PASSWORD = "a good password"
Person = namedtuple("Person", "id token number name email")
rng = random.Random(1)
slowest = defaultdict(float)
codes = {}  # The code that was last mailed to each address.


class Relay(socketserver.StreamRequestHandler):
    """Takes the server's mail. SMTP=log won't do, as other lines of the log can split a mail."""

    def handle(self):
        self.wfile.write(b"220 ready\r\n")
        for line in self.rfile:
            if line.startswith(b"QUIT"):
                self.wfile.write(b"221 bye\r\n")
                return
            if line.startswith(b"RCPT"):
                recipient = re.search(r"<(.*)>", line.decode())[1]
            if line.startswith(b"DATA"):
                self.wfile.write(b"354 go on\r\n")
                codes[recipient] = re.search(r"(?m)^\w{4}-\w{4}-\w{4}(?=\r$)", self.read_mail())[0]
            self.wfile.write(b"250 ok\r\n")

    def read_mail(self):
        return b"".join(takewhile(lambda line: line != b".\r\n", self.rfile)).decode()


def call(method, path, token=None, body=None, refusal_code=None):
    headers = {"content-type": "application/json"}
    if token:
        headers["authorization"] = f"Bearer {token}"
    data = None if body is None else json.dumps(body).encode()
    request = urllib.request.Request(os.environ["URL"] + path, data, headers, method=method)
    started = time.monotonic()
    try:
        reply = urllib.request.urlopen(request, timeout=60)
    except urllib.error.HTTPError as refusal:
        reply = refusal
    with reply:
        text = reply.read().decode("utf-8-sig")
    is_expected = json.loads(text).get("code") == refusal_code if refusal_code else reply.status < 300
    assert is_expected, (method, path, reply.status, text)
    route = method + " " + re.sub(r"/(\d+|m[0-9a-f]{32})", "/N", path)
    slowest[route] = max(slowest[route], time.monotonic() - started)
    if path.endswith(".csv"):
        return list(csv.DictReader(io.StringIO(text)))
    return json.loads(text) if text.startswith("{") else None


def in_parallel(work, items):
    with ThreadPoolExecutor(8) as pool:
        return list(pool.map(work, items))


def wait_for(is_done):
    for _ in range(1200):
        if is_done():
            return
        time.sleep(0.1)
    raise AssertionError("gave up waiting")


def is_up():
    try:
        call("GET", "/competitions")
        return True
    except OSError:
        return False


def sign_up(count):
    """Returns that many people, numbered from 0."""
    emails = [f"person{n}@example.com" for n in range(count)]
    in_parallel(lambda email: call("POST", "/codes", body={"email": email}), emails)
    wait_for(lambda: codes.keys() == set(emails))
    forms = [{"email": email, "code": codes[email], "password": PASSWORD} for email in emails]
    replies = in_parallel(lambda form: call("POST", "/signup", body=form), forms)
    return [Person(reply["id"], reply["token"], n, f"J{n}", emails[n]) for n, reply in enumerate(replies)]


class Cup:
    """A competition on the server, and what this script has sent it, to check its answers against."""

    def __init__(self, organizer, settings):
        self.organizer = organizer
        self.path = f"/competitions/{call('POST', '/competitions', organizer, settings)['id']}"
        self.offers = {}  # Each judge's latest, by their name.
        self.entries = {}  # Each entry's entrant and category, by its id.
        self.sheets = {}  # Each scored entry's scores, by its id.

    def call(self, method, path, body=None, by=None, refusal_code=None):
        """The organizer makes the request, unless it's by someone else."""
        return call(method, self.path + path, by.token if by else self.organizer, body, refusal_code)

    def patch(self, refusal_code=None, **settings):
        self.call("PATCH", "", settings, refusal_code=refusal_code)

    def draw(self, **settings):
        if settings:
            self.patch(**settings)
        self.call("POST", "/flights")

    def discard(self):
        self.call("DELETE", "/flights")

    def flights(self, by=None):
        return self.call("GET", "/flights", by=by)["items"]

    def download(self, name):
        return self.call("GET", f"/{name}.csv")

    def offer(self, judge, is_ranked, entered, away=(), refusal_code=None):
        offer = {"name": judge.name, "rank": "certified" if is_ranked else "novice",
                 "qualifications": "q" * 1000, "entered": list(entered), "away": list(away)}
        self.call("PUT", "/judges/me", offer, judge, refusal_code)
        if not refusal_code:
            self.offers[judge.name] = offer

    def bar(self, judge_id):
        self.call("DELETE", f"/judges/{judge_id}")

    def enter(self, entrant, category):
        beer = {"brewer": "b" * 100, "beer": "a" * 100, "category": category}
        self.entries[self.call("POST", "/entries", beer, entrant)["id"]] = (entrant.name, category)

    def withdraw(self, entry_id):
        self.call("DELETE", f"/entries/{entry_id}")
        del self.entries[entry_id]

    def key_in(self, entry_id, sheet, refusal_code=None):
        self.call("PUT", f"/entries/{entry_id}/scores", {"scores": sheet}, refusal_code=refusal_code)
        if not refusal_code:
            self.sheets[entry_id] = sheet


def bottles(flight):
    return [entry["id"] for entry in flight["entries"]]


def check_flights(cup):
    """Returns the sheet's rows by their flight."""
    rows = cup.download("flights")
    assert sorted(int(row["entry"]) for row in rows) == sorted(cup.entries)
    brewed = set(cup.entries.values())
    flights = defaultdict(list)
    for row in rows:
        flights[row["flight"]].append(row)
        panel = [row[f"judge {seat + 1}"].split() for seat in range(PANEL)]
        assert len({name for name, _ in panel}) == PANEL
        assert any(rank == "(certified)" for _, rank in panel)
        for name, _ in panel:
            assert row["category"] not in cup.offers[name]["entered"] and (name, row["category"]) not in brewed
    assert all(MIN <= len(flight) <= MAX for flight in flights.values())
    return flights


def check_schedule(cup):
    """Returns the flights, once their sessions agree with the judges' offers and the schedule."""
    flights = cup.flights()
    expected = {name: {session: "away" if session in offer["away"] else "" for session in SESSIONS}
                for name, offer in cup.offers.items()}
    for flight in flights:
        for judge in flight["panel"]:
            assert expected[judge["name"]][flight["session"]] == ""
            expected[judge["name"]][flight["session"]] = str(flight["number"])
    rows = cup.download("schedule")
    assert {row["judge"]: {session: row[session] for session in SESSIONS} for row in rows} == expected
    return flights


def check_results(cup):
    means = {id: str(int(sum(score["points"] for score in sheet) / PANEL + 0.5)) for id, sheet in cup.sheets.items()}
    results = {int(row["entry"]): row["score"] for row in cup.download("results")}
    assert results == {id: means.get(id, "") for id in cup.entries}


def check_noted(cup, note, entry_ids):
    for name in ["flights", "results"]:
        assert {int(row["entry"]) for row in cup.download(name) if row["note"] == note} == entry_ids


def disputed_entries(cup):
    """Returns those of each flight that has scores, and a judge who lists one of its categories."""
    disputed = set()
    for flight in cup.flights():
        ids = bottles(flight)
        listed = {category for judge in flight["panel"] for category in cup.offers[judge["name"]]["entered"]}
        if any(id in cup.sheets for id in ids) and any(cup.entries[id][1] in listed for id in ids):
            disputed.update(ids)
    return disputed


def reverse_last_panel(cup):
    """Sets the last flight's panel by hand, and checks that nothing else changes."""
    flights = cup.flights()
    last = flights[-1]
    last["panel"].reverse()
    cup.call("PUT", f"/flights/{last['number']}/panel", {"judges": [judge["id"] for judge in last["panel"]]})
    assert cup.flights() == flights


def offer_for_any_time(cup, people, listed):
    in_parallel(lambda judge: cup.offer(judge, judge.number % 4 == 0, listed[judge]), people)


# The scenes. Each says what it needs of the cup, if that's more than its entries and offers.

def fill(cup, people, listed):
    """Everyone judges and brews, and nobody lists the categories of their own entries."""
    offer_for_any_time(cup, people, listed)
    beers = [(people[n % JUDGES], STYLES[int(rng.random() ** 2 * CATEGORIES)]) for n in range(ENTRIES)]
    in_parallel(lambda beer: cup.enter(*beer), beers)


def draw_extremes(cup):
    """Draws the most flights that there can be, and then the largest. It leaves none."""
    cup.draw(min_flight=1, max_flight=1)
    assert len(cup.flights()) == len(cup.download("flights")) == len(cup.download("results")) == ENTRIES
    reverse_last_panel(cup)
    cup.discard()
    cup.draw(max_flight=100)
    cup.discard()


def plan_sessions(cup, people, listed):
    """Plans days of the most sessions that there can be. It leaves no flights, sessions or absences."""
    away = {judge: rng.sample(SESSIONS, 2) for judge in people}
    ranked = people[::2]

    def draw(**settings):
        cup.draw(**settings)
        return check_schedule(cup)

    cup.patch(sessions=SESSIONS)
    in_parallel(lambda judge: cup.offer(judge, judge in ranked, listed[judge], away[judge]), people)

    # The most flights that there can be. They stay as they are once their sessions have begun.
    singles = draw(min_flight=1, max_flight=1, panel_size=2)
    assert len(singles) == ENTRIES and draw(sessions_begun=20) == singles
    reverse_last_panel(cup)
    cup.patch(sessions_begun=19)
    cup.patch(sessions=SESSIONS[::-1], refusal_code="sessions_begun_needed")
    cup.discard()

    # With few sessions open, the flights have to be fuller.
    usual = draw(min_flight=MIN, max_flight=MAX, panel_size=PANEL, sessions_begun=0)
    open_count = 7 if IS_LARGEST else 2
    cup.discard()
    fuller = draw(sessions_begun=20 - open_count)
    assert len(fuller) < len(usual) and {flight["session"] for flight in fuller} == set(SESSIONS[-open_count:])
    check_flights(cup)
    cup.discard()

    # The longest search fails: the largest category has one ranked judge, who comes to one session.
    largest, brewed = STYLES[0], set(cup.entries.values())
    lead = next(judge for judge in ranked if (judge.name, largest) not in brewed and largest not in listed[judge])
    in_parallel(lambda judge: cup.offer(judge, True, [*listed[judge], largest], away[judge]), ranked)
    cup.offer(lead, True, listed[lead], SESSIONS[1:])
    cup.patch(sessions_begun=0)
    cup.call("POST", "/flights", refusal_code="too_few_sessions")

    offer_for_any_time(cup, people, listed)
    cup.patch(sessions=[])


def judge_and_rerun(cup):
    """Draws the flights and scores the first four, which outlast a rerun."""
    cup.draw(**SETTINGS)
    check_flights(cup)
    assert len(cup.call("GET", "/entries")["items"]) == ENTRIES
    assert len(cup.call("GET", "/judges")["items"]) == JUDGES

    flights = cup.flights()
    sheets = {id: [{"judge": judge["id"], "points": rng.randint(30, 37)} for judge in flight["panel"]]
              for flight in flights[:4] for id in bottles(flight)}
    in_parallel(lambda id: cup.key_in(id, sheets[id]), sheets)
    before = check_flights(cup)

    in_parallel(cup.withdraw, bottles(flights[-1]))
    cup.draw()
    after = check_flights(cup)
    assert all(after[number] == before[number] for number in "1234")
    check_results(cup)


def dispute(cup, judge):
    """Needs a judge whose judged flights are scored throughout. They list every category."""
    cup.offer(judge, True, STYLES)
    disputed = disputed_entries(cup)
    assert disputed
    for id in disputed:
        cup.key_in(id, cup.sheets[id], refusal_code="disputed")
    cup.draw()
    check_noted(cup, "disputed", disputed)
    check_results(cup)


def bar_everyone(cup, people):
    """Needs flights. The last one's judges go last, so that its panel is set while all the others have withdrawn."""
    ids = {judge.id for judge in people}
    last_panel = {judge["id"] for judge in cup.flights()[-1]["panel"]}
    in_parallel(cup.bar, ids - last_panel)
    reverse_last_panel(cup)
    in_parallel(cup.bar, last_panel)
    assert [bar["id"] for bar in cup.call("GET", "/judges")["barred"]] == sorted(ids)


def key_in_from_paper(cup):
    """Needs every judge to be barred, and the last flight to have no scores."""
    last = cup.flights()[-1]
    assert last["needs_rerun"]
    cup.key_in(bottles(last)[0], [{"judge": judge["id"], "points": 30} for judge in reversed(last["panel"])])
    check_noted(cup, "barred judge", cup.sheets.keys() - disputed_entries(cup))


def let_back(cup, judge):
    """Needs a barred judge who has a seat."""
    assert cup.flights(by=judge) == []
    cup.offer(judge, True, STYLES, refusal_code="barred")
    cup.call("DELETE", f"/bars/{judge.id}")
    cup.offer(judge, True, STYLES)


def run_short_flights(organizer, people):
    """In a cup of its own, withdraws all but one entry of each of the largest flights, and lowers the minimum."""
    cup = Cup(organizer, {"name": "Short Cup", "categories": ["Stout"], "min_flight": 100, "max_flight": 100,
                          "panel_size": 1, "max_spread": 7})
    cup.offer(people[-1], True, [])
    in_parallel(lambda n: cup.enter(people[n // 100], "Stout"), range(ENTRIES))
    cup.draw()

    drawn = [bottles(flight) for flight in cup.flights()]
    in_parallel(cup.withdraw, [id for ids in drawn for id in ids[1:]])
    cup.patch(min_flight=99)
    assert [bottles(flight) for flight in cup.flights()] == [ids[:1] + ids[2:] for ids in drawn]
    cup.patch(min_flight=1)
    assert [bottles(flight) for flight in cup.flights()] == [ids[:1] for ids in drawn]
    assert not any(flight["needs_rerun"] for flight in cup.flights())


def run_competition():
    wait_for(is_up)
    organizer = call("POST", "/login", body={"email": "boss@example.com", "password": PASSWORD})["token"]
    people = sign_up(JUDGES)
    listed = {judge: rng.sample(STYLES, CATEGORIES // 10) for judge in people}

    cup = Cup(organizer, SETTINGS)
    fill(cup, people, listed)
    draw_extremes(cup)
    plan_sessions(cup, people, listed)
    judge_and_rerun(cup)
    first_lead = {judge.id: judge for judge in people}[cup.flights()[0]["panel"][0]["id"]]
    dispute(cup, first_lead)
    bar_everyone(cup, people)
    key_in_from_paper(cup)
    let_back(cup, first_lead)

    # A member is made an organizer, and runs the next competition.
    call("PUT", "/organizers", organizer, {"email": people[-2].email.upper()})
    run_short_flights(people[-2].token, people)


socketserver.TCPServer.request_queue_size = JUDGES  # All of their mails may come at once.
relay = socketserver.ThreadingTCPServer(("127.0.0.1", 0), Relay)
threading.Thread(target=relay.serve_forever, daemon=True).start()

environment = dict(os.environ, SMTP=f"127.0.0.1:{relay.server_address[1]}", MAIL_FROM="club@example.com",
                   ORGANIZER_EMAIL="boss@example.com", ORGANIZER_PASSWORD=PASSWORD)
with open("server.log", "w") as log:
    server = subprocess.Popen([os.environ["PROGRAM"]], env=environment, stdout=log, stderr=log)
try:
    run_competition()
except Exception:
    with open("server.log") as log:
        print("The server's log ends:", *(line[:200].rstrip() for line in log.readlines()[-20:]), sep="\n")
    raise
finally:
    server.terminate()
    server.wait()
    for route, seconds in slowest.items():
        print(f"{seconds:6.2f} s  {route}")
