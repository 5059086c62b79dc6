#!/usr/bin/env python3
"""Runs a competition through the built program, and checks the spec's rules against its downloads.

It has hundreds of entries and dozens of judges, or with --largest, all that the limits allow.
"""
import csv, io, json, os, random, re, socketserver, subprocess, sys, threading, time
import urllib.error, urllib.request
from collections import defaultdict
from concurrent.futures import ThreadPoolExecutor
from itertools import takewhile

IS_LARGEST = "--largest" in sys.argv
ENTRIES, JUDGES, CATEGORIES, PANEL = (2000, 300, 200, 10) if IS_LARGEST else (500, 80, 40, 3)
MIN, MAX = 6, 12
PASSWORD = "a good password"
rng = random.Random(1)
slowest = defaultdict(float)
codes = {}  # The code that was last mailed to each address.


class Relay(socketserver.StreamRequestHandler):
    """Takes the server's mail. SMTP=log won't do, as other lines of the log can split a mail."""

    def handle(self):
        self.wfile.write(b"220 ready\r\n")
        for line in self.rfile:
            if line.startswith(b"QUIT"):
                self.wfile.write(b"221 bye\r\n")
                return
            if line.startswith(b"RCPT"):
                recipient = re.search(r"<(.*)>", line.decode())[1]
            if line.startswith(b"DATA"):
                self.wfile.write(b"354 go on\r\n")
                codes[recipient] = re.search(r"(?m)^\w{4}-\w{4}-\w{4}(?=\r$)", self.read_mail())[0]
            self.wfile.write(b"250 ok\r\n")

    def read_mail(self):
        return b"".join(takewhile(lambda line: line != b".\r\n", self.rfile)).decode()


def call(method, path, token=None, body=None, refusal_code=None):
    headers = {"content-type": "application/json"}
    if token:
        headers["authorization"] = f"Bearer {token}"
    data = None if body is None else json.dumps(body).encode()
    request = urllib.request.Request(os.environ["URL"] + path, data, headers, method=method)
    started = time.monotonic()
    try:
        reply = urllib.request.urlopen(request, timeout=60)
    except urllib.error.HTTPError as refusal:
        reply = refusal
    with reply:
        text = reply.read().decode("utf-8-sig")
    is_expected = json.loads(text).get("code") == refusal_code if refusal_code else reply.status < 300
    assert is_expected, (method, path, reply.status, text)
    route = method + " " + re.sub(r"/(\d+|m[0-9a-f]{32})", "/N", path)
    slowest[route] = max(slowest[route], time.monotonic() - started)
    if path.endswith(".csv"):
        return list(csv.DictReader(io.StringIO(text)))
    return json.loads(text) if text.startswith("{") else None


def in_parallel(work, items):
    with ThreadPoolExecutor(8) as pool:
        return list(pool.map(work, items))


def wait_for(is_done):
    for _ in range(1200):
        if is_done():
            return
        time.sleep(0.1)
    raise AssertionError("gave up waiting")


def is_up():
    try:
        call("GET", "/competitions")
        return True
    except OSError:
        return False


def sign_up(count):
    emails = [f"person{n}@example.com" for n in range(count)]
    in_parallel(lambda email: call("POST", "/codes", body={"email": email}), emails)
    wait_for(lambda: codes.keys() == set(emails))
    forms = [{"email": email, "code": codes[email], "password": PASSWORD} for email in emails]
    return in_parallel(lambda form: call("POST", "/signup", body=form), forms)


def check_flights(rows, entries, listed):
    """Returns the sheet's rows by their flight."""
    assert sorted(int(row["entry"]) for row in rows) == sorted(entries)
    brewed = {(f"J{n}", category) for n, category in entries.values()}
    flights = defaultdict(list)
    for row in rows:
        flights[row["flight"]].append(row)
        panel = [row[f"judge {seat + 1}"].split() for seat in range(PANEL)]
        assert len({name for name, _ in panel}) == PANEL
        assert any(rank == "(certified)" for _, rank in panel)
        for name, _ in panel:
            assert row["category"] not in listed[name] and (name, row["category"]) not in brewed
    assert all(MIN <= len(flight) <= MAX for flight in flights.values())
    return flights


def check_schedule(cup, organizer, sessions, away):
    """Returns the flights, once their sessions agree with the judges' offers and the schedule."""
    flights = call("GET", f"{cup}/flights", organizer)["items"]
    expected = {name: {session: "away" if session in missed else "" for session in sessions}
                for name, missed in away.items()}
    for flight in flights:
        for judge in flight["panel"]:
            assert expected[judge["name"]][flight["session"]] == ""
            expected[judge["name"]][flight["session"]] = str(flight["number"])
    rows = call("GET", f"{cup}/schedule.csv", organizer)
    assert {row["judge"]: {session: row[session] for session in sessions} for row in rows} == expected
    return flights


def reverse_last_panel(cup, organizer):
    """Sets the last flight's panel by hand, and checks that nothing else changes."""
    flights = call("GET", f"{cup}/flights", organizer)["items"]
    last = flights[-1]
    last["panel"].reverse()
    call("PUT", f"{cup}/flights/{last['number']}/panel", organizer,
         {"judges": [judge["id"] for judge in last["panel"]]})
    assert call("GET", f"{cup}/flights", organizer)["items"] == flights


def run_sessions(cup, organizer, people, entries, listed):
    """Plans days of the most sessions that there can be, and leaves no flights."""
    sessions = [f"Round {n}" for n in range(20)]
    away = {f"J{n}": rng.sample(sessions, 2) for n in range(JUDGES)}

    def offer(n, missed, also_listed=()):
        call("PUT", f"{cup}/judges/me", people[n]["token"], {
            "name": f"J{n}", "rank": "certified" if n % 2 == 0 else "novice", "qualifications": "q" * 1000,
            "entered": [*listed[f"J{n}"], *also_listed], "away": missed})

    def draw(**settings):
        call("PATCH", cup, organizer, settings)
        call("POST", f"{cup}/flights", organizer)
        return check_schedule(cup, organizer, sessions, away)

    call("PATCH", cup, organizer, {"sessions": sessions})
    in_parallel(lambda n: offer(n, away[f"J{n}"]), range(JUDGES))

    # The most flights that there can be. They stay as they are once their sessions have begun.
    singles = draw(min_flight=1, max_flight=1, panel_size=2)
    assert len(singles) == ENTRIES and draw(sessions_begun=20) == singles
    reverse_last_panel(cup, organizer)
    call("PATCH", cup, organizer, {"sessions_begun": 19})
    call("PATCH", cup, organizer, {"sessions": sessions[::-1]}, refusal_code="sessions_begun_needed")
    call("DELETE", f"{cup}/flights", organizer)

    # With few sessions open, the flights have to be fuller.
    usual = draw(min_flight=MIN, max_flight=MAX, panel_size=PANEL, sessions_begun=0)
    open_count = 7 if IS_LARGEST else 2
    call("DELETE", f"{cup}/flights", organizer)
    fuller = draw(sessions_begun=20 - open_count)
    assert len(fuller) < len(usual) and {flight["session"] for flight in fuller} == set(sessions[-open_count:])
    check_flights(call("GET", f"{cup}/flights.csv", organizer), entries, listed)
    call("DELETE", f"{cup}/flights", organizer)

    # The longest search fails: the largest category has one ranked judge, who comes to one session.
    brewers = {n for n, category in entries.values() if category == "Style 0"}
    lead = next(n for n in range(0, JUDGES, 2) if n not in brewers and "Style 0" not in listed[f"J{n}"])
    in_parallel(lambda n: offer(n, away[f"J{n}"], ["Style 0"]), range(0, JUDGES, 2))
    offer(lead, sessions[1:])
    call("PATCH", cup, organizer, {"sessions_begun": 0})
    call("POST", f"{cup}/flights", organizer, refusal_code="too_few_sessions")


def run_short_flights(organizer, people):
    """Withdraws all but one entry of each of the largest flights, and then lowers the minimum."""
    settings = {"name": "Short Cup", "categories": ["Stout"], "min_flight": 100, "max_flight": 100,
                "panel_size": 1, "max_spread": 7}
    cup = f"/competitions/{call('POST', '/competitions', organizer, settings)['id']}"
    call("PUT", f"{cup}/judges/me", people[-1]["token"], {"name": "Jo", "rank": "certified", "entered": []})
    in_parallel(lambda n: call("POST", f"{cup}/entries", people[n // 100]["token"], {
        "brewer": "b" * 100, "beer": "a" * 100, "category": "Stout"}), range(ENTRIES))
    call("POST", f"{cup}/flights", organizer)

    def bottles():
        return [[entry["id"] for entry in flight["entries"]]
                for flight in call("GET", f"{cup}/flights", organizer)["items"]]

    drawn = bottles()
    in_parallel(lambda id: call("DELETE", f"{cup}/entries/{id}", organizer), [id for ids in drawn for id in ids[1:]])
    call("PATCH", cup, organizer, {"min_flight": 99})
    assert bottles() == [ids[:1] + ids[2:] for ids in drawn]
    call("PATCH", cup, organizer, {"min_flight": 1})
    assert bottles() == [ids[:1] for ids in drawn]
    assert not any(flight["needs_rerun"] for flight in call("GET", f"{cup}/flights", organizer)["items"])


def run_competition():
    wait_for(is_up)
    organizer = call("POST", "/login", body={"email": "boss@example.com", "password": PASSWORD})["token"]
    categories = [f"Style {n}" for n in range(CATEGORIES)]
    settings = {"name": "Spring Cup", "categories": categories, "min_flight": MIN, "max_flight": MAX,
                "panel_size": PANEL, "max_spread": 7}
    cup = f"/competitions/{call('POST', '/competitions', organizer, settings)['id']}"
    people = sign_up(JUDGES)

    # Everyone judges and brews, and nobody lists the categories of their own entries.
    listed = {f"J{n}": set(rng.sample(categories, CATEGORIES // 10)) for n in range(JUDGES)}

    def make_offers():
        in_parallel(lambda n: call("PUT", f"{cup}/judges/me", people[n]["token"], {
            "name": f"J{n}", "rank": "certified" if n % 4 == 0 else "novice",
            "qualifications": "q" * 1000, "entered": sorted(listed[f"J{n}"])}), range(JUDGES))

    make_offers()
    beers = [(n % JUDGES, categories[int(rng.random() ** 2 * CATEGORIES)]) for n in range(ENTRIES)]
    entry_ids = in_parallel(lambda beer: call("POST", f"{cup}/entries", people[beer[0]]["token"], {
        "brewer": "b" * 100, "beer": "a" * 100, "category": beer[1]})["id"], beers)
    entries = dict(zip(entry_ids, beers))

    # The most flights that there can be, and then the largest.
    call("PATCH", cup, organizer, {"min_flight": 1, "max_flight": 1})
    call("POST", f"{cup}/flights", organizer)
    assert len(call("GET", f"{cup}/flights", organizer)["items"]) == ENTRIES
    assert len(call("GET", f"{cup}/flights.csv", organizer)) == ENTRIES
    assert len(call("GET", f"{cup}/results.csv", organizer)) == ENTRIES
    reverse_last_panel(cup, organizer)
    call("DELETE", f"{cup}/flights", organizer)
    call("PATCH", cup, organizer, {"max_flight": 100})
    call("POST", f"{cup}/flights", organizer)
    call("DELETE", f"{cup}/flights", organizer)

    run_sessions(cup, organizer, people, entries, listed)
    make_offers()
    call("PATCH", cup, organizer, dict(settings, sessions=[]))
    call("POST", f"{cup}/flights", organizer)
    check_flights(call("GET", f"{cup}/flights.csv", organizer), entries, listed)
    assert len(call("GET", f"{cup}/entries", organizer)["items"]) == ENTRIES
    assert len(call("GET", f"{cup}/judges", organizer)["items"]) == JUDGES

    flights = call("GET", f"{cup}/flights", organizer)["items"]
    sheets = {entry["id"]: [{"judge": judge["id"], "points": rng.randint(30, 37)} for judge in flight["panel"]]
              for flight in flights[:4] for entry in flight["entries"]}
    in_parallel(lambda id: call("PUT", f"{cup}/entries/{id}/scores", organizer, {"scores": sheets[id]}), sheets)
    before = check_flights(call("GET", f"{cup}/flights.csv", organizer), entries, listed)

    leaving = [entry["id"] for entry in flights[-1]["entries"]]
    in_parallel(lambda id: call("DELETE", f"{cup}/entries/{id}", organizer), leaving)
    call("POST", f"{cup}/flights", organizer)
    staying = {id: beer for id, beer in entries.items() if id not in leaving}
    after = check_flights(call("GET", f"{cup}/flights.csv", organizer), staying, listed)
    assert all(after[number] == before[number] for number in "1234")

    results = {int(row["entry"]): row["score"] for row in call("GET", f"{cup}/results.csv", organizer)}
    means = {id: str(int(sum(score["points"] for score in sheet) / PANEL + 0.5)) for id, sheet in sheets.items()}
    assert results == {id: means.get(id, "") for id in staying}

    # One of the first flight's judges lists every category, which disputes their judged flights.
    tokens = {person["id"]: person["token"] for person in people}
    late = flights[0]["panel"][0]["id"]
    offer = {"name": "Late", "rank": "certified", "entered": categories}
    call("PUT", f"{cup}/judges/me", tokens[late], offer)
    disputed = {entry["id"] for flight in flights[:4] for entry in flight["entries"]
                if any(judge["id"] == late for judge in flight["panel"])}
    for id in disputed:
        call("PUT", f"{cup}/entries/{id}/scores", organizer, {"scores": sheets[id]}, refusal_code="disputed")
    call("POST", f"{cup}/flights", organizer)
    for download in ["flights.csv", "results.csv"]:
        rows = call("GET", f"{cup}/{download}", organizer)
        assert {int(row["entry"]) for row in rows if row["note"] == "disputed"} == disputed
    assert {int(row["entry"]): row["score"] for row in rows} == results

    # Every judge is barred, and then one is let back. Those of the last flight go last, so that its
    # panel is set while all the others have withdrawn.
    last_panel = {judge["id"] for judge in call("GET", f"{cup}/flights", organizer)["items"][-1]["panel"]}
    in_parallel(lambda id: call("DELETE", f"{cup}/judges/{id}", organizer), tokens.keys() - last_panel)
    reverse_last_panel(cup, organizer)
    in_parallel(lambda id: call("DELETE", f"{cup}/judges/{id}", organizer), last_panel)
    assert [bar["id"] for bar in call("GET", f"{cup}/judges", organizer)["barred"]] == sorted(tokens)

    # The organizer keys in a score that the last panel left on paper.
    last = call("GET", f"{cup}/flights", organizer)["items"][-1]
    on_paper = last["entries"][0]["id"]
    assert last["needs_rerun"]
    call("PUT", f"{cup}/entries/{on_paper}/scores", organizer, {"scores": [{"judge": id, "points": 30} for id in last_panel]})
    for download in ["flights.csv", "results.csv"]:
        rows = call("GET", f"{cup}/{download}", organizer)
        assert {int(row["entry"]) for row in rows if row["note"] == "barred judge"} == {on_paper, *sheets} - disputed
    assert call("GET", f"{cup}/flights", tokens[late])["items"] == []

    call("PUT", f"{cup}/judges/me", tokens[late], offer, refusal_code="barred")
    call("DELETE", f"{cup}/bars/{late}", organizer)
    call("PUT", f"{cup}/judges/me", tokens[late], offer)

    # A member is made an organizer, and runs the next competition.
    call("PUT", "/organizers", organizer, {"email": f"PERSON{JUDGES - 2}@example.com"})
    run_short_flights(people[-2]["token"], people)


socketserver.TCPServer.request_queue_size = JUDGES  # All of their mails may come at once.
relay = socketserver.ThreadingTCPServer(("127.0.0.1", 0), Relay)
threading.Thread(target=relay.serve_forever, daemon=True).start()

environment = dict(os.environ, SMTP=f"127.0.0.1:{relay.server_address[1]}", MAIL_FROM="club@example.com",
                   ORGANIZER_EMAIL="boss@example.com", ORGANIZER_PASSWORD=PASSWORD)
with open("server.log", "w") as log:
    server = subprocess.Popen([os.environ["PROGRAM"]], env=environment, stdout=log, stderr=log)
try:
    run_competition()
except Exception:
    with open("server.log") as log:
        print("The server's log ends:", *(line[:200].rstrip() for line in log.readlines()[-20:]), sep="\n")
    raise
finally:
    server.terminate()
    server.wait()
    for route, seconds in slowest.items():
        print(f"{seconds:6.2f} s  {route}")
