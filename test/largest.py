#!/usr/bin/env python3
"""Runs the built server at its limits: 5,000 people, 500 libraries of 100, files of 8 MiB and a
replay of 731 days. It's started in an empty folder, with PROGRAM, PORT and URL set."""
import datetime
import json
import os
import subprocess
import time
import urllib.error
import urllib.request
from decimal import Decimal

TOKEN = "a-token-for-the-design-system-team"
DAYS = 731
TODAY = (datetime.datetime.now(datetime.timezone.utc) - datetime.timedelta(hours=3)).date()
DATES = [str(TODAY - datetime.timedelta(days=DAYS - i)) for i in range(DAYS + 1)]
PEOPLE = [f"p{i}" for i in range(5000)]
slowest = {}


def start():
    env = {**os.environ, "TEAM_TOKENS": f"team:{TOKEN}"}
    with open("server.log", "a") as log:
        server = subprocess.Popen([os.environ["PROGRAM"]], env=env, stdout=subprocess.PIPE, stderr=log)
    assert server.stdout.readline(), "the server didn't start"
    return server


def call(method, path, body=None, token=TOKEN, refusal=None):
    is_csv = isinstance(body, str)
    data = None if body is None else (body if is_csv else json.dumps(body)).encode()
    headers = {"Authorization": f"Bearer {token}", "Content-Type": "text/csv" if is_csv else "application/json"}
    began = time.monotonic()
    try:
        reply = urllib.request.urlopen(urllib.request.Request(os.environ["URL"] + path, data, headers, method=method)).read()
    except urllib.error.HTTPError as e:
        reply = e.read()
        if refusal and json.loads(reply)["error"] == refusal:
            return None
        raise SystemExit(f"{method} {path}: {e.code} {reply}")
    assert not refusal, f"{method} {path} wasn't refused"
    route = f"{method} /{path.split('/')[1]}"
    slowest[route] = max(slowest.get(route, 0), time.monotonic() - began)
    return json.loads(reply, parse_float=Decimal) if reply else None


def load_team():
    call("PUT", "/contract", {"billing_dates": DATES[::17], "terms": [{"from": DATES[0], "price": 89.99}]})
    call("POST", "/people", {"people": [{"id": id, "editor_since": DATES[0]} for id in PEOPLE]})
    for i in range(500):
        call("PUT", f"/libraries/l{i}", {"maintainers": PEOPLE[i * 9:i * 9 + 100], "since": DATES[0]})

    # A third edit daily, a third monthly, and a third stopped after the first day.
    steps = [1, 30, DAYS]
    rows = [f"{id},{date}\n" for i, id in enumerate(PEOPLE) for date in DATES[:DAYS:steps[i % 3]]]
    per_file = ((8 << 20) - len("person,date\n")) // len(rows[-1])
    for at in range(0, len(rows), per_file):
        part = rows[at:at + per_file]
        assert call("POST", "/activity", "person,date\n" + "".join(part))["rows"] == len(part)


def check():
    policy = {"reclaim": "stopped_and_monthly"}
    call("PUT", "/policy", policy)
    report = call("POST", "/replays", {"policy": policy, "from": DATES[0], "to": DATES[DAYS - 1]})
    assert report["no_reclaiming"]["cost"] == Decimal("89.99") * 5000 * (DAYS // 17)
    assert report["proposed"]["lockouts"] == len(PEOPLE[1::3]) * (DAYS // 30)
    assert report["saved_against_no_reclaiming"] > 0 and report["saved_against_current"] == 0
    assert call("POST", "/people/p2/license", {})["outcome"] == "notice_withdrawn"
    assert len(call("GET", "/libraries")["libraries"]) == 500
    assert len(call("GET", "/events?limit=1000")["events"]) == 1000


def check_absences(count):
    """Records some of those who stopped as leavers, and hands a library to the last hundred."""
    away = PEOPLE[2::3][-count:]
    for id in away:
        call("PUT", f"/people/{id}/absence", {"from": DATES[1], "known_on": DATES[1]})
    call("PUT", "/libraries/l0", {"maintainers": away[-100:]})
    assert [it["name"] for it in call("GET", "/libraries")["libraries"] if it["needs_cover"]] == ["l0"]
    report = call("POST", "/replays", {"policy": {"reclaim": "nobody"}, "from": DATES[0], "to": DATES[DAYS - 1]})
    assert report["no_reclaiming"]["downgrades"] == count

    # A replay from the second billing date starts without them.
    report = call("POST", "/replays", {"policy": {"reclaim": "nobody"}, "from": DATES[17], "to": DATES[DAYS - 1]})
    assert report["no_reclaiming"]["downgrades"] == 0
    assert report["no_reclaiming"]["cost"] == Decimal("89.99") * (5000 - count) * (DAYS // 17 - 1)

    call("PUT", f"/people/{away[0]}/absence", {"from": DATES[1], "back_on": DATES[2]}, refusal="other_absence")
    call("PUT", "/libraries/l0", {"maintainers": PEOPLE[:100], "since": DATES[0]}, refusal="later_handover")
    call("DELETE", f"/people/{away[0]}/absence")
    assert sum(it["is_away"] for it in call("GET", "/people")["people"]) == count - 1


def check_hand_backs(count):
    """Some daily users finish their work and hand back, and then today's edits are loaded."""
    finished = PEOPLE[::3][:count]
    free = call("GET", "/licenses")["free"]
    for id in finished:
        key = call("POST", f"/people/{id}/key", {})["key"]
        assert call("DELETE", "/me/license", token=key)["outcome"] == "handed_back"
    call("POST", "/activity", "person,date\n" + "".join(f"{id},{TODAY}\n" for id in PEOPLE[::3]))
    assert call("GET", "/licenses")["free"] == free + count


server = start()
try:
    load_team()
    check()
    check_absences(101)
    check_hand_backs(100)
    before = call("GET", "/people")["people"]
    server.kill()
    server.wait()
    server = start()
    assert call("GET", "/people")["people"] == before, "something was lost in the crash"
    server.terminate()
    assert server.wait(30) == 0, "the server didn't stop cleanly"
finally:
    server.kill()

for route, seconds in slowest.items():
    print(f"{route}: at most {seconds:.2f} s")
