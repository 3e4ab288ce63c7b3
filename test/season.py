#!/usr/bin/env python3
"""Fills the built server with a season far busier than a school's, and checks that it keeps up."""
import datetime
import http.cookiejar
import json
import os
import subprocess
import time
import urllib.error
import urllib.request
import uuid

URL = os.environ["URL"]
LINES, DEPTH, DAYS = 20, 6, 100
SLOWEST_ALLOWED_SECONDS = 10
LOGIN = {"email": "guide@example.com", "password": "a-long-test-password"}

opener = urllib.request.build_opener(
    urllib.request.ProxyHandler({}),
    urllib.request.HTTPCookieProcessor(http.cookiejar.CookieJar()),
)
slowest = {}


def call(export, status=200, **arguments):
    headers = {"content-type": "application/json", "origin": URL, "idempotency-key": uuid.uuid4().hex}
    request = urllib.request.Request(f"{URL}/_calls/{export}", json.dumps(arguments).encode(), headers)
    began = time.monotonic()
    try:
        reply = opener.open(request, timeout=30)
    except urllib.error.HTTPError as refusal:
        reply = refusal
    body = reply.read()
    slowest[export] = max(slowest.get(export, 0), time.monotonic() - began)
    assert reply.status == status, (export, reply.status, body)
    return json.loads(body or "null")


def wait_for_server():
    for _ in range(300):
        try:
            return opener.open(f"{URL}/healthz", timeout=5).read()
        except OSError:
            time.sleep(0.1)
    raise SystemExit("The server didn't start.")


def add_fall_line(number):
    """Returns the ids of its places, from the top."""
    ids = [
        call("route_book/add", details={"name": f"Pitch {number}.{row}", "crag": f"Crag {number // 4}"})
        for row in range(DEPTH)
    ]
    for upper, lower in zip(ids, ids[1:]):
        call("links/add", upper=upper, lower=lower)
    return ids


def plan(place_id, day):
    slot = {"day": day.isoformat(), "from": "09:00", "until": "15:00"}
    return {"place_id": place_id, "slot": slot, "group": "Intro", "size": 4}


def play_season():
    call("account/sign_in", **LOGIN)
    lines = [add_fall_line(number) for number in range(LINES)]
    days = [datetime.date.today() + datetime.timedelta(2 + n) for n in range(DAYS)]
    for day in days:
        for line in lines:
            call("bookings/add", plan=plan(line[0], day))

    assert len(call("schedule/upcoming")) == LINES * DAYS
    assert len(call("schedule/day", date=days[50].isoformat())["bookings"]) == LINES
    assert len(call("closures/affected", id=lines[0][0])["on_it"]) == DAYS
    assert "in the way" in call("bookings/add", 400, plan=plan(lines[0][-1], days[-1]))["message"]
    assert "would put" in call("links/add", 400, upper=lines[0][-1], lower=lines[1][0])["message"]
    call("links/add", upper=lines[0][0], lower=lines[1][-1])

    booking = call("closures/affected", id=lines[0][0])["on_it"][-1]
    shorter = booking["plan"] | {"slot": booking["plan"]["slot"] | {"until": "10:00"}}
    call("closures/close", id=lines[0][0], reason="Cracked")
    assert call("closures/untold", id=lines[0][0]) == []
    call("bookings/update", id=booking["id"], change={"was": booking["plan"], "now": shorter})

    details = call("route_book/one", id=lines[0][0])["details"]
    call("route_book/update", id=lines[0][0], change={"was": details, "now": details | {"crag": "CRAG 0"}})
    crags = [place["details"]["crag"] for place in call("route_book/contents")["places"]]
    assert crags.count("CRAG 0") == 4 * DEPTH
    return lines, days


def play_outings(lines, days):
    """Books the largest course on every line, in the evenings, and then changes one of its days."""
    def itinerary(line, hour):
        stops = [
            {"id": f"new-{n}", "place_id": line[n % DEPTH], "until": f"{hour + (n + 1) // 4:02}:{(n + 1) % 4 * 15:02}"}
            for n in range(8)
        ]
        return {"day": week[0], "from": f"{hour:02}:00", "stops": stops, "group": "Course", "size": 4}

    week = [day.isoformat() for day in days[:7]]
    ids = [call("outings/add", itinerary=itinerary(line, 16), other_days=week[1:]) for line in lines[2:]]
    assert len(call("schedule/upcoming_outings")) == 7 * len(ids)
    assert call("schedule/recent_outings") == []
    assert max(it["group_count"] for it in call("schedule/day", date=week[0])["week"]) == LINES + len(ids)

    # Only its last stop is taken, and only on the last day, so each start is checked to the very end.
    cave = call("route_book/add", details={"name": "Cave", "crag": "Crag 9"})
    late = itinerary([call("route_book/add", details={"name": "Ledge", "crag": "Crag 9"})] * DEPTH, 21)
    late["stops"][-1]["place_id"] = cave
    all_day = {"day": week[-1], "from": "00:00", "until": "23:59"}
    call("bookings/add", plan=plan(cave, days[6]) | {"slot": all_day})
    preview = json.dumps(call("outing_preview/check", id=None, itinerary=late, other_days=week[1:]))
    assert preview.count('"place_name": "Cave"') == 1
    assert "in the way" in call("outings/add", 400, itinerary=late, other_days=week[1:])["message"]

    saved = call("schedule/outing", id=ids[0][0])["outing"]["itinerary"]
    saved = call("outings/update", id=ids[0][0], change={"was": saved, "now": itinerary(lines[2], 17)})
    assert len(call("schedule/outing", id=ids[0][0])["dropped"]) == 8
    call("closures/close", id=lines[2][1], reason="Cracked")
    assert len(call("notices/mine")) >= 7
    call("outings/cancel", id=ids[0][0], seen=saved, reason=None)


def play_moving_on(line):
    """Books eight stops that have just begun, by the real clock, leaves the first, and ends them."""
    def clock(minute):
        return f"{minute // 60:02}:{minute % 60:02}"

    today = call("schedule/day", date=None)
    now = int(today["time_now"][:2]) * 60 + int(today["time_now"][3:5])
    if now + 12 >= 24 * 60:
        print("Moving on wasn't timed, since eight stops don't fit before the school's midnight.")
        return

    stops = [{"id": f"new-{n}", "place_id": line[n % DEPTH], "until": clock(now + 5 + n)} for n in range(8)]
    wanted = {"day": today["today"], "from": clock(max(now - 5, 0)), "stops": stops, "group": "Cold", "size": 4}
    [outing_id] = call("outings/add", itinerary=wanted, other_days=[])
    before = call("schedule/outing", id=outing_id)["outing"]["itinerary"]["stops"]
    call("outings/move_on", id=outing_id, stop_id=before[0]["id"], place_id=before[1]["place_id"])
    outing = call("schedule/outing", id=outing_id)["outing"]
    after = outing["itinerary"]["stops"]
    assert after[0]["until"] < before[0]["until"] and after[1:] == before[1:]

    # Just after midnight, the first stop may still be lasting out its first minute.
    if now > 0:
        call("outings/end_now", 400, id=outing_id, stop_id=after[0]["id"], seen=outing["itinerary"], reason=None)
        call("outings/end_now", id=outing_id, stop_id=after[1]["id"], seen=outing["itinerary"], reason=None)


settings = {"DATA": "data", "ADMIN_EMAIL": LOGIN["email"], "ADMIN_PASSWORD": LOGIN["password"]}
with open("server.log", "w") as log:
    server = subprocess.Popen([os.environ["PROGRAM"]], env=os.environ | settings, stderr=log)
try:
    wait_for_server()
    lines, days = play_season()
    play_outings(lines, days)
    play_moving_on(lines[3])
finally:
    server.terminate()
    server.wait()

for export, seconds in slowest.items():
    print(f"{export} took at most {seconds * 1000:.0f} ms")
assert max(slowest.values()) < SLOWEST_ALLOWED_SECONDS
