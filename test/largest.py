#!/usr/bin/env python3
"""Fills the built server to every limit, sends each kind of request, and kills it once."""
import datetime
import http.client
import json
import os
import subprocess
import time

TOKENS = {"manager": "a-token-for-the-manager", "joiner": "a-token-for-the-joiner"}
TODAY = datetime.datetime.now(datetime.timezone.utc).date()
slowest = {}


def start():
    global server, connection
    tokens = {f"{role.upper()}_TOKENS": f"{role}:{token}" for role, token in TOKENS.items()}
    server = subprocess.Popen([os.environ["PROGRAM"]], env=os.environ | tokens, stdout=subprocess.PIPE)
    assert server.stdout.readline(), "the server didn't start"
    connection = http.client.HTTPConnection("127.0.0.1", int(os.environ["PORT"]), timeout=60)


def call(role, method, path, body=None, status=200):
    began = time.monotonic()
    headers = {"authorization": f"Bearer {TOKENS[role]}", "content-type": "application/json"}
    connection.request(method, path, None if body is None else json.dumps(body), headers)
    reply = connection.getresponse()
    text = reply.read()
    assert reply.status == status, (method, path, reply.status, text[:300])
    route = f"{method} /{path.split('/')[1]}"
    slowest[route] = max(slowest.get(route, 0), time.monotonic() - began)
    return json.loads(text) if text else None


def names(kind, count):
    return [f"{kind}-{number:0{39 - len(kind)}}" for number in range(count)]


ROOMS, VIEWS = names("room", 300), names("view", 20)
WINDOWS, PANELS = names("window", 1000), names("panel", 50)
HOUSE = {"rooms": ROOMS, "views": VIEWS}
WEEK = "monday tuesday wednesday thursday friday saturday sunday".split()
WORKSHOP = {"capacity": 50, "visit_days": WEEK, "batch_wait_days": 60}
PANEL = {"width_mm": {"min": 1, "max": 10_000}, "height_mm": {"min": 1, "max": 10_000}}
WINDOW = {"room": ROOMS[-1], "views": VIEWS, "width_mm": 900, "height_mm": 1500}
OWNERS = {"workshop": "joiner", "house": "manager"}

# Each list has 200 closures, and leaves the first two days open.
LONGEST = [("workshop", 2 + 366 * n, 367 + 366 * n) for n in range(200)]
SCATTERED = [("workshop", 2 + 2 * n, 2 + 2 * n) for n in range(200)]
MIXED = [(["house", "workshop"][n % 2], 2 + 18 * n, 10 + 18 * n) for n in range(200)]


def estimate(work_days, drying_days):
    sash = {"work_days": work_days, "drying_days": drying_days}
    return {"upper": sash, "lower": sash}


def event(days_ahead):
    """It names as many places as it can, and needs a window only by the last that's looked at."""
    day = date(days_ahead)
    return {"title": "é" * 200, "first_day": day, "last_day": day, "rooms": ROOMS[:-1], "views": VIEWS[-1:]}


def date(days_ahead):
    return str(TODAY + datetime.timedelta(days_ahead))


def close(place, first, last, status=201):
    closure = {"title": "é" * 200, "first_day": date(first), "last_day": date(last)}
    return call(OWNERS[place], "POST", f"/{place}/closures", closure, status)


def reopen(closure):
    return call(OWNERS[closure["closes"]], "DELETE", f"/{closure['closes']}/closures/{closure['id']}")


def close_all(closures):
    """Adds the latest first, since that's the slowest order to search."""
    added = [{"id": close(*closure)["id"], "closes": closure[0]} for closure in reversed(closures)]
    assert len(call("manager", "GET", "/calendar")["closures"]) == 200
    close("house", 1, 1, 409)
    return added


def with_full_calendar(closures, action):
    added = close_all(closures)
    action()
    for closure in added:
        reopen(closure)


def fill():
    call("manager", "PUT", "/house", HOUSE)
    call("joiner", "PUT", "/workshop", WORKSHOP)
    for panel in PANELS:
        call("joiner", "PUT", f"/panels/{panel}", PANEL)
    for window in WINDOWS:
        call("manager", "PUT", f"/windows/{window}", WINDOW)
        call("joiner", "PUT", f"/repairs/{window}", estimate(365, 120))
    call("manager", "PUT", "/windows/one-too-many", WINDOW, 409)
    for days_ahead in range(200):
        call("joiner", "PUT", f"/workshop/extra-visits/{date(1 + 18 * days_ahead)}")
    call("joiner", "PUT", f"/workshop/extra-visits/{date(2)}", status=409)


def book_events():
    for days_ahead in [2 + n % 400 for n in range(500)] + [500 + 7 * n for n in range(500)]:
        call("manager", "POST", "/events", event(days_ahead), 201)


def check_plan():
    plan = call("manager", "GET", "/plan")
    closures = call("manager", "GET", "/calendar")["closures"]
    assert plan["visits"]
    for visit in plan["visits"]:
        assert not any(each["first_day"] <= visit["date"] <= each["last_day"] for each in closures)


def enter_week_late():
    """Half of the panels change windows every day, and then the rest go out as of a week ago.

    Those windows then have their panels changed 1,000 times, and come back today.
    """
    daily, once = WINDOWS[-25:], WINDOWS[-50:-25]

    def visit(days_ahead, returned, collected, panels, status=201):
        batch = [{"window": window, "panel": panel} for window, panel in zip(collected, panels)]
        sent = {"date": date(days_ahead), "returned": returned, "collected": batch}
        return call("joiner", "POST", "/visits", sent, status)

    def enter(windows, work_days, drying_days):
        for window in windows:
            call("joiner", "PUT", f"/repairs/{window}", estimate(work_days, drying_days))

    for days_ahead in range(-7, 0):
        enter(daily, 1, 0)
        visit(days_ahead, [], daily, PANELS[:25])
        visit(days_ahead + 1, daily, [], [])
    enter(once, 3, 4)
    assert visit(-7, [], once, PANELS[25:49] + PANELS[:1], 409)["error"] == "panel_in_use"
    assert visit(-7, [], once, PANELS[25:])["date"] == date(-7)
    for _ in range(20):
        for panels in [PANELS[:25], PANELS[25:]]:
            for window, panel in zip(once, panels):
                call("joiner", "PUT", f"/repairs/{window}/panel", {"panel": panel})
    assert visit(-1, [], WINDOWS[:25], PANELS[:25], 409)["error"] == "panel_in_use"
    visit(0, once, [], [])
    enter(daily + once, 365, 120)
    first = call("joiner", "GET", "/plan")["visits"][0]
    assert first["date"] == date(0) and not first["returns"] and len(first["collections"]) == 50


def check():
    fill()
    assert call("manager", "GET", "/plan")["visits"]

    # With one useful panel, every day's matching tries all the others for every window.
    for panel in PANELS[1:]:
        call("joiner", "PUT", f"/panels/{panel}", PANEL | {"height_mm": {"min": 1, "max": 1}})
    assert len(call("manager", "GET", "/plan")["unplanned"]) == 992

    # With two, a window is dry and waits for the other on nearly every day, and so that's done twice.
    call("joiner", "PUT", f"/panels/{PANELS[1]}", PANEL)
    for at, window in enumerate(WINDOWS[:130]):
        call("joiner", "PUT", f"/repairs/{window}", estimate(60 if at % 2 else 1, 0))
    assert len(call("manager", "GET", "/plan")["unplanned"]) == 878
    for closures in [LONGEST, SCATTERED, MIXED]:
        with_full_calendar(closures, check_plan)
    for window in WINDOWS[:130]:
        call("joiner", "PUT", f"/repairs/{window}", estimate(365, 120))
    for panel in PANELS[1:]:
        call("joiner", "PUT", f"/panels/{panel}", PANEL)

    # Every window of the batch has to be checked against every event, though none needs it.
    harmless = [call("manager", "POST", "/events", event(400) | {"views": []}, 201) for _ in range(1000)]
    with_full_calendar(SCATTERED, enter_week_late)
    batch = [{"window": window, "panel": panel} for window, panel in zip(WINDOWS, PANELS[:49])]
    with_full_calendar(SCATTERED, lambda: call("joiner", "POST", "/visits", {"collected": batch}, 201))
    for booked in harmless:
        call("manager", "DELETE", f"/events/{booked['id']}", status=204)

    # Half of the events are threatened by every window that's away, and the rest leave no gap for
    # the others, so the planner has to try every window on every day of its ten years.
    book_events()
    call("manager", "POST", "/events", event(9), 409)
    rot = {"lower": {"work_days_left": 365}, "reason": "Rot"}
    threats = call("joiner", "POST", f"/repairs/{WINDOWS[0]}/revisions", rot)["threats"]
    assert len(threats) == 500 and all(len(threat["late_windows"]) == 49 for threat in threats)

    for panel in [PANELS[49], PANELS[0]]:
        assert call("joiner", "PUT", f"/repairs/{WINDOWS[0]}/panel", {"panel": panel})["panel"] == panel
    assert call("joiner", "PUT", "/workshop", WORKSHOP)["threats"] == threats
    assert call("manager", "PUT", f"/windows/{WINDOWS[0]}", WINDOW)["threats"] == threats

    assert call("joiner", "DELETE", f"/workshop/extra-visits/{date(1)}")["threats"] == threats
    assert call("joiner", "PUT", f"/workshop/extra-visits/{date(1)}")["threats"] == threats

    call("manager", "PUT", "/house", HOUSE)
    assert len(call("manager", "GET", "/plan")["unplanned"]) == 951
    assert len(call("joiner", "GET", "/events")["events"]) == 1000
    assert len(call("joiner", "GET", "/windows")["windows"]) == 1000

    # Every window that's away is then 200 years late, for every event. The events are booked again
    # afterward, or each of the closures would get a reply of 7 MB.
    for booked in call("manager", "GET", "/events")["events"]:
        call("manager", "DELETE", f"/events/{booked['id']}", status=204)
    added = close_all(LONGEST)
    book_events()
    check_plan()
    assert len(call("joiner", "GET", "/events")["events"]) == 1000
    assert len(call("joiner", "POST", f"/repairs/{WINDOWS[0]}/revisions", rot)["threats"]) == 1000
    assert len(reopen(added[0])["threats"]) == 1000
    assert len(reopen(close("house", 0, 365))["threats"]) == 1000
    repairs, calendar = call("manager", "GET", "/repairs"), call("manager", "GET", "/calendar")

    server.kill()
    server.wait()
    start()
    assert call("manager", "GET", "/repairs") == repairs and call("manager", "GET", "/calendar") == calendar
    server.terminate()
    assert server.wait(30) == 0


start()
try:
    check()
finally:
    server.kill()
for route, seconds in slowest.items():
    print(f"{route}: at most {seconds * 1000:.0f} ms")
