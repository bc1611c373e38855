#!/usr/bin/env python3
"""Logs a large wind farm's visits through the built server, and checks its calendar.

Each of 60 turbines is visited weekly for 84 weeks, and gets batteries that last five nights. So in
a season of 52 weeks, each has 260 nights covered and 104 lost. Then every set of batteries is found
to have lasted four nights, which loses one more each week.

Last, one recorder's stay grows to 3,000 visits, and is moved to the next turbine. Another's visits
are all struck out, which leaves its findings at no turbine.
"""
import datetime
import http.cookiejar
import json
import os
import subprocess
import time
import urllib.request

TURBINES, WEEKS, FIRST_VISIT = 60, 84, datetime.date(2023, 7, 3)
LONG_STAY = 3000
ADMIN = {"email": "admin@example.com", "password": "a-password"}

browser = urllib.request.build_opener(
    urllib.request.ProxyHandler({}),
    urllib.request.HTTPCookieProcessor(http.cookiejar.CookieJar()),
)


def call(export, **arguments):
    request = urllib.request.Request(
        f"{os.environ['URL']}/_calls/{export}",
        json.dumps(arguments).encode(),
        {"content-type": "application/json"},
    )
    with browser.open(request, timeout=30) as reply:
        return json.load(reply)


def timed(export, **arguments):
    start = time.monotonic()
    result = call(export, **arguments)
    print(f"{export} took {time.monotonic() - start:.3f} s")
    return result


def wait_until_serving():
    for _ in range(300):
        try:
            return browser.open(f"{os.environ['URL']}/healthz", timeout=5).close()
        except OSError:
            time.sleep(0.1)
    raise SystemExit("the server didn't start")


def set_up():
    call("account/sign_in", **ADMIN)
    names = ",".join(str(number) for number in range(TURBINES))
    call("turbines/add", names=names)
    call("recorders/add", names=names)
    call("supplies/add", kind="battery", details={"name": "Alkaline", "nights": 5})
    call("supplies/add", kind="card", details={"name": "Large", "nights": 30})
    nights = {"first_night": "2024-01-01", "last_night": "2024-12-29", "nights_needed": 260}
    call("seasons/add", season={"name": "2024", **nights})


def log_visits():
    battery, card = call("supplies/list")
    for turbine, recorder in zip(call("turbines/list"), call("recorders/list")):
        for week in range(WEEKS):
            call("visits/log", report={
                "recorder_id": recorder["id"],
                "turbine_id": turbine["id"],
                "day": str(FIRST_VISIT + datetime.timedelta(weeks=week)),
                "time": "12:00",
                "is_taken_away": False,
                "battery_id": battery["id"],
                "card_id": card["id"],
                "mic_test": "passed",
            })


def record_findings():
    for recorder in call("recorders/list"):
        for week in range(WEEKS):
            call("findings/record", recorder_id=recorder["id"], loss={
                "cause": "batteries",
                "first_night": str(FIRST_VISIT + datetime.timedelta(weeks=week, days=4)),
                "note": "x" * 1000,
            })


def check_findings():
    [early] = timed("supplies/ran_out_early")
    assert (early["count"], early["fewest_nights"]) == (TURBINES * WEEKS, 4), early
    assert len(timed("findings/at_turbine", id=call("turbines/list")[0]["id"])) == WEEKS
    assert len(timed("findings/on_recorder", id=call("recorders/list")[0]["id"])) == WEEKS


def move_a_long_stay():
    (wrong, right, *_), recorder = call("turbines/list"), call("recorders/list")[0]
    for days_before in range(1, LONG_STAY - WEEKS + 1):
        visit_id = call("visits/log", report={
            "recorder_id": recorder["id"],
            "turbine_id": wrong["id"],
            "day": str(FIRST_VISIT - datetime.timedelta(days=days_before)),
            "time": "12:00",
            "is_taken_away": False,
            "mic_test": "passed",
            "notes": "x" * 1000,
        })
    stay = timed("stays/to_move", id=visit_id)
    timed("stays/move", id=visit_id, seen=stay["visits"], turbine_id=right["id"])
    assert call("history/to_turbine", id=wrong["id"]) == []
    assert len(call("history/to_turbine", id=right["id"])) == LONG_STAY + WEEKS


def leave_findings_behind():
    assert timed("strays/all") == []
    recorder = call("recorders/list")[-1]
    for visit in call("history/to_recorder", id=recorder["id"]):
        seen = call("history/one", id=visit["id"])["report"]
        call("corrections/strike_out", id=visit["id"], seen=seen, reason="Wrong")
    assert [it["recorder_id"] for it in timed("strays/all")] == [recorder["id"]] * WEEKS


def check(covered, lost):
    tallies = [turbine["tally"] for turbine in timed("nights/overview")["turbines"]]
    assert [(it["covered"], it["lost"]) for it in tallies] == [(covered, lost)] * TURBINES, tallies
    assert len(timed("forecast/soonest_first")) == TURBINES
    assert len(timed("history/all")) == TURBINES * WEEKS


settings = {"ADMIN_EMAIL": ADMIN["email"], "ADMIN_PASSWORD": ADMIN["password"]}
with open("server.log", "w") as log:
    server = subprocess.Popen([os.environ["PROGRAM"]], env=os.environ | settings, stdout=log, stderr=log)
    try:
        wait_until_serving()
        set_up()
        log_visits()
        check(covered=260, lost=104)
        record_findings()
        check(covered=208, lost=156)
        check_findings()
        move_a_long_stay()
        leave_findings_behind()
    finally:
        server.terminate()
        server.wait()
