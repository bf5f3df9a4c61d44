#!/usr/bin/env python3
# Posts a day with a rainy hour to the built server, kills it, and checks the reports that it gives
# after a restart. It takes the program's path in PROGRAM and a free port in PORT. An argument sets
# the number of riders, which slow/city_day.sh uses.
import collections
import multiprocessing
import random
import sys
import time

from harness import RAIN, WORKERS, connect, get, post, somewhere, start

RIDERS = int(sys.argv[1]) if len(sys.argv) > 1 else 3000
CARS = RIDERS // 100
DECLINING_CARS = 3000


def ride(connection, number, sent):
    """One rider in ten is caught downtown in the rain, and asks six times. Their app reports
    declines, and two cars turn down each try of every third one."""
    rng = random.Random(number)
    in_rain = number % 10 == 0
    tries = 6 if in_rain else 1
    is_served = rng.random() < (0.3 if in_rain else 0.95)
    first = RAIN + rng.randrange(3600) if in_rain else rng.randrange(86400)
    downtown = {"lat": rng.gauss(1.29, 0.005), "lon": rng.gauss(103.85, 0.005)}
    place = downtown if in_rain else somewhere(rng)
    is_declined = number % 30 == 0
    fields = {"rider": f"r{number}", "reports_declines": in_rain, **place}
    for attempt in rng.sample(range(tries), tries):
        request, second = f"{number}-{attempt}", first + attempt * 240
        post(connection, "app", "/requests", second, request=request, **fields)
        for car in rng.sample(range(CARS), 2 if is_declined else 0):
            post(connection, "app", "/declines", second + 20, request=request, car=f"c{car}")
        ending = "/pickups" if is_served and attempt == tries - 1 else "/cancellations"
        post(connection, "app", ending, second + 200, request=request)
    sent.update(requests=tries, trips=1, served=int(is_served), abandoned=int(not is_served))
    if not is_served:
        sent["declined" if is_declined else "no_car" if in_rain else "unexplained"] += 1


def drive(connection, number, sent):
    """A car is idle for every other five minutes of two hours."""
    rng = random.Random(-number)
    first = rng.randrange(20 * 3600)
    for step in range(24):
        availability = "busy" if step % 2 else "idle"
        fields = {"car": f"c{number}", "availability": availability, **somewhere(rng)}
        post(connection, "fleet", "/positions", first + step * 300, **fields)
    sent.update(idle_car_minutes=60)


def send_share(worker):
    connection, sent = connect(), collections.Counter()
    for number in range(worker, RIDERS, WORKERS):
        ride(connection, number, sent)
    for number in range(worker, CARS, WORKERS):
        drive(connection, number, sent)
    return sent


def send_long_trip():
    """A retry each second, with the longest names and the latest first, and then too many cars."""
    connection = connect()
    fields = {"rider": "r" * 128, "lat": 90, "lon": -180}
    for second in reversed(range(2000)):
        post(connection, "app", "/requests", second, request=f"{second:0128}", **fields)
    for second in range(101):
        post(connection, "app", "/pickups", 2000, request=f"{second:0128}")
    post(connection, "app", "/requests", 2000, expected=409, request="one too many", **fields)
    post(connection, "app", "/pickups", 2000, request=f"{500:0128}")
    return collections.Counter(requests=2000, trips=1, served=1)


def send_many_declines():
    """Three riders give up at the South Pole, and thousands of cars decline the first."""
    connection = connect()
    for name in ["x" * 128, "y", "z"]:
        post(connection, "app", "/requests", 0, request=name, rider=name, lat=-90, lon=0)
    for car in reversed(range(DECLINING_CARS)):
        post(connection, "app", "/declines", car, request="x" * 128, car=f"{car:0128}")
    return collections.Counter(requests=3, trips=3, abandoned=3, declined=1, unexplained=2)


def check_reports(sent):
    cells = get("planner", "/cells")["cells"]
    totals = ["requests", "trips", "served", "abandoned", "open", "idle_car_minutes"]
    for name in totals + ["declined", "no_car", "unexplained"]:
        assert round(sum(cell[name] for cell in cells)) == sent[name], name

    areas = get("planner", "/shortages")["areas"]
    worst = max(areas, key=lambda area: area["abandoned"])
    assert worst["from"].startswith("2025-12-01T08:") and worst["cause"] == "lacking_cars", worst
    assert len(worst["cells"]) > 1 and worst["requests"] > 5 * worst["trips"], worst
    assert worst["basis"] == "reported" and 2 <= worst["declining_cars"] <= CARS, worst
    [pole] = [area for area in areas if area["cells"][0]["center"]["lat"] < 0]
    assert pole["declining_cars"] == DECLINING_CARS, pole

    report = get("analyst", "/totals")
    districts = report["districts"]
    assert districts and all(district["trips"] >= 10 for district in districts)
    assert [line["from"] for line in report["city"]] == sorted({row["from"] for row in districts})
    for line in report["city"]:
        rows = [row for row in districts if row["from"] == line["from"]]
        assert line["districts_counted"] == len(rows), line
        for name in ["requests", "trips", "served", "abandoned", "open"]:
            assert line[name] == sum(row[name] for row in rows), (name, line)

        # Each district's idle time was rounded down by less than a tenth.
        tenths = sum(round(row["idle_car_minutes"] * 10) for row in rows)
        assert 0 <= round(line["idle_car_minutes"] * 10) - tenths < len(rows), line


def main():
    server = start()
    try:
        began = time.monotonic()
        with multiprocessing.Pool(WORKERS) as pool:
            sent = sum(pool.map(send_share, range(WORKERS)), collections.Counter())
        print(f"posted {dict(sent)} in {time.monotonic() - began:.1f} s")
        sent += send_long_trip() + send_many_declines()

        server.kill()
        server.wait()
        server = start()
        check_reports(sent)
    finally:
        server.terminate()
        server.wait()


if __name__ == "__main__":
    main()
