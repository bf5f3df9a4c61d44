#!/usr/bin/env python3
# Posts a storm in which everyone gives up, and has planners ask for the day's shortages, first one
# alone and then eight at once. Run it in an empty folder, with PROGRAM and PORT set.
import collections
import concurrent.futures
import datetime
import math
import multiprocessing
import pathlib
import random
import sys
import time
import uuid

sys.path.append(str(pathlib.Path(__file__).parent.parent / "test"))
from harness import MIDNIGHT, RAIN, WORKERS, connect, get, post, somewhere, start

RIDERS = 100_000
TRIES = 6
DECLINES = 5
CARS = 20_000
LONGEST_WAIT_ALONE = 5

Rider = collections.namedtuple("Rider", "name first place requests")


def rider(number):
    """Each of the rider's requests is its id and the cars that decline it."""
    rng = random.Random(number)
    names = [str(uuid.UUID(int=rng.getrandbits(128), version=4)) for _ in range(1 + TRIES)]
    requests = [(name, rng.sample(range(CARS), DECLINES)) for name in names[1:]]
    return Rider(names[0], RAIN + number * 4 * 3600 // RIDERS, somewhere(rng), requests)


def send_share(worker):
    connection = connect()
    for name, first, place, requests in map(rider, range(worker, RIDERS, WORKERS)):
        fields = {"rider": name, "reports_declines": True, **place}
        for attempt, (request, cars) in enumerate(requests):
            second = first + attempt * 240
            post(connection, "app", "/requests", second, request=request, **fields)
            for car in cars:
                post(connection, "app", "/declines", second + 20, request=request, car=f"c{car}")
            post(connection, "app", "/cancellations", second + 200, request=request)


def cell_of(place):
    """The hexagon whose center is nearest, in meters."""
    x, y, width = place["lon"] * 111_195, place["lat"] * 111_195, math.sqrt(3) * 500
    rows = [math.floor(y / 750), math.ceil(y / 750)]
    near = [(round(x / width - r / 2), r) for r in rows]
    return min(near, key=lambda it: math.dist((x, y), ((it[0] + it[1] / 2) * width, it[1] * 750)))


def check_areas(areas):
    started = collections.defaultdict(list)
    for it in map(rider, range(RIDERS)):
        started[it.first // 900 * 900, cell_of(it.place)].append(it)

    assert sum(area["abandoned"] for area in areas) > 0.99 * RIDERS
    for area in areas:
        slot = (datetime.datetime.fromisoformat(area["from"]) - MIDNIGHT).seconds
        cells = [(row["cell"]["q"], row["cell"]["r"]) for row in area["cells"]]
        riders = [it for cell in cells for it in started[slot, cell]]
        cars = {car for it in riders for _, declined in it.requests for car in declined}
        assert (area["declined"], area["declining_cars"]) == (len(riders), len(cars)), area["from"]


def main():
    server = start()
    try:
        began = time.monotonic()
        with multiprocessing.Pool(WORKERS) as pool:
            pool.map(send_share, range(WORKERS))
        print(f"{RIDERS * TRIES * (DECLINES + 2) / (time.monotonic() - began):,.0f} posts a second")

        began = time.monotonic()
        alone = get("planner", "/shortages")
        waited = time.monotonic() - began
        check_areas(alone["areas"])
        with concurrent.futures.ThreadPoolExecutor(8) as planners:
            assert list(planners.map(get, ["planner"] * 8, ["/shortages"] * 8)) == [alone] * 8
        assert waited < LONGEST_WAIT_ALONE, waited
    finally:
        server.terminate()
        server.wait()


if __name__ == "__main__":
    main()
