# Starts the built server and calls it, for test/rainy_day.py and slow/storm.py. It takes the
# program's path in PROGRAM and a free port in PORT. Times are in seconds after MIDNIGHT.
import datetime
import http.client
import json
import os
import socket
import subprocess
import time

PORT = int(os.environ["PORT"])
WORKERS = 32
MIDNIGHT = datetime.datetime(2025, 12, 1, tzinfo=datetime.timezone.utc)
DAY = "from=2025-12-01T00:00:00Z&to=2025-12-02T00:00:00Z"
RAIN = 8 * 3600


def token(role):
    return f"{role}-token-for-this-test"


def start():
    roles = ["app", "fleet", "planner", "analyst"]
    tokens = {f"{role.upper()}_TOKENS": f"{role}:{token(role)}" for role in roles}
    with open("server.log", "a") as log:
        server = subprocess.Popen([os.environ["PROGRAM"]], env={**os.environ, **tokens}, stderr=log)
    while server.poll() is None:
        try:
            socket.create_connection(("127.0.0.1", PORT)).close()
            return server
        except ConnectionRefusedError:
            time.sleep(0.05)
    raise AssertionError("the server didn't start")


def connect():
    return http.client.HTTPConnection("127.0.0.1", PORT, timeout=60)


def post(connection, role, path, second, expected=204, **fields):
    fields["at"] = (MIDNIGHT + datetime.timedelta(seconds=second)).isoformat()
    headers = {"Content-Type": "application/json", "Authorization": f"Bearer {token(role)}"}
    connection.request("POST", path, json.dumps(fields).encode(), headers)
    response = connection.getresponse()
    text = response.read()
    assert response.status == expected, (path, response.status, text)


def get(role, path):
    began = time.monotonic()
    connection = connect()
    connection.request("GET", f"{path}?{DAY}", headers={"Authorization": f"Bearer {token(role)}"})
    response = connection.getresponse()
    text = response.read()
    assert response.status == 200, (path, response.status, text)
    print(f"{path}: {len(text):,} bytes in {time.monotonic() - began:.1f} s")
    return json.loads(text)


def somewhere(rng):
    return {"lat": rng.uniform(1.27, 1.45), "lon": rng.uniform(103.65, 103.99)}
