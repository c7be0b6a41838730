"""Starts the built server, and calls it, for the scripts in this folder."""
import contextlib
import datetime
import json
import os
import subprocess
import time
import urllib.error
import urllib.request

URL = os.environ["URL"]
BILLING, ANALYST = "billing-token-for-this-script", "analyst-token-for-this-script"
NEW_YEAR = datetime.datetime(2020, 1, 1, tzinfo=datetime.timezone.utc)
http = urllib.request.build_opener(urllib.request.ProxyHandler({}))


def call(path, token=ANALYST, body=None):
    headers = {"authorization": f"Bearer {token}", "content-type": "application/json"}
    request = urllib.request.Request(URL + path, body and json.dumps(body).encode(), headers)
    try:
        with http.open(request, timeout=120) as reply:
            return reply.status, reply.read()
    except urllib.error.HTTPError as refusal:
        return refusal.code, refusal.read()


def get_bytes(path):
    began = time.monotonic()
    status, body = call(path)
    print(f"{time.monotonic() - began:6.2f} s  {path[:80]}")
    assert status == 200, (status, body)
    return body


def get(path):
    return json.loads(get_bytes(path))


def post(events):
    status, body = call("/events", BILLING, {"events": events})
    return status, json.loads(body)


def wait_until_up(server):
    for _ in range(1200):
        assert server.poll() is None, open("server.log").read()
        try:
            http.open(URL + "/healthz", timeout=5).close()
            return
        except OSError:
            time.sleep(0.1)
    raise TimeoutError("the server didn't start")


@contextlib.contextmanager
def running_server():
    """Runs the server on the folder `data`, and kills it at the end, as a crash would."""
    tokens = {"BILLING_TOKENS": f"billing:{BILLING}", "ANALYST_TOKENS": f"ada:{ANALYST}"}
    with open("server.log", "a") as log:
        server = subprocess.Popen([os.environ["PROGRAM"]], env=os.environ | tokens, stderr=log)
    try:
        wait_until_up(server)
        yield
    finally:
        server.kill()
        server.wait()


def on(day):
    return (NEW_YEAR + datetime.timedelta(days=day)).isoformat()


def attempt(bill, name, day, cents, reason, fee=15):
    result = {"result": "declined", "reason": reason} if reason else {"result": "paid"}
    return {"type": "attempt", "id": name, "bill": bill, "customer": bill, "amount_cents": cents,
            "at": on(day), "by": "schedule", "fee_cents": fee} | result


def post_bills(events):
    began = time.monotonic()
    for at in range(0, len(events), 1000):
        batch = events[at:at + 1000]
        assert post(batch) == (200, {"added": len(batch), "repeated": 0})
    print(f"{time.monotonic() - began:6.2f} s  posting {len(events)} events")
