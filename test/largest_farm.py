#!/usr/bin/env python3
"""Runs the built server on a farm that fills every quota, and asks for a year's plan."""
import datetime
import http.client
import json
import os
import random
import subprocess
import time

TOKEN = "a token for the largest farm"
STAGES = ["maintenance", "growing", "nursing", "near_calving"]
today = datetime.date.today()
baled_on = str(today - datetime.timedelta(days=100))
rng = random.Random(1)
connection = http.client.HTTPConnection("127.0.0.1", int(os.environ["PORT"]), timeout=60)


def call(method, path, body=None, status=None):
    headers = {"authorization": f"Bearer {TOKEN}", "content-type": "application/json"}
    connection.request(method, path, None if body is None else json.dumps(body), headers)
    reply = connection.getresponse()
    text = reply.read()
    assert reply.status == status if status else reply.status < 300, (path, reply.status, text)
    return json.loads(text) if text else None


def wait_until_up():
    for _ in range(300):
        try:
            connection.request("GET", "/healthz")
            connection.getresponse().read()
            return
        except OSError:
            connection.close()
            time.sleep(0.1)
    raise SystemExit("the server didn't start")


def stack_hay():
    for n in range(1, 101):
        call("POST", "/places", {"name": f"Place {n}", "cover": rng.choice(["shed", "tarp", "open"])})
        cutting = {"name": f"Cutting {n}", "baled_on": baled_on, "bale_lb": rng.randint(900, 1500)}
        call("POST", "/cuttings", cutting)
        call("POST", f"/cuttings/{n}/tests", {
            "sampled_on": baled_on, "dry_matter_percent": 85,
            "tdn_percent": rng.randint(50, 66), "protein_percent": rng.randint(8, 18)})

    for n in range(1001):
        stack = {"cutting_id": rng.randint(1, 100), "place_id": 1 + n % 100, "row": 1 + n // 100,
                 "bales": rng.randint(10, 90), "day": baled_on}
        call("POST", "/stacks", stack, status=201 if n < 1000 else 409)


def set_needs(head):
    for herd in range(1, 51):
        for n in range(-1, 14):
            year, month = divmod(today.year * 12 + today.month - 1 + n, 12)
            call("PUT", f"/herds/{herd}/needs/{year}-{month + 1:02}", {
                "stage": rng.choice(STAGES), "head": head, "daily_lb_per_head": 28.5,
                "min_tdn_percent": rng.randint(48, 60), "min_protein_percent": rng.randint(7, 12)})


def plan():
    started = time.monotonic()
    found = call("GET", f"/plan?grass_on={today + datetime.timedelta(days=344)}")
    print(f"{time.monotonic() - started:.2f} s, {len(found['feedings'])} feedings,",
          f"{found['bales_for_sale']} to sell, {found['bales_to_buy']} to buy", flush=True)
    assert len(found["stacks"]) == 1000 and not found["missing_needs"]
    check_no_hay_is_idle(found)
    return found


def check_no_hay_is_idle(found):
    """Hay that's left unused is too poor, or still blocked, on the day when a purchase is needed."""
    quality = {stack["id"]: stack["quality"] for stack in call("GET", "/stacks")["stacks"]}
    for stack in found["stacks"]:
        if not stack["unused"] or stack["stays_blocked"]:
            continue
        days_blocked = [feeding["day"] for feeding in found["feedings"]
                        if feeding["place"] == stack["place"] and feeding["row"] < stack["row"]]
        last_blocked = max(days_blocked, default="")
        for bought in found["to_buy"]:
            suits = all(quality[stack["id"]][name] >= least for name, least in bought["at_least"].items())
            assert not suits or bought["needed_by"] <= last_blocked, (stack, bought)


# The audit log has a line for each of the thousands of writes, which would bury a failure.
server = subprocess.Popen(
    [os.environ["PROGRAM"]], env={**os.environ, "FARMER_TOKEN": TOKEN}, stderr=subprocess.DEVNULL)
try:
    wait_until_up()
    stack_hay()
    assert len(call("GET", "/stacks")["stacks"]) == 1000
    for n in range(50):
        call("POST", "/herds", {"name": f"Herd {n}"})

    set_needs(head=30)
    assert plan()["bales_for_sale"] > 0

    # A farm that's a little short takes the most rounds of reserving.
    for head in [85, 120, 100_000]:
        set_needs(head)
        assert plan()["bales_to_buy"] > 0
finally:
    server.terminate()
    server.wait()
