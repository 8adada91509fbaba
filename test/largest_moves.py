#!/usr/bin/env python3
"""Asks the built server what to move on a farm that fills every quota, and records the list."""
import os
import random
import subprocess
import time

from farm import TOKEN, Farm, year_plan

farm = Farm(int(os.environ["PORT"]), random.Random(1))


def ask(path):
    started = time.monotonic()
    promised = farm.call("GET", path)
    print(f"{time.monotonic() - started:.2f} s, {promised['bales_to_move']} to move,",
          f"{promised['bales_to_buy_before']} to buy, and then {promised['bales_to_buy']}", flush=True)
    assert 0 < promised["bales_to_move"] < 10 * (promised["bales_to_buy_before"] - promised["bales_to_buy"])
    assert promised["bales_to_move"] == sum(move["bales"] for move in promised["moves"])
    return promised


def record(move):
    """It's of a whole stack, with no hay in front of it and some behind."""
    stack = farm.stacks.pop(move["stack_id"])
    assert (move["row"], move["bales"]) == (stack["row"], stack["bales"]), move
    assert min(other["row"] for other in farm.stacks.values() if other["place_id"] == stack["place_id"]) > stack["row"]
    farm.call("POST", f"/stacks/{move['stack_id']}/move", {"place_id": farm.side_lot, "bales": move["bales"]})


def follow(more=""):
    promised = ask(moves_path + more)
    for move in promised["moves"]:
        record(move)

    planned = farm.call("GET", year_plan + more)
    for name in ["bales_to_buy", "to_buy", "bales_for_sale", "bales_reserved_for_calving", "missing_needs"]:
        assert planned[name] == promised[name], name


server = subprocess.Popen(
    [os.environ["PROGRAM"]], env={**os.environ, "FARMER_TOKEN": TOKEN}, stderr=subprocess.DEVNULL)
try:
    farm.wait_until_up(seconds=30)
    farm.set_up()

    # Lines this long leave thousands of bales blocked, while the herds go short.
    farm.stack_hay(places=30)
    farm.set_needs(head=95)

    moves_path = farm.add_side_lot()
    follow()

    # Its stacks now block rows that the herds would have eaten their way to.
    follow(f"&without_cutting_id={farm.most_stacked_cutting()}")
finally:
    server.terminate()
    server.wait()
