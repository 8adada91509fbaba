#!/usr/bin/env python3
"""Runs the built server on a farm that fills every quota, and follows a year's plan on paper."""
import collections
import datetime
import os
import random
import subprocess
import time

from farm import TOKEN, Farm, baled_on, year_plan

farm = Farm(int(os.environ["PORT"]), random.Random(1))


def plan(without=None):
    started = time.monotonic()
    found = farm.call("GET", year_plan + (f"&without_cutting_id={without}" if without else ""))
    doubted = {stack_id for stack_id, stack in farm.stacks.items() if stack["cutting_id"] == without}
    print(f"{time.monotonic() - started:.2f} s, {len(found['feedings'])} feedings,",
          f"{found['bales_for_sale']} to sell, {found['bales_to_buy']} to buy", flush=True)
    assert len(found["stacks"]) == 1000 and not found["missing_needs"]
    assert all(line["unused"] == line["bales"] for line in found["stacks"] if line["id"] in doubted)
    check_no_hay_is_idle(found, doubted)
    check_counts(found)
    check_purchases(found)
    return found


def check_no_hay_is_idle(found, doubted):
    """Hay that's left unused is too poor, or still blocked, on the day when a purchase is needed."""
    quality = {stack["id"]: stack["quality"] for stack in farm.call("GET", "/stacks")["stacks"]}
    for stack in found["stacks"]:
        if not stack["unused"] or stack["stays_blocked"] or stack["id"] in doubted:
            continue
        days_blocked = [feeding["day"] for feeding in found["feedings"]
                        if feeding["place"] == stack["place"] and feeding["row"] < stack["row"]]
        last_blocked = max(days_blocked, default="")
        for bought in found["to_buy"]:
            suits = all(quality[stack["id"]][name] >= least for name, least in bought["at_least"].items())
            assert not suits or bought["needed_by"] <= last_blocked, (stack, bought)


def check_counts(found):
    """Each feeding is of bales that are there and in reach, and each stack's line adds them up."""
    left = {stack_id: stack["bales"] for stack_id, stack in farm.stacks.items()}
    places, for_calving = collections.defaultdict(list), collections.Counter()
    for stack_id, stack in farm.stacks.items():
        places[stack["place_id"]].append(stack_id)  # They were stacked from the front, one to a row.

    for feeding in found["feedings"]:
        stack_id, day = feeding["stack_id"], datetime.date.fromisoformat(feeding["day"])
        rows = places[farm.stacks[stack_id]["place_id"]]
        assert rows[0] == stack_id and 1 <= feeding["bales"] <= left[stack_id], feeding
        left[stack_id] -= feeding["bales"]
        if not left[stack_id]:
            rows.pop(0)
        if farm.needs[feeding["herd_id"], day.year, day.month]["stage"] == "near_calving":
            for_calving[stack_id] += feeding["bales"]

    for line in found["stacks"]:
        assert line["for_sale"] + line["unused"] == left[line["id"]], line
        assert line["for_calving"] == for_calving[line["id"]], line
    assert found["bales_reserved_for_calving"] == sum(for_calving.values())
    assert found["bales_for_sale"] == sum(line["for_sale"] for line in found["stacks"])


def sound_pounds(stack, day):
    """Weights here are in thousandths of a pound."""
    cutting = farm.cuttings[stack["cutting_id"]]
    daily_loss = {"shed": 15, "tarp": 40, "open": 100}[farm.covers[stack["place_id"]]]
    sound = 100_000 - daily_loss * (day - baled_on).days
    return cutting["bale_lb"] * cutting["dry_matter_percent"] * 10 * sound // 100_000


def is_good_enough(stack, need):
    cutting = farm.cuttings[stack["cutting_id"]]
    return all(cutting[name] >= need[f"min_{name}"] for name in ["tdn_percent", "protein_percent"])


def check_purchases(found):
    """The plan buys just what the herds lack, going by the records that were sent to the server."""
    given, opened = collections.defaultdict(list), collections.Counter()
    for feeding in found["feedings"]:
        given[feeding["herd_id"], feeding["day"]].append(feeding)

    first = datetime.date.fromisoformat(found["first_day"])
    days = (datetime.date.fromisoformat(found["last_day"]) - first).days + 1
    assert days >= 364
    for herd in range(1, 51):
        in_feeder, stack, quality, left_of_bought = 0, None, None, 0
        for day in (first + datetime.timedelta(days=n) for n in range(-30, days)):
            need = farm.needs.get((herd, day.year, day.month))
            if not need:
                assert day < first
                continue
            if quality != (need["min_tdn_percent"], need["min_protein_percent"]):
                quality, left_of_bought = (need["min_tdn_percent"], need["min_protein_percent"]), 0
            if stack and not is_good_enough(stack, need):
                in_feeder = 0
            newest = in_feeder
            for recorded in farm.fed[herd, str(day)]:
                if is_good_enough(farm.stacks[recorded["stack_id"]], need):
                    stack = farm.stacks[recorded["stack_id"]]
                    newest = sound_pounds(stack, day)
                    in_feeder += recorded["bales"] * newest

            for feeding in given[herd, str(day)]:
                stack = farm.stacks[feeding["stack_id"]]
                assert is_good_enough(stack, need), feeding
                newest = feeding["bales"] * sound_pounds(stack, day)
                in_feeder += newest
                if day == first:
                    assert in_feeder - sound_pounds(stack, day) < need["head"] * 28_500, feeding

            spare = in_feeder - need["head"] * 28_500
            if spare < 0 and day >= first:
                bales = (-spare - left_of_bought + 999_999) // 1_000_000
                opened[(herd, *quality)] += bales
                left_of_bought += bales * 1_000_000 + spare
            in_feeder = max(min(spare, newest), 0)

    bought = {(line["herd_id"], line["at_least"]["tdn_percent"], line["at_least"]["protein_percent"]):
              line["bales"] for line in found["to_buy"]}
    assert bought == opened
    assert found["bales_to_buy"] == sum(bought.values())


# The audit log has a line for each of the thousands of writes, which would bury a failure.
server = subprocess.Popen(
    [os.environ["PROGRAM"]], env={**os.environ, "FARMER_TOKEN": TOKEN}, stderr=subprocess.DEVNULL)
try:
    farm.wait_until_up(seconds=30)
    farm.set_up()
    farm.stack_hay(places=100)
    assert len(farm.call("GET", "/stacks")["stacks"]) == 1000

    farm.set_needs(head=30)
    assert plan()["bales_for_sale"] > 0

    # A farm that's a little short takes the most rounds of reserving.
    for head in [85, 120, 100_000]:
        farm.set_needs(head)
        assert plan()["bales_to_buy"] > 0

    farm.feed_for_a_month()
    farm.set_needs(head=30)
    assert plan()["bales_for_sale"] > 0
    farm.set_needs(head=85)
    assert plan()["bales_to_buy"] > 0
    assert plan(without=farm.most_stacked_cutting())["bales_to_buy"] > 0
finally:
    server.terminate()
    server.wait()
