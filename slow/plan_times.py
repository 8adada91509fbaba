#!/usr/bin/env python3
"""Times a year's plan on 150 farms that fill every quota, under `stet run` on a new database.

It takes about 15 minutes, or 5 with --release, which times the optimized build. --moves times
their lists of moves instead. With --twelve each farm's hay is in 12 stacks, which have 81 lists.
"""
import os
import pathlib
import random
import shutil
import signal
import statistics
import subprocess
import sys
import tempfile
import time

PROJECT = pathlib.Path(__file__).resolve().parent.parent
sys.path.insert(0, str(PROJECT / "test"))
from farm import TOKEN, Farm, year_plan

PORT = int(os.environ.get("PORT", 8093))
OWN_FLAGS = ["--moves", "--twelve"]


def time_plans(farm):
    """Yields each plan's seconds. The slowest have long lines of rows, and are short of hay."""
    path = farm.add_side_lot() if "--moves" in sys.argv else year_plan
    is_twelve = "--twelve" in sys.argv
    for places in [4] * 5 if is_twelve else [100, 30, 10, 10, 3]:
        farm.stack_hay(places, 12 if is_twelve else 1000)
        for head in range(70, 160, 15 if is_twelve else 3):
            farm.set_needs(head)
            started = time.monotonic()
            status, text = farm.send("GET", path)
            seconds = time.monotonic() - started
            print(f"{seconds:5.2f} s with {places} places and {head} head", flush=True)
            assert status == 200, text
            yield seconds


# Each project's folder has its own development database, so a copy leaves yours alone.
with tempfile.TemporaryDirectory() as copy:
    for folder in ["src", "saved"]:
        shutil.copytree(PROJECT / folder, f"{copy}/{folder}")
    shutil.copy(PROJECT / "package.stet", copy)

    settings = {"FARMER_TOKEN": TOKEN, "PORT": str(PORT)}
    inherited = {name: value for name, value in os.environ.items() if name != "DATABASE_URL"}
    server = subprocess.Popen(
        ["stet", "run", *(flag for flag in sys.argv[1:] if flag not in OWN_FLAGS)], cwd=copy,
        env=inherited | settings, stderr=subprocess.DEVNULL, start_new_session=True)
    try:
        farm = Farm(PORT, random.Random(1))
        farm.wait_until_up(seconds=300)
        assert not farm.call("GET", "/places")["items"], "the database isn't a new one"
        farm.set_up()
        times = list(time_plans(farm))
    finally:
        os.killpg(server.pid, signal.SIGTERM)
        server.wait()

print(f"median {statistics.median(times):.1f} s, slowest {max(times):.1f} s,",
      f"{sum(seconds > 3 for seconds in times)} of {len(times)} over 3 s")
