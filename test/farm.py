"""Fills a running server with a farm that's as large as the quotas allow, and keeps a copy."""
import collections
import datetime
import http.client
import json
import time

TOKEN = "a token for the largest farm"
STAGES = ["maintenance", "growing", "nursing", "near_calving"]
today = datetime.date.today()
baled_on = today - datetime.timedelta(days=100)
year = f"grass_on={today + datetime.timedelta(days=344)}"
year_plan = f"/plan?{year}"


class Farm:
    def __init__(self, port, rng):
        self.connection = http.client.HTTPConnection("127.0.0.1", port, timeout=300)
        self.rng = rng
        self.covers, self.cuttings, self.stacks, self.needs = {}, {}, {}, {}
        self.fed = collections.defaultdict(list)

    def send(self, method, path, body=None):
        headers = {"authorization": f"Bearer {TOKEN}", "content-type": "application/json"}
        self.connection.request(method, path, None if body is None else json.dumps(body), headers)
        reply = self.connection.getresponse()
        return reply.status, reply.read()

    def call(self, method, path, body=None):
        status, text = self.send(method, path, body)
        assert status < 300, (path, status, text)
        return json.loads(text) if text else None

    def wait_until_up(self, seconds):
        for _ in range(seconds * 10):
            try:
                return self.send("GET", "/healthz")
            except OSError:
                self.connection.close()
                time.sleep(0.1)
        raise SystemExit("the server didn't start")

    def set_up(self):
        """Adds 100 places, 100 cuttings and 50 herds."""
        rng = self.rng
        for n in range(1, 101):
            self.covers[n] = rng.choice(["shed", "tarp", "open"])
            self.call("POST", "/places", {"name": f"Place {n}", "cover": self.covers[n]})
            cutting = {"name": f"Cutting {n}", "baled_on": str(baled_on), "bale_lb": rng.randint(900, 1500)}
            self.call("POST", "/cuttings", cutting)
            test = {"sampled_on": str(baled_on), "dry_matter_percent": 78 + n % 15,
                    "tdn_percent": rng.randint(50, 66), "protein_percent": rng.randint(8, 18)}
            self.call("POST", f"/cuttings/{n}/tests", test)
            self.cuttings[n] = cutting | test

        for n in range(50):
            self.call("POST", "/herds", {"name": f"Herd {n}"})

    def add_side_lot(self):
        """Returns the path that asks what to move to a new place."""
        self.side_lot = self.call("POST", "/places", {"name": "Side lot", "cover": "open"})["id"]
        return f"/moves?{year}&to_place_id={self.side_lot}"

    def stack_hay(self, places, count=1000):
        """Replaces the hay with `count` stacks, which have about 50,000 bales in all."""
        for stack_id, stack in self.stacks.items():
            self.call("POST", f"/stacks/{stack_id}/discard", {"bales": stack["bales"]})

        self.stacks = {}
        for n in range(1001 if count == 1000 else count):
            stack = {"cutting_id": self.rng.randint(1, 100), "place_id": 1 + n % places, "row": 1 + n // places,
                     "bales": self.rng.randint(10, 90) * 1000 // count, "day": str(baled_on)}
            if n < 1000:
                self.stacks[self.call("POST", "/stacks", stack)["to_stack"]] = stack
            else:
                assert self.send("POST", "/stacks", stack)[0] == 409

    def most_stacked_cutting(self):
        return collections.Counter(stack["cutting_id"] for stack in self.stacks.values()).most_common(1)[0][0]

    def set_needs(self, head):
        rng = self.rng
        for herd in range(1, 51):
            for n in range(-1, 14):
                year, month = divmod(today.year * 12 + today.month - 1 + n, 12)
                need = {"stage": rng.choice(STAGES), "head": head, "daily_lb_per_head": 28.5,
                        "min_tdn_percent": rng.randint(48, 60), "min_protein_percent": rng.randint(7, 12)}
                self.call("PUT", f"/herds/{herd}/needs/{year}-{month + 1:02}", need)
                self.needs[herd, year, month + 1] = need

    def feed_for_a_month(self):
        """Records a feeding for each herd on each of the last 32 days, and empties no stack."""
        today_in_iowa = datetime.date.fromisoformat(self.call("GET", "/stacks")["day"])
        for herd in range(1, 51):
            for day in (str(today_in_iowa - datetime.timedelta(days=n)) for n in range(32)):
                stack_id = self.rng.choice([n for n, stack in self.stacks.items() if stack["bales"] > 3])
                bales = self.rng.randint(1, 3)
                self.call("POST", f"/stacks/{stack_id}/feed", {"herd_id": herd, "bales": bales, "day": day})
                self.stacks[stack_id]["bales"] -= bales
                self.fed[herd, day].append({"stack_id": stack_id, "bales": bales})
