# Reviews

## 2027-01-09, of c916ff2
Three bugs were found. Unless a case says otherwise, today is 2027-01-09, all hay was baled and stacked today in bales of 1,250 lb at 80% dry matter, and each head eats 25 lb. "57/8" means 57% TDN and 8% protein.

### Bug 1: cows near calving go short because a less needy herd got hay
**Input.** `GET /plan?grass_on=2027-03-01&days_late=0`, with these needs in January and February:

| Herd | Stage | Head | Needs |
|-|-|-|-|
| A | near calving | 80 | 57/8 |
| B | near calving | 90 | 54/6 |
| C | nursing | 80 | 48/6 |

The stacks, in the order of entry, are 148 bales of 57/11 in row 1 of a tarped place, 87 of 60/7 in row 1 of an open place, and 101 of 54/8 in row 2 of the tarped place.

**Right answer.** Nothing to buy for A or B, by rule 1: they "never go short because another herd got it". Delete herd C and the plan feeds both in full, with 115 bales to sell.

**What it did.** It gives C 41 bales of the 60/7, which B could have eaten, and gives B 57 of the 57/11, the only hay that suits A. A runs out on 2027-02-23 and has 12 bales to buy. README.md allowed that a stage "may lack more" on a farm with rows, but rule 1 makes no such exception. On 46 of 300,000 generated farms of up to 4 stacks, the herds near calving lacked over 1,000 lb more for the others being there, and on one it was about 42,000.

### Bug 2: follow a plan that has nothing to buy, and a later one says to buy 97 bales
**Input.** Always ask `GET /plan?grass_on=2027-04-01&days_late=0`. From January to March the herds are, in order, 100 near calving that need 54/8, 40 growing that need 57/11, and 60 on maintenance that need 54/8. The stacks, in the order of entry, are 111 bales of 61/13 in row 1 of a shed, 129 of 64/11 in row 1 of a tarped place, 185 of 61/10 in the shed's row 2, and 79 of 61/13 in the tarped row 2.

The plan offers 3 bales, so record that sale. The next has nothing to buy, and offers 4 more. Record just its feedings for today, which are 3, 1 and 2 bales from stack 2, and ask again on 2027-01-10.

**Right answer.** Nothing to buy. The hands did just what they were told, nothing else changed, and the rest of yesterday's plan still feeds every herd. No owner would accept that the same hay is enough on one day, and 97 bales short on the next. Rule 5 begins "I'm never told to buy hay for a day on which that herd could have had a bale that the plan leaves unused", though its narrower second sentence is met.

**What it did.** It says to buy 97 bales for the herd on maintenance by 2027-01-25, and leaves unused 183 bales of the 61/10, which suit that herd and which the first plan fed it from.

It also happens after a large sale, and to cows near calving. With the same question, sell all that's offered on 2027-01-09, and record each day's feedings from that day's plan:
- **229 sold, and then 90 to buy.** The stacks are 115 of 55/10 in a shed's row 1, 229 of 58/12 under a tarp, and 342 of 55/9 in the shed's row 2. There are 80 nursing at 54/10; 40 that are growing at 57/10 in January, and then on maintenance at 48/8; and 100 that are near calving at 51/8 until they're growing at 54/8 in March. On 2027-01-31 there's nothing to buy. On 2027-02-01 there are 90 to buy, 27 of them by that same day, and 91 are unused.
- **8 sold, and then 18 to buy, some for cows near calving.** An open place has 51 of 61/11, 2 of 61/11 and 35 of 64/11 in rows 1 to 3, and a shed has 22 of 64/12 and 26 of 58/10 in rows 1 and 2. They're entered row by row. There are 20 at 57/9, which are nursing, growing and near calving in the three months, and 40 near calving at 57/11. On 2027-01-30 there's nothing to buy. On 2027-01-31 there are 18, of which 4 are for the 40.

All three were seen through the server, on the tests' clock. Of 47,794 generated farms of up to 6 stacks that began with nothing to buy and sold all that was offered, 63 were later told to buy over 5 bales, and 11 over 25.

### Bug 3: a large farm that has enough hay gets 504 and no plan
**Input.** Start `stet run --release` on a new database, with `PORT=8094` and `FARMER_TOKEN` set to test/farm.py's `TOKEN`. Run this with `PYTHONPATH=test`. It makes 50 herds and 1,000 stacks in two rows, which is within the quotas. It was run on 2027-01-09, and another day is another case.

```python
from farm import Farm
farm, x = Farm(8094, None), 3
def below(n):
    global x
    x = x * 48271 % 2147483647
    return x % n
def add(path, **body): return farm.call("POST", path, body)
day = "2026-10-01"
for h in range(50): add("/herds", name=f"H{h}")
for month in range(1, 13):
    for h in range(50):
        farm.call("PUT", f"/herds/{h + 1}/needs/2027-{month:02}", dict(
            stage=["maintenance", "growing", "nursing", "near_calving"][below(4)], head=10 + 3 * h,
            daily_lb_per_head=25, min_tdn_percent=(480 + below(110)) / 10, min_protein_percent=(60 + below(60)) / 10))
for c in range(300):
    add("/cuttings", name=f"C{c}", baled_on=day, bale_lb=1250)
    add(f"/cuttings/{c + 1}/tests", sampled_on=day, dry_matter_percent=85,
        tdn_percent=(485 + below(110)) / 10, protein_percent=(62 + below(60)) / 10)
for p in range(500): add("/places", name=f"P{p}", cover=["shed", "tarp", "open"][p % 3])
for s in range(1000):
    add("/stacks", cutting_id=s % 300 + 1, place_id=s % 500 + 1, row=1 + s // 500, bales=1 + below(161), day=day)
print(farm.send("GET", "/plan?grass_on=2028-01-01&days_late=0"))
```

**Right answer.** A plan, and a list of moves, "in seconds", by rule 9. README.md's slowest for a release were 8.2 s and 9.3 s.

**What it did.** `GET /plan` got 504 after 30 s. `GET /moves`, to a new open place, took 100 s to say that there's nothing to move or buy. Of the first 875 starting values of `x`, at least 10 took over 30 s to plan. Two farms from another generator got 504 too, and one of them had no blocked rows.

### Gaps for the owner to decide
Each of these was tried, and could cost hay or money. All but the last are named in README.md or NOTES.md.
- **A feeder is taken to be empty 30 days back, so a farm that follows every plan loses about a bale a month for each herd.** One herd of 40 near calving needs 51/8, and a shed has 315 bales of 55/9. With grass on 2027-04-01 and no days late, sell the 232 that are offered, and feed what each day's plan says. By 2027-03-15 there are 2 to buy for those cows. Over half of bug 2's generated farms were told to buy something, nearly all of them 5 bales or fewer. Should a sale keep a margin?
- **Hay that's put out ahead isn't counted.** With 32 bales for 40 cows and 30 days, 1 is for sale. Put out 7 today, and the plan feeds another tomorrow and buys 4.
- **A doubted cutting blocks what's behind it,** which is NOTES.md's open question, and departs from the ticket. With 5 doubted bales in front of 40 good ones, 100 cows and 10 days, the plan buys 25. After a discard it would sell 14. `bales_to_buy_if_unblocked` and `GET /moves` did show the way out.
- **Buying what a plan says may not be enough.** One small farm was told to buy 88 bales, stacked just those, and was then told to buy 44 more.
- **Much of the spare hay may not be offered, and the reply doesn't say why.** Bug 2's first farm offers 3 of its 87 spare bales, and bug 3's offers 7,013 of 42,112.
- **An `idempotency-key` lasts a day.** A feeding of 4 bales that was sent again 28 hours later took 8 in all, though it named its day.
- **A misspelled name in a query is ignored,** though one in a body gets 400. With `without_cutting=1`, the plan fed the doubted hay to cows near calving, and gave no warning.

### Tried, with nothing found
- Strangers, bad tokens, and a hand and the adviser on each other's and the farmer's routes.
- One key sent 20 times at once, and again after a restart. 60 feedings and moves that raced for 30 bales, and 20 undoings of one sale at once.
- Empty, huge and malformed values, the years 0, 1 and 9999, odd names, and paging through every list but the accounts.
- 600 random farms through the server, with a doubted cutting, feeders, and untested or spoiled hay. 97 had moves, which were recorded, and the next plan always had the figures that were promised (13 to 16).
- Writes by plain SQL to the entries alone, which the database refused (7).
- Tens of thousands of generated farms that fill every quota, given straight to the planner. None made it panic.

## 2027-01-09, a second review, of 3ea24bd
The code is the same as in the review above, so its three bugs stand, and weren't tried again. This one mostly changed one thing on a small farm, and compared the two plans. It found two more bugs, which are like bug 2 but need no day to pass and no feeding.

Each case was seen through a release, with the hay and the notation of the review above. The question is `GET /plan?grass_on=2027-04-01`, so the grass is 21 days late. A herd needs 50/7 on maintenance, 55/9 near calving, 57/10 growing and 59/11 nursing. Stacks are given in the order of entry. The counts are from a million generated farms of 2 to 6 stacks and up to 3 herds, given straight to the planner, of which 269,363 had nothing to buy.

### Bug 4: put a tarp on a row, and 150 bales for sale become 47 to buy
**Input.** One herd of 80 is on maintenance in January, near calving in February and March, and nursing in April. An open place has 115 bales of 62/11 in row 1, and 201 of 61/10 in row 2. A tarped place has 49 of 62/11. The plan offers 150. Tarp the front row as NOTES.md says, by `POST /stacks/1/move` with `{"place_id":1,"row":1,"bales":115,"cover":"tarp"}`, and ask again.

**Right answer.** Nothing to buy, and 152 for sale. That's what the program says of the very same farm if the 115 were under the tarp when they were first entered. By SPEC.md, cover only slows a bale's losses.

**What it did.** It offers none and buys 47, of which 46 are needed today. The herd gets none of the farm's 365 bales until February, though all of them suit it, and 201 are left unused. `GET /moves` says to haul the 115 that were just tarped. Entering the three stacks with the tarped 115 last gives the same plan, with no move at all. On 1,210 of the farms with nothing to buy, tarping one stack led to buying over 10 bales. That count includes the first gap below.

An easier question can get such an answer too. In both of these the right answer is nothing to buy, since the plan for the harder question already feeds every herd.
- **Grass on time buys 54, and grass 21 days late buys none.** The stacks are 108 of 57/10 in row 1 of one shed, 83 of 57/10 in another shed, and then 4 of 61/13 and 118 of 55/9 in the first shed's rows 2 and 3. There are 40 growing, and 80 that are on maintenance until they're near calving in March and April. With `days_late=0` it buys 54 by 2027-02-02, and leaves the 118 unused. This is rare, at 18 farms.
- **With all the hay it buys 63, and without a cutting it offers 8.** The stacks are 26 of 53/7 in a shed's row 1; 30 of 62/11, 54 of 53/9 and 7 of 63/12 in a tarped place's rows 1 to 3; 11 of 62/11 in the shed's row 2; and 49 of 62/11 in the tarped row 4. There are 50 on maintenance, which are near calving in April. `without_cutting_id` names the 53/7. On 68 farms, doubting a cutting took a purchase of over 10 bales to none.

### Bug 5: sell just what the plan says can go today, and it says to buy for cows near calving
**Input.** One herd of 60 is on maintenance in January and February, and near calving in March and April. A shed has 39 bales of 54/7 in row 1, and 93 of 55/9 in row 2. A tarped place has 44 of 53/8 in row 1, and 65 of 55/9 in row 2. The plan offers 84, but only 5 of the 53/8 have today as their `sell_from`. Sell those 5, and ask again.

**Right answer.** Nothing to buy, and the other 79 for sale. The farmer did just what the plan said, and all of its feedings can still be made. README.md's check is of a sale of everything today, which can't be done while some of it is behind a row.

**What it did.** It offers none, and buys 15 for the cows near calving, by 2027-04-12. The 93 that suit them stay blocked behind one bale.

It can follow a large sale too. The stacks are 318 of 59/10 in row 1 of one shed, 227 of 59/10 and 279 of 59/12 in another shed's rows 1 and 2, and 68 of 61/13 in the first shed's row 2. There are 100 near calving, which are nursing in March and April, and 90 on maintenance. The plan offers 398. Sell the 183 that can go today, and it buys 63 and leaves 279 unused. On 33 farms, selling what could go today led to buying over 10 bales.

### Gaps for the owner to decide
- **One bale in the way can cost a hundred, and nothing says that it's only one.** There are 90 head, on maintenance in January and February and then near calving. A place has 117 tarped bales of 54/10 in front of 326 open ones of 63/11. One of the 117 is left on March 1, so the plan buys 117, and `GET /moves` says to move all 117 today. Discard one, and the plan offers 199. Should a list be able to move just what would be left?
- **A row that another herd opens during the day is too late for a needier herd.** Rule 5 allows this, by "that morning". A shed has 1 bale of 50/7 in front of 600 of 60/12, for 100 near calving and 40 on maintenance. The plan feeds that bale to the 40 today, but gives the 100 nothing today, buys 3 and offers none. Once the bale is recorded as fed, it offers 237.
- **A feed test can't be taken back.** One that's entered on the wrong cutting makes untested hay count for good, and 100 such bales went to cows near calving. A later test with the lowest values stops that, but then all 100 are offered for sale. No route corrects a cutting's `baled_on` either.
- **Deleting a herd can't be undone, and the adviser may do it.** Its needs and its name can no longer be read, and its hay is for sale at once: 260 bales that were reserved for calving.
- **A need takes a fraction for a percentage,** though a feed test refuses one. With `min_tdn_percent` 0.6 and `min_protein_percent` 0.1, cows near calving got hay of 45/5, and all of the 60/12 was offered for sale.

### Tried, with nothing found
- Two servers on one database, with 300 keyed feedings each sent twice, while the database's connections were cut 165 times. Each counted once.
- Races for the quotas of herds and stacks, for one name, and for one month's need.
- One key from two hands, on two stacks, with two bodies, after a refusal and after a new token. A second farmer on account 1's token, and paging through the accounts.
- Query values that are repeated or aren't whole numbers, decimals in several forms, and malformed months.
- A farm of 500,000 small bales, with 60,000 feedings on record and the longest names. Its plan of 17 MB took under 2 s, even for 12 callers at once.
- Plans and lists of moves for 1.8 million generated farms, with herds of one head, mixed sizes of bale, nearly spoiled hay and feeders. None panicked. On those, and on 4,000 of up to 1,000 stacks and 10 herds, no list took over 4 s.

Restoring from a backup wasn't tried.
