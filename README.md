# Hay to Last the Winter

An HTTP service on Postgres that tracks a farm's hay by cutting and place, and allows for weathering. It plans which bales to feed each herd on each day until the grass comes, and says how many can be sold, or must be bought, if the grass is late. It also says which bales to move, so that fewer are bought. NOTES.md has the rules that it goes by.

## Running it
Postgres 14 or later has to be installed.

    export FARMER_TOKEN=$(openssl rand -hex 16)
    stet run        # serves http://127.0.0.1:8080, on a development database

`stet release` builds it for real use. It then needs `DATABASE_URL` and `FARMER_TOKEN`, and also reads `HOST`, `PORT` and `HOSTS`.

## A small farm
In a second shell with the same `FARMER_TOKEN`, and with GNU `date`:

```sh
api() { curl -s -X "$1" "127.0.0.1:8080$2" -H "Authorization: Bearer $FARMER_TOKEN" ${3:+--json} ${3:+"$3"}; echo; }

api POST /places '{"name":"North fence","cover":"open"}'
api POST /cuttings '{"name":"Second alfalfa","baled_on":"2026-07-10","bale_lb":1200}'
api POST /cuttings/1/tests '{"sampled_on":"2026-10-01","dry_matter_percent":86,"tdn_percent":60,"protein_percent":16}'
api POST /stacks '{"cutting_id":1,"place_id":1,"row":1,"bales":20,"day":"2026-07-12"}'
api POST /stacks '{"cutting_id":1,"place_id":1,"row":2,"bales":30,"day":"2026-07-12","cover":"tarp"}'
api POST /herds '{"name":"Cows"}'
for n in 0 1 2 3; do
  api PUT "/herds/1/needs/$(date -d "$(date +%Y-%m-01) +$n month" +%Y-%m)" \
    '{"stage":"near_calving","head":30,"daily_lb_per_head":28,"min_tdn_percent":58,"min_protein_percent":10}'
done

api POST /stacks/1/feed '{"herd_id":1,"bales":1}'
api GET /stacks
api GET "/plan?grass_on=$(date -d '+30 days' +%F)&days_late=0"     # there's hay to sell
api GET "/plan?grass_on=$(date -d '+30 days' +%F)&days_late=30"    # there's hay to buy
```

## Routes
Every call but `GET /healthz` takes a bearer token. The farmer may do everything, and anyone who's signed in may read all but the accounts. A write that's sent again within a day, with the same `idempotency-key` header, counts once. Lists other than `/stacks` come in pages, by `limit` and `after`.

| Route | Who writes | Body or query |
|-|-|-|
| `GET`, `POST /accounts` | farmer | `name`, `role` (`hand`, `adviser` or `farmer`) |
| `POST`, `DELETE /accounts/:id/token` | farmer | Issues a new token, or revokes it. Account 1 gets 409, since its token is `FARMER_TOKEN` |
| `GET`, `POST /places` | hand | `name`, `cover` (`shed`, `tarp` or `open`) |
| `GET`, `POST /cuttings` | hand | `name`, `baled_on`, `bale_lb` |
| `PUT /cuttings/:id/weight` | hand | `bale_lb` |
| `GET`, `POST /cuttings/:id/tests` | adviser | `sampled_on`, `dry_matter_percent`, `tdn_percent`, `protein_percent` |
| `GET`, `POST /herds`, `DELETE /herds/:id` | adviser | `name` |
| `GET /herds/:id/needs`, `PUT /herds/:id/needs/2027-03` | adviser | `stage` (`maintenance`, `growing`, `nursing` or `near_calving`), `head`, `daily_lb_per_head` (dry matter, with waste), `min_tdn_percent`, `min_protein_percent` |
| `POST /stacks` | hand | `cutting_id`, `place_id`, `bales`, `day`, and optionally `row` (1) and `cover` (the place's) |
| `POST /stacks/:id/move` | hand | `place_id`, `bales`, and optionally `row`, `cover` and `day` (today) |
| `POST /stacks/:id/feed` | hand | `herd_id`, `bales`, and optionally `day` |
| `POST /stacks/:id/discard` | hand | `bales`, and optionally `day` |
| `POST /stacks/:id/sell` | farmer | The same |
| `GET /entries`, `POST /entries/:id/undo` | hand, or the farmer for a sale | The record of those five, newest first |
| `GET /stacks` | | The nourishment left in each stack, today or on a later `day` |
| `GET /plan` | | `grass_on`, and optionally `days_late` (21), `bought_dry_matter_lb` (1,000 a bale) and `without_cutting_id` |
| `GET /moves` | | The same, `to_place_id`, and optionally `moves_per_bale` (10, from 1 to 1,000) and `max_bales` (no limit) |

A place is one line of rows, with row 1 in front. Rows that can each be reached go in separate places, or share a row number. TDN is total digestible nutrients, which measures energy.

A plan has `bales_for_sale`, `bales_to_buy` and `bales_reserved_for_calving`. `feedings` is the feeding order, `stacks` says what becomes of each stack, and `to_buy` says what quality is needed by when. If moving rows out of the way would save buying, it has `bales_to_buy_if_unblocked`. If `missing_needs` isn't empty, those months weren't planned for, and nothing is for sale. A past month is never listed there.

A plan starts from what's in each herd's feeder, by the feedings recorded for today and the 30 days before. `feedings` and every count cover only the bales that are still to be put out.

`GET /moves` says which front rows to move today to row 1 of `to_place_id`, under that place's cover. `moves_per_bale` is how many bales' moving costs as much as buying one, and `max_bales` is the room that's there. A place with hay in any row but 1 gets 409. The reply has `moves`, `bales_to_move` and `bales_to_buy_before`, and from the plan after the moves, `bales_to_buy`, `to_buy`, `bales_for_sale`, `bales_reserved_for_calving` and `missing_needs`. Asking records nothing. The hands record each line in order, by `POST /stacks/:id/move` with that place and the line's `bales`.

`without_cutting_id` names one cutting that's doubted, on either route. None of its bales is then fed, reserved or offered for sale. A plan still lists its stacks, with every bale `unused`, and what was fed from it still counts in the feeders. An unknown cutting gets 404, and a value that's empty or isn't a whole number gets 400.

## Limits
- **Cows near calving can still go short because another herd got hay,** against rule 1. A less needy herd may be given what one calving herd could have eaten, which then eats another's. That's bug 1 in REVIEWS.md.
- **A later plan may ask for hay, even if every plan was followed.** Each is made afresh. After selling all that's offered, it's often a few bales, and once in a while dozens. That's bug 2 in REVIEWS.md.
- **A doubted cutting still blocks the rows behind it,** since its bales are still there. So the answer is only the one that discarding it would give if no other hay is behind it. `GET /moves` may say to move it.
- **A list of moves is only sure to be the best with up to 12 stacks that have hay in them.** On a larger farm it's still allowed, and is empty or costs less than moving nothing. The last section says how near it comes.
- **Hay that's put out several days ahead counts for less than it is,** since no more than one recorded bale is carried overnight. A bale that was fed over 30 days ago counts for nothing.
- **A bale may go out early,** as the last resort, if the plan finds no other way to feed hay that would stand idle beside a hungry herd. Fewer than 1 in 100 generated farms needed this, and one put out 136 bales early.
- **After a purchase, the next plan may ask for more.** The feeding order comes from rules of thumb, so `bales_to_buy` isn't always the least possible either. Of 6,900 generated short farms that bought hay of just the quality named, 17% were told to buy over 3 bales more, and 1% over 50.
- **Spare hay isn't offered if the next plan wouldn't find its way without it.** It shows as `unused`. On 17 of 3,100 generated farms with enough hay that was over half of the spare, and on one it was all 419 bales.
- **An `idempotency-key` lasts a day,** so a phone that sends a feeding again the next evening records it twice.

## What's proved, and what's tested
The numbers are those of the rules in NOTES.md.

Each proof of a plan or a list of moves is about one answer. It doesn't cover a later day's plan, or show that the answer ever comes. Reading the records and the question, handing them to the proved code, and writing the JSON are only tested. So is working out a plan's last day from `grass_on` and `days_late`.

**Proved of a plan,** for any stacks, needs and feeders:
- It feeds whole bales that are there, in the order of their days, and never from a row with hay still in front of it. The hay is tested, and as good as the herd needs (2, 3).
- On each day, each herd has enough from its feeder and the plan's feedings, or what it lacks is in `to_buy`, at the right quality and in time (4). src/feeders.stet defines what a herd has on a day.
- `to_buy` is just what the herds lack under this plan, rounded up for each unbroken run of days on which a herd needs the same quality (10). Another feeding order might need less.
- No herd is given a bale today that it doesn't need after what's counted in its feeder (11).
- No bale goes out early on a later day either, except in the last resort that's under Limits above. Then it's only for a herd that the plan's first try had left short on an earlier day, and no herd gets more in a day than an empty feeder would need. On how many days that happens isn't proved.
- Each month's need is planned as it was entered, and `missing_needs` has just the months that weren't entered. That a month with a `head` of 0 gets no hay is only tested, and so is finding the months and their days.
- Nothing is for sale if any herd is hungry on any day, or a month is missing (1). No bale is both fed and sold, and whatever is in front of a bale for sale is fed or sold too.
- Each stack's counts add up to its bales, `for_calving` is what's fed from it to herds near calving, and the three totals are the sums of their lines. `sell_from` is the day of the last feeding from a row in front, or today if there's none.
- No bale of a doubted stack is fed, reserved or offered for sale, and its line has every bale `unused` (16). A line's `is_tested` is as it really is. That the doubted stacks are just those of the cutting that was named is only tested.

**Proved of the feeders that a plan starts from** (12):
- No more is counted in one than the herd was recorded as fed since some day, less what it has needed since then. That no less is counted than NOTES.md says is only tested. So is the quality of what's counted, and that poor hay is left out.

**Proved of weathering** (6):
- Hay loses what NOTES.md says under each cover.
- A plan counts the sound dry matter in a bale, rounded down to 0.001 lb, and counts none in one that's untested or doubted. The formula for a whole stack's dry matter is right to the pound.
- A move never gives back what a bale has lost, hay never improves with time, and better cover means less loss on every later day, until the bale would have been wholly spoiled.
- When bales are stacked or moved, the new stack starts with all that they had lost by that day. The SQL that reads and stores that isn't proved, and nor is it that hay weathers as in the open until it's stacked. The database checks both, as below.

**Proved of a list of moves,** on a farm of any size. The empty list would meet all of these, so finding a good one is only tested.
- Each stack in it comes after all that stood in front of it, doubted or not, and the place where they're set down has no hay behind row 1 (14).
- It moves no more than `max_bales`, and is empty or costs less than moving nothing. By the search's own counts, it leaves no more to buy than moving nothing would, and the herds near calving lack no more pounds (15). That those counts match the reply's `bales_to_buy`, and today's `GET /plan`, is only tested.
- What it promises to buy, sell and reserve, and its `missing_needs`, are those of a real plan for the stacks that it expects the moves to leave (13). That recording the moves leaves just those stacks is only tested. So is that it's safe to leave out doubted stacks with no other hay behind them.

**Checked on every call:**
- No herd is hungry after a herd at a less needy stage has had hay that would suit it. The plan reserves more and starts again until that holds. This is only part of rule 1: a herd can still lose its hay to one that's as needy, or by way of a third (see Limits).
- A herd is hungry on a day only if every stack that suits it, and that nothing blocks that morning, is fed out by the end of the plan (5). The same goes for the plan behind `bales_to_buy_if_unblocked`. The plan hands out what's left until that holds, and never so that the neediest stage it affects lacks more than before. That it always gets there is only tested.
- Those two checks read a list of shortages, which is proved to have every hungry day and no other.
- If all that's offered were sold today, today's plan would have nothing to buy. A later day's plan may still ask for hay (see Limits). If no herd is hungry and no month is missing, all the spare hay is offered, unless selling it would break that.
- No herd has two needs on one day, which the proofs rely on.
- The database refuses any write after which a stack's count disagrees with its entries (7), or that changes a stack's weathering. It also refuses a stacking or a move whose new stack doesn't start with what its hay had lost (6).

**Only tested:**
- `bales_to_buy_if_unblocked`, `stays_blocked`, the order of `to_buy`, and the names in a plan. Also which hay is spare when some is untested, doubted or wholly spoiled, and how much is kept back when a sale is trimmed.
- That doubting hay with no other hay behind it gives the plan and the list of moves that discarding it would, and that what was fed from it still counts.
- That each stage lacks the least that it could (1), but only on farms with no rows, weather or part-eaten bales. On others it may lack more, even if it's near calving.
- That early bales are rare, and never put a herd two bales ahead.
- That up to 12 stacks get the best list of moves, against a model that tries every set of stacks. Also that a list clears whole rows with hay behind them, its order across places, and its lines' names, rows and bales.
- The date in Iowa, a new stack's cover, and all of `GET /stacks` but the formulas for weathering and dry matter.
- Roles (8), tokens, hands who record at once, retries and crashes (7).

The tests follow whole plans on paper, with separate arithmetic: 3,000 small farms, 500 that have up to 60 stacks and a year of monthly records, and one that fills every quota, through the built server. Of the small farms, 2,000 are followed again with hay in their feeders, and 1,000 with doubted hay. The largest is followed again after a month of feedings, and then without a cutting. Random records of feedings are also sent to the server, and each feeder is worked out on paper. Lists of moves are recorded through the server, on random farms and on one that fills every quota, and the next plan is compared with what was promised.

## How long a plan takes
A plan's time (9) is only measured. Reserving hay for the neediest herds is proved to go through the days at most 140 times, but a plan may do that over and over, to give out idle hay or to trim a sale. A request that takes over 30 seconds gets 504 and no plan. These are from one machine:

| Farms | Build | Median | Slowest |
|-|-|-|-|
| 150 that fill every quota, planned for a year (`slow/plan_times.py --release`) | release | 1.9 s | 8.2 s |
| The same (`slow/plan_times.py`) | `stet run` | 5.4 s | 26.5 s |

Those times vary by half from one run to the next. One of those farms sometimes gets 504 under `stet run`, so use a release for a farm of that size. Even a release gets 504 on some other farms of that size, and takes 100 s over a list of moves. That's bug 3 in REVIEWS.md.

Of about 5,000 more varied farms of that size, on optimized code, the slowest took 4.5 s. Of 100,000 with up to 60 stacks, 10 herds and 200 days, it took 0.25 s.

## How near a list of moves comes, and how long it takes
A farm of over 12 stacks starts from a guess, which is then improved by planning other lists. It's allowed from 3 to 1,000 of those plans, by its number of stacks, herds and days, so on any one day the same question and records get the same list.

slow/move_quality.stet measured 1,000 generated farms of 13 to 60 stacks, with up to 6 herds and 7 months, that all had hay to buy. On 816 of them, moving could save something. Where over 20,000 lists could have been the best, the least cost is only the least that a much longer search found.

| Compared with | Farms | Got the least cost | Over 5% above it | Above it on average | At worst | Share of all the possible saving |
|-|-|-|-|-|-|-|
| Every list | 813 | 795 | 6 | 0.44% | 268% | 99.95% |
| The longer search | 187 | 160 | 3 | 0.37% | 38% | 99.70% |

Farms with more herds or stacks are allowed fewer plans, and come less near. With only 3, which is what a farm that fills every quota gets, 400 of those farms got 96% of the possible saving, and 57% got the least cost. On a full-size farm with long lines of rows, a list may move several times the bales that it has to.

| Farms, with 50 herds and planned for a year | Build | Median | Slowest |
|-|-|-|-|
| 150 that fill every quota (`slow/plan_times.py --release --moves`) | release | 3.4 s | 9.3 s |
| 30 that have 12 stacks, which can take 81 plans (the same, with `--twelve`) | release | 7.7 s | 32.2 s |

So `GET /moves` has 5 minutes before it gets 504, where a plan has 30 seconds.
