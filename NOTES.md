# Notes

## Open questions
- **Should a cutting that I doubt still block the rows behind it?** I asked for the plan that I'd get if I didn't have its bales. But they still stand there, and rules 2 and 14 come first. So for now it blocks, as untested hay does: what's behind it is neither fed nor sold, and I may be told to buy more than if I'd discarded it. `bales_to_buy_if_unblocked` and `GET /moves` say what moving it would save.

## Rules that must always hold
1. Hay that my cows near calving need is never declared for sale, and they never go short because another herd got it.
2. A plan never sends a hand to a row that still has hay in front of it.
3. A plan uses whole bales that I really have, and none of them twice.
4. Every herd gets enough hay that's good enough every day until the grass comes, or the plan tells me what to buy.
5. I'm never told to buy hay for a day on which that herd could have had a bale that the plan leaves unused. A herd goes short on a day only if every stack that suits it, and that nothing blocks that morning, is fed out by the end of the plan. The same goes for `bales_to_buy_if_unblocked`. A cutting that I doubt suits no herd.
6. Moving a bale under cover slows its losses, and never gives back what it has lost.
7. The count of each stack agrees with what was recorded, even when two hands record at once or one sends a record twice within a day, with the same `idempotency-key`. A key lasts a day, so a record that's sent again after that counts twice.
8. Only the adviser and I enter tests and needs, only the hands and I record bales, and only I record a sale.
9. A farm that fills every quota gets its plan in seconds, and its list of moves too.
10. In each spell, the bales to buy cover all that the herd lacks, with less than a bale to spare.
11. A plan never has a hand put out a bale today that the herd doesn't need, after what's counted in its feeder.
12. A plan never counts on more in a feeder than was really fed, less what the herd has eaten since.
13. If the hands record a list of moves today, in its order, and nothing else changes, `GET /plan` with the same question gives exactly the figures that I was promised.
14. A list of moves never sends a hand to a row that still has hay in front of it at that point, and never blocks any hay.
15. Following a list of moves never has me buy more, and never leaves my cows near calving lacking more.
16. No bale of a cutting that I doubt, which is the one that `without_cutting_id` names, is fed, reserved or offered for sale in that answer. Asking records nothing.

## Other rules
- "Today" is the date in Iowa. Nothing can be recorded for a later day, or from before its hay was baled or its stack was made.
- Every 30 days, hay loses 0.45% of what it was baled with in the shed, 1.2% under a tarp and 3% in the open.
- Weathering takes a share of each bale, which is then worth nothing. The rest keeps the quality of its cutting's feed test, so the adviser should sample sound hay.
- Bales weather as in the open from the day they're baled to the day they're stacked. For hay that's bought, enter the day of its delivery as both.
- A cutting's test is the one with the latest sample, and of two on one day, the later entry. Hay with no test, or that's wholly spoiled, is neither fed nor sold, and blocks what's behind it.
- If a cutting that I doubt has no other hay behind it, a plan and a list of moves are what they'd be if its stacks had been discarded. A plan still lists them, with every bale `unused`, and what was fed from it still counts in the feeders.
  - A stack of it that has other hay behind it blocks that hay. A list may move it, and then it counts toward `max_bales` and the cost like any other. Only such stacks of it count toward the 12 that get the best list.
  - No row is cleared just to reach it. A place that has it behind row 1 still gets 409 as `to_place_id`, by rule 14.
- Moved bales become a new stack. To put a tarp on a row, move its bales to the same place and row with that cover.
- An entry that made a stack can only be undone once those that took from that stack have been.
- A record that goes against the plan, such as a sale of reserved hay or a feeding from a blocked row, is accepted. It says what happened, and the next plan starts from there.
- Cows are near calving in the months that the adviser marks so. No calving dates are kept.
- A plan runs from today through the day before the late grass, which is at most 366 days. It takes every herd to live on grass afterward, even if it's calving.
- A plan starts from what's in each herd's feeder, by the feedings recorded for today and the 30 days before. So do its sale, its purchases and `bales_to_buy_if_unblocked`.
  - The feeder is empty before those days. A feeding that was undone doesn't count, and one from a stack that's now empty does.
  - A bale counts for the sound dry matter that it had on the day it was fed, by its cutting's present test and weight. It counts for nothing if it's untested, wholly spoiled, or too poor for the herd's need in that month.
  - Each day the herd eats its need for that month, or what there is.
  - What's left of recorded hay is carried overnight, but never more than one bale: the last that counted, by day and then by order of entry. It's taken to be that bale's hay, and is lost if the herd comes to need better. Nothing is carried over a day with no need entered, or a `head` of 0.
- A herd finishes an opened bale over the next days, unless it comes to need better hay. Herds don't share a bale, and one doesn't weather once it's opened.
- As the last resort, a bale may go out before a herd has finished the one before, since rule 5 comes first. That's never today. The herds that get the idle hay then keep their other feedings on the same days, so that rows still open on time, and what's left of the older bale isn't counted on. No other herd gets a bale early, and none gets more in a day than an empty feeder would need.
- Hay that suits the fewest needs is fed first, then what's spoiling fastest, and then the poorest. If that leaves a herd short, the plan also tries feeding first the rows that block better hay, and sharing out each quality of hay so that a herd which could eat several leaves the scarce one to a herd which can't. Shares are only used if they help the neediest stage that they affect, and add no more to the hay that's lacking than they save the herds near calving.
- When hay is short, it goes to herds near calving, then nursing, then growing, and then those on maintenance. Hay that was held for a needier herd, and that it won't eat, goes to the herds that are short in the same order.
- Nothing is for sale while any herd goes short, not even hay that's too poor for that herd.
- Spare hay isn't offered if the next plan wouldn't find its way without it. It shows as `unused`.
- After a purchase, the next plan may ask for more. It doesn't keep the new hay for the herd that it was bought for, and may feed it first, while the farm's own spoils or stays in front of a row.
- A plan never moves bales. Reserved hay in a front row blocks the rows behind it, even if another herd has to have hay bought for it.
- A list of moves clears front rows, in any number of places. A row is only cleared if every row in front of it is, and hay stays in a row behind it. Every stack in a cleared row is moved whole, even if it's untested, doubted or wholly spoiled.
  - The moves are made today, to row 1 of `to_place_id`, under that place's cover. They're in the order of place id, then row, then stack id. The plan after them starts from the same feeders, and keeps every rule of a plan.
  - A list is allowed if it moves no more than `max_bales`, and the plan after it leaves the herds near calving lacking no more pounds, in all, than today's does. The empty list is always allowed.
  - A list costs the bales that it moves, plus `moves_per_bale` for each bale to buy after it. The best is the allowed one that costs least, then the one that moves fewer bales, and then the one with the lower stack id at the first line where they differ.
  - With up to 12 stacks that have hay in them, I get the best list. On a larger farm I get an allowed one that's empty or costs less than moving nothing.
  - A `max_bales` that's sent with no value is a bad value, and doesn't mean that there's no limit.
- A month in which a herd needs no hay is entered with a `head` of 0.
- Bales to buy are rounded up for each spell, which is an unbroken run of days on which a herd needs hay of just the same quality, whatever its stage or number of head. `to_buy` has one line for each herd and quality, with the sum of its spells' bales. They aren't weathered.
- A farm can have 50 herds, and 1,000 stacks with hay in them. A stack has at most 100,000 bales.
- Only the setting FARMER_TOKEN signs in as account 1, the first farmer, even if a token was once issued for it. It's only revoked by changing that setting.
