# Notes

## Open questions
SPEC.md leaves these open. Each says what the program does until the owner decides.

- **How fast does hay spoil on this farm?** Every 30 days it loses 0.45% of what it was baled with in the shed, 1.2% under a tarp and 3% in the open. These are rules of thumb for round bales, not measurements.
- **What does weathering take?** A share of each bale, which is then worth nothing. The rest keeps the quality of its cutting's feed test, so the adviser should sample sound hay.
- **Which cows are near calving?** Those that the adviser marks so, month by month. No calving dates are kept.
- **May poor hay be sold while good hay must be bought?** No. Nothing is for sale while any herd goes short.
- **Should the service refuse a record that goes against the plan,** such as a sale of reserved hay, or a feeding from a blocked row? It doesn't. A record says what happened, and the next plan starts from there.

## Rules that must always hold
1. Hay that my cows near calving need is never declared for sale, and they never go short because another herd got it.
2. A plan never sends a hand to a row that still has hay in front of it.
3. A plan uses whole bales that I really have, and none of them twice.
4. Every herd gets enough hay that's good enough every day until the grass comes, or the plan tells me what to buy.
5. Moving a bale under cover slows its losses, and never gives back what it has lost.
6. The count of each stack agrees with what was recorded, even when two hands record at once or one sends a record twice.
7. Only the adviser and I enter tests and needs, only the hands and I record bales, and only I record a sale.
