# Reviews

## 2027-01-07, of 85be89d
**No bug found.** I read the code and its claims, and tried these on the built game:
- 1,000 random games, half of them to the end, beside a separate model of standing orders: which are
  tried after `crews` and each spring, in what order, at what price and when they're next due, with
  droughts, losses, cancels and orders given again. In the finished games, the log agreed with the
  tree's scars, each fire's map and the reckoning.
- 200 centuries, each played five ways. Watching in person, by a standing answer or by a plan gave
  the same log, and so did fighting in person or by a plan. Each matched its rival's column.
- 600 games of watching in person, for homes that burn before the call about our doors.
- The largest and smallest seeds and numbers, odd text, input that can't be read, the game piped
  into itself, and all 63,000 orders with 31,500 rules for three years (2 s).

### For the owner to decide
Each is as README.md or NOTES.md says, but could hurt a player.
1. **Letting crews go can light a standing burn just after a one-off burn has taken homes.** With
   seed 4833, say `crews 5`, `burn U10-V13 every 5` (it waits), `burn V7-V9` (5 homes burn) and
   `crews 1`. The standing burn is lit at once, and 5 more homes burn. Should it wait, as it does
   after a standing burn's loss? This is the first open question in NOTES.md.
2. **A standing answer silently uses up the call about our doors.** With seed 738, say
   `plan ask strong` and `next 1 watch`. On day 8 you're asked, with every home standing, and told
   that "rule 1 of your plan applies" and the fire is 1 patch away. Say `watch`, and 5 homes burn
   without the lookout ever saying "at our doors". Should that call be kept for when you take over?
3. **An ember can take homes with no call about our doors.** With seed 466, say `next` each spring
   and `watch` to each fire. The last call about fire 25, in 1933, has it 3 patches off, and then 5
   homes burn. It's rare: 3 of the 1,247 watched fires that took homes. Is that fair warning?
4. **Letting crews go can put an order off for its whole interval, with no work done.** With seed
   1965, say `crews 6`, `thin V7-V9 every 10` (it waits), `burn V8` and `crews 5`. The order isn't
   needed, and goes from overdue to 1921. Is that "going ahead", for rule 14? This is the second
   open question in NOTES.md.

`orders` also prices a burn that has nothing to light at "$6k as it stands", though it would cost
nothing. The owner's own examples print that, so I took it as wanted.
