# Reviews

## 2027-01-07, of 85be89d
**No bug found.** I read the code and its claims, and tried these on the built game:
- 1,000 random games, half of them to the end, beside a separate model of standing orders: which are
  tried after `crews` and each spring, in what order, at what price and when they're next due, with
  droughts, losses, cancels and orders given again. In the finished games, the log agreed with the
  tree's scars, each fire's map and the reckoning.
- 200 centuries, each played five ways. Watching in person, by a standing answer or by a plan gave
  the same log, and so did fighting in person or by a plan. Each matched its rival's column.
- 600 games of watching in person, for homes that burn before the call about our doors.
- The largest and smallest seeds and numbers, odd text, input that can't be read, the game piped
  into itself, and all 63,000 orders with 31,500 rules for three years (2 s).

### For the owner to decide
Each is as README.md or NOTES.md says, but could hurt a player.
1. **Letting crews go can light a standing burn just after a one-off burn has taken homes.** With
   seed 4833, say `crews 5`, `burn U10-V13 every 5` (it waits), `burn V7-V9` (5 homes burn) and
   `crews 1`. The standing burn is lit at once, and 5 more homes burn. Should it wait, as it does
   after a standing burn's loss? This is the first open question in NOTES.md.
2. **A standing answer silently uses up the call about our doors.** With seed 738, say
   `plan ask strong` and `next 1 watch`. On day 8 you're asked, with every home standing, and told
   that "rule 1 of your plan applies" and the fire is 1 patch away. Say `watch`, and 5 homes burn
   without the lookout ever saying "at our doors". Should that call be kept for when you take over?
3. **An ember can take homes with no call about our doors.** With seed 466, say `next` each spring
   and `watch` to each fire. The last call about fire 25, in 1933, has it 3 patches off, and then 5
   homes burn. It's rare: 3 of the 1,247 watched fires that took homes. Is that fair warning?
4. **Letting crews go can put an order off for its whole interval, with no work done.** With seed
   1965, say `crews 6`, `thin V7-V9 every 10` (it waits), `burn V8` and `crews 5`. The order isn't
   needed, and goes from overdue to 1921. Is that "going ahead", for rule 14? This is the second
   open question in NOTES.md.

`orders` also prices a burn that has nothing to light at "$6k as it stands", though it would cost
nothing. The owner's own examples print that, so I took it as wanted.

## 2027-01-07, of 18df373
**One minor bug: a tip in README.md is false.** I looked where the review above didn't, on the built
game:
- 300 games with random plans that use every condition and change during fires, each beside a twin
  that a separate model answered a day at a time. Over 31,000 fires, they agreed on every call, its
  day and headline, who sent the crews and which fires got a map. Each day's spread fit the wind.
- 300 games beside a separate model of the grant and of rebuilding. `look` at every patch agreed with
  the layer maps, `map fires`, the briefing and the log, and so did the tree's core and story.
- 100 games replayed from the seed that they printed, again with CRLF, and again with views and
  refused orders in between. Also a real terminal, and the owner's 23 examples.
- 600 games that followed each crown fire from patch to patch, and 600 that guarded the old tree.

### Bug
1. **README.md says that a crown fire "drops to the ground where the pines are open", and often it
   doesn't.**
   - Input: with seed 153, say `next 5 fight`, `map`, `next 1 fight` and `fire 8`.
   - Right answer: by that tip, the patches that `map` showed as `^` burn only on the ground.
   - What it did: 29 of them burned in the crowns. `look B3`, and so on back, shows that it ran through
     seven in a row: F8, E7, E6, D6, C5, C4 and B3. Over 600 games, it stayed aloft in 35% of the
     31,214 open patches that caught from a crown fire.
   - It misleads a player who pays for a firebreak. With seed 39, say `thin P6-R8 every 5`,
     `next 16 fight` and `next 1 fight`. The old tree and all the pines around it are open, and a
     crown fire runs through them and kills it. That way of guarding it failed in 46 of 300 games,
     and in none with a standing burn there too.
   - SPEC.md allows fire from neighboring crowns, and no proved rule is broken. It's the tip and the
     game that disagree.

### For the owner to decide
Each is as README.md or NOTES.md says, but could hurt a player.
1. **Making a standing order rarer carries it out at once.** With seed 7, say `burn U7-V12 every 8`
   and `next 3 fight`. It's next due in 1919. Say `burn U7-V12 every 20`, and it's lit now, beside
   the village, for $42k. There's no other way to change an interval. Should there be?
2. **Ctrl-D ends a tenure without a word.** There's no reckoning and no saved game, and only the
   opening line gave the seed. Should the end of input at a terminal act as `quit` does?
