# Notes

## Open questions
None.

## Rules that must always hold
1. Fire spreads only through fuel, or by windblown embers from a burning patch.
2. Fire reaches the treetops only from enough fuel below, or from neighboring crowns.
3. Every scar in the old tree's record matches a fire that reached it that year, and no fire that
   reaches the living tree goes unrecorded.
4. A fire that I put out leaves its fuel behind: what it didn't reach keeps all that it had.
5. I never spend more than the year's budget, and an order that's refused costs me nothing.
6. Every lightning fire is mine to fight or watch, unless I've said beforehand what to do.
7. From day 2 on, a watched fire never burns on in or next to a standing home unless I've been asked
   about that, or have given a standing answer.
8. A call changes nothing by itself: if I watch again, the fire ends just as it would have.
9. No standing order lights a burn on its own in a spring when any planned burn has already burned
   homes or killed the old tree.
10. My plan never watches a fire that's at our doors, and sends crews only on a day when a fight rule
    fits.
11. Once I've been asked about a fire, nothing answers for me.
12. A plan changes only who answers. A fire that's watched throughout ends as it would have, and with
    no rules the game is as it is without a plan.
13. Letting crews go never carries out an order that isn't due, and none twice in one spring.
14. If I let crews go and no order goes ahead, only my crews and my money change. An order that isn't
    needed counts as going ahead.
15. Once a fire has been put to me, it never burns on at our doors, from day 2 on, unless the lookout
    has told me so.
16. Giving a longer interval to an order that isn't overdue never spends money or changes the land.

## Other rules
- A tenure ends after 100 years, when the last home burns, or on `quit`. The end of input just exits.
- A fire enters the record when it's out, so until then only `map` shows it. If I quit first, it
  burns no further, and is recorded as far as it had come, as a watched fire.
- The grant is $50k to $150k. A fire that's fought and held to 15 patches raises it, smoke and
  burned homes lower it, and it drifts back to within $9k of $100k. Unspent money doesn't carry over.
- A warden always has at least one crew. Crews stay on from year to year, are paid first, and are let
  go if the grant can't cover them. Fighting a fire costs nothing more.
- When crews are let go, I'm told after the year's heading and any briefing, and before the standing
  orders' lines. That doesn't stop a run of years, and they aren't hired back by themselves.
- Crews arrive after a fire's first day, and work nearest the village first. Once they're sent, they
  stay until it's out.
- The lookout offers the choice again, once each, when a watched fire comes within 3 patches of the
  village, reaches the crowns or meets a gale. Two of those on one day make one call, and one
  that's already so at the strike makes none.
- Once a fire is put to me, that day included, it also calls on the first day from day 2 on that the
  fire is in or next to a standing home, corners included, even if the strike was. That call comes
  once a fire, and stands for any other reason that arises that day. Burned homes don't count until
  they're rebuilt, and a fire that's out brings no call.
- A rule of my plan is the same as another if it prints the same. Giving it again only prints it,
  with the number that it has. Rules last until they're dropped, even after a loss.
- For a rule and for the lookout, a home stands until the end of the day that it burns. So a fire
  that's only next to homes that it burned on an earlier day isn't at our doors.
- A day that a watch rule lets pass uses up any reason for the lookout to call that arises on it.
- A call's headline is the strike's on day 1, then our doors if that call is due, then any other
  reason of the lookout's that arises that day, and otherwise the rule that applies, or that none
  does. The rule that's named is the lowest of those that brought the call: the ask rules that fit
  or, once I'm watching in person, the fight and ask rules that didn't fit the day before.
- A rule that I add during a fire is tried on the day before too, so one that already fits as I add
  it brings no call until it has stopped fitting and fits again.
- A lightning fire of 10 patches or more gets its closing map only if it was put to me or caused a
  loss.
- Planned burns and the two rivals ignore my plan.
- Lightning never strikes the village. A strike on a patch with no fuel needs no choice.
- An ember flies 2 patches in a breeze, up to 3 in a strong wind and up to 4 in a gale.
- The rain's date is known, but only today's wind is. Droughts grow more common over the century.
- A job pays only for the patches that it would change, and `orders` prices one with none at $0k. A
  planned burn brings its own two crews.
- A standing order that's short of money waits, and the longest overdue goes first. A standing burn
  waits out a drought, but one that's ordered just once may go ahead.
- When `crews` leaves me with fewer crews than I had, each overdue standing order is tried again at
  once, just as at the start of a spring. Those that fell due in one year go as `orders` lists them.
- An order is given again if its task and area are those of one that's listed, whichever corners I
  name. One that I've canceled is forgotten, so giving it after that makes a new order.
- Once any planned burn has burned homes or killed the old tree, that spring's standing burns wait,
  whatever they would cost, and stay overdue, even if I let crews go. Standing thinning goes ahead,
  and so does any burn that I then order at the prompt.
- A run of years (`next 10`) and its standing answer end together, and early if homes burn or the old
  tree dies. A standing answer also answers the lookout's calls until an ask rule puts the fire to
  me, and uses up all but the one about our doors. The run goes on after that fire.
- A planned burn is lit all over its area at once, and its map marks just the first patch.
- A village patch is five homes, and one patch is rebuilt every fifth year.
- A planned burn scars the old tree like any other fire, and the fire that kills it leaves its last scar.
- The two rivals serve out the year in which my tenure ends, unless I quit in spring. One who loses
  the last home stops there, and the reckoning says so.
- The best verdict needs at most 10 homes burned, at most 100 patches lost to crown fire, 200 open
  ones left, and the old tree alive.
