# Notes

## Rules that must always hold
1. Fire spreads only through fuel, or by windblown embers from a burning patch.
2. Fire reaches the treetops only from enough fuel below, or from neighboring crowns.
3. Every scar in the old tree's record matches a fire that reached it that year, and no fire that
   reaches the living tree goes unrecorded.
4. A fire that I put out leaves its fuel behind: what it didn't reach keeps all that it had.
5. I never spend more than the year's budget, and an order that's refused costs me nothing.
6. Every lightning fire is mine to fight or watch, unless I've said beforehand what to do. Once I've
   been asked about a fire, nothing answers for me.
7. From day 2 on, a watched fire never burns on at our doors, which is in or next to a standing
   home, unless the lookout has told me so. The one exception is a day that my standing answer
   watches, before the fire has been put to me.
8. My plan never watches a fire that's at our doors, and sends crews only on a day when a fight rule
   fits.
9. A call or a plan changes only who answers, and when. A fire that's watched throughout ends just
   as it would have.
10. No standing order lights a burn on its own in a spring when any planned burn has already burned
    homes or killed the old tree.
11. Letting crews go never carries out an order that isn't due, and none twice in one spring. If no
    order goes ahead, only my crews and my money change. An order that isn't needed counts as going
    ahead.
12. Giving a longer interval to an order that isn't overdue never spends money or changes the land.

## Other rules
**The tenure**
- The end of input just exits, with no reckoning.
- The two rivals serve out the year in which my tenure ends, unless I quit in spring. One who loses
  the last home stops there, and the reckoning says so.
- A village patch is five homes, and one patch is rebuilt every fifth year.

**Money and crews**
- The grant is $50k to $150k. Smoke lowers it, and it drifts back to within $9k of $100k. Unspent
  money doesn't carry over.
- A job pays only for the patches that it would change. A planned burn brings its own two crews.
- A warden always has at least one crew, and crews are paid first.
- When the grant can't pay all my crews, I'm told after the year's heading and any briefing, and
  before the standing orders' lines. That doesn't stop a run of years.
- Crews arrive after a fire's first day, and work nearest the village first.

**Fires**
- Lightning never strikes the village. A strike on a patch with no fuel needs no choice.
- The rain's date is known, but only today's wind is. Droughts grow more common over the century.
- A fire enters the record when it's out, so until then only `map` shows it. If I quit first, it
  burns no further, and is recorded as far as it had come, as a watched fire.
- A planned burn is lit all over its area at once, and its map marks just the first patch.
- A planned burn scars the old tree like any other fire, and the fire that kills it leaves its last
  scar.

**Standing orders**
- Overdue orders that fell due in the same year are tried as `orders` lists them.
- An order is given again if its task and area are those of one that's listed, whichever corners I
  name. One that I've canceled is forgotten, so giving it after that makes a new order.
- A burn that waits after a loss does so whatever it would cost.

**The lookout and the plan**
- A patch that touches a home at a corner is next to it. A home stands until the end of the day that
  it burns, and again once it's rebuilt. So a fire that's only next to homes that it burned on an
  earlier day isn't at our doors.
- The lookout's reasons, other than our doors, count once a fire, and only on the day that they
  arise. So two on one day make one call, and there's none for one that's already so at the strike,
  or that arises on a day that a watch rule or a standing answer lets pass.
- A call's headline is the strike's on day 1, then our doors if that call is due, then any other
  reason of the lookout's that arises that day, and otherwise the rule that applies, or that none
  does. The rule that's named is the lowest of those that brought the call: the ask rules that fit
  or, once I'm watching in person, the fight and ask rules that didn't fit the day before.
- A rule that I add during a fire is tried on the day before too, so one that already fits as I add
  it brings no call until it has stopped fitting and fits again.
- A rule of my plan is the same as another if it prints the same. Giving it again only prints it,
  with the number that it has.
