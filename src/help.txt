In spring
  thin U7-V12       fell the young trees between two corners, at $4k a patch;
                    it's the cure for choked pines, but leaves slash to burn
  burn U7-V12       light a planned burn, at $6k and $3k a patch; it can climb
                    into crowded pines, or escape, most of all in a drought
  burn U7-V12 every 8
                    a standing order, to thin or burn now and every 8 years;
                    it waits if money is short, and a burn waits out a drought;
                    give it again to change the years, which count from its
                    last time; it's tried now only if it's overdue or now due
  crews 3           keep this many crews, at $15k each a year; let some go,
                    and the overdue standing orders are tried again at once
  next              go on into summer (n for short)
  next 10           go through ten years, stopping only for lightning
  next 10 watch     the same, watching every fire (or: next 10 fight)
  stop              cut that short at the coming spring
When lightning strikes
  fight             send the crews (f)
  watch             let it burn; the lookout calls if it gets worse (w)
Your fire plan, which you can change at any time
  plan watch        add a rule to watch, or to fight or ask; each day an ask
                    rule goes first, then fight, watch and a standing answer;
                    failing those you're asked, and then only you answer
  plan fight S1-X14 parched strong
                    if any of the fire is there, in at least that fuel (damp,
                    dry, parched, tinder) and wind (calm, breeze, strong, gale)
  plan watch A1-R14 dry breeze
                    if all of it is there, in at most that fuel and wind;
                    no watch rule fits a fire in or next to a standing home
  plan ask doors    if it's at a home (or crowns: if it's in the crowns);
                    conditions go in any order, and all of them must hold
  plan, plan drop 2 list the rules, or drop one
At any time
  map               the forest, or the fire that's burning (m)
  map grass         one layer of fuel (or: map wood, map young, map crowns)
  map fires         how long since each patch burned
  look U9           one patch from the side, and how it last burned (l)
  tree              the old tree's rings and scars (t)
  log, fire 12      list the past fires, or map one
  orders, cancel 2  list the standing orders, or drop one
  help, quit
