In spring
  thin U7-V12       fell the young trees between two corners, at $4k a patch;
                    it's the cure for choked pines, but leaves slash to burn
  burn U7-V12       light a planned burn, at $6k and $3k a patch; it can climb
                    into crowded pines, or escape, most of all in a drought
  burn U7-V12 every 8
                    a standing order, to thin or burn now and every 8 years;
                    it waits if money is short, and a burn waits out a drought
  crews 3           keep this many crews, at $15k each a year
  next              go on into summer (n for short)
  next 10           go through ten years, stopping only for lightning
  next 10 watch     the same, watching every fire (or: next 10 fight)
  stop              cut that short at the coming spring
When lightning strikes
  fight             send the crews (f)
  watch             let it burn; the lookout calls if it gets worse (w)
At any time
  map               the forest, or the fire that's burning (m)
  map grass         one layer of fuel (or: map wood, map young, map crowns)
  map fires         how long since each patch burned
  look U9           one patch from the side, and how it last burned (l)
  tree              the old tree's rings and scars (t)
  log, fire 12      list the past fires, or map one
  orders, cancel 2  list the standing orders, or drop one
  help, quit
