In spring
  crews 3           keep this many crews, at $15k each a year
  next              go on into summer (n for short)
  next 10           go through ten years, stopping only for lightning
  next 10 watch     the same, watching every fire (or: next 10 fight)
  stop              cut that short at the coming spring
When lightning strikes
  fight             send the crews (f)
  watch             let it burn; the lookout calls if it gets worse (w)
At any time
  map               the forest, or the fire that's burning (m)
  help, quit
