# A Century of Lightning

Manage a forest where every fire you put out leaves more fuel for the next one.

You are warden of a dry mountain forest from 1911 to 2010. Each spring you spend a budget on
thinning, planned burns and crews, and each summer you fight or watch what the lightning starts. The
village pays best when you put fires out. Meanwhile grass, fallen wood and young trees pile up into
a ladder to the crowns. At the end, an old tree's scars tell your story, and you see how two other
wardens fared under the same lightning: one who fought everything, and one who only watched.

## Playing

    stet build
    tmp/main             # a new mountain
    tmp/main --seed 7    # the same mountain and storms each time

It reads and prints whole lines of plain text, and `help` lists every command. With seed 7, try:

    look Q14
    thin Q14-S14
    burn U7-V12 every 8
    next
    watch
    next 20 fight
    tree
    quit

Some things that a warden learns:
- `^` pines are safe from a fire below, `A` pines are not, and `M` pines need a saw before a match.
- Fire runs uphill, which is north, and downwind. Most winds blow toward the village.
- No crew can touch a crown fire. It can run through open pines, the more so with fuel beneath them,
  so a thinned firebreak needs burning too.
- Homes catch from wood and young trees beside them, from crown fires, and from embers.
- Planned burns are dear. Lightning in mild weather clears the same fuel for nothing.

The lookout asks again when a watched fire nears the village, reaches the crowns or meets a gale. It
also calls, once a fire, on the first day from day 2 on that the fire is burning in a standing home
or next to one:

    The lookout calls on day 2: the fire is at our doors!

That call can come too late, since an ember may land on a home with no fire beside it, and a strike
next to a home may have lit it by day 2. A fire that's out brings no call. A standing answer may
watch a fire at our doors, but doesn't use up the call: if the fire is then put to you, you get it
on the first day that the fire is there, that day included.

### Changing a standing order

Give an order again to change its interval. If it isn't overdue, the interval, changed or not, counts
from the year that it was last carried out or wasn't needed. If that gives a future year, the order
keeps its number and is next due then, and you just see its line from `orders`:

    1. burn U7-V12 every 20: next in 1931, and $42k as it stands

Otherwise, or if it's overdue, it's a new order, which is listed last and tried at once.

### Putting saved wages to work

A standing order that's short of money waits, and is overdue. When `crews` leaves you with fewer
crews than you had, each overdue order is tried again at once, the longest overdue first, just as
at the start of a spring. So a burn still waits out a drought, and still waits if any planned burn
has burned homes or killed the old tree that spring. What the orders spend is gone, so you may not
be able to hire the crews back that year.

### A fire plan

A plan answers lightning fires for you. `plan fight`, `plan watch` and `plan ask` each add a rule,
`plan` lists them and `plan drop 2` drops one, at any prompt. Rules last until you drop them.

    plan watch
    plan fight S1-X14 parched
    plan ask doors
    next 100

Conditions come in any order, at most one from each row. A rule fits on a day when all of its
conditions hold of the patches that are burning that day.

| Condition | In a fight or ask rule | In a watch rule |
|-|-|-|
| an area | any of it is in the area | all of it is in the area |
| `damp`, `dry`, `parched`, `tinder` | the fuel is at least that dry | at most that dry |
| `calm`, `breeze`, `strong`, `gale` | there's at least that wind | at most that wind |
| `crowns` | it's in the crowns | not allowed |
| `doors` | it's in or next to a standing home, on day 1 too | not allowed |

Each day, until the fire is fought or put to you, the first of these that applies decides:
1. An ask rule fits, and it's put to you.
2. A fight rule fits, and sends the crews.
3. A watch rule fits, and it burns that day in silence. None fits a fire that's at our doors.
4. A standing answer, as in `next 100 watch`, decides for that day. That does watch a fire at our
   doors, unless you have a rule such as `plan ask doors`.
5. It's put to you.

Once a fire has been put to you, only you answer for it. While you watch, the lookout calls as
usual, and also when a fight or ask rule fits that didn't the day before. A fire of 10 patches or
more gets its closing map only if it was put to you or caused a loss, and `fire 12` maps any.
Planned burns and the other two wardens ignore your plan.

There's no saved game, but a seed and the same lines replay one exactly.

## What's proved

**Fire**
- Nothing burns without fuel. Each burned patch was lit at the start, or caught from a patch that
  was burning the day before and hadn't been put out: by flames from next door, or by an ember that
  the day's wind blew straight to it. An ember flies 2 patches in a breeze, up to 3 in a strong wind
  and up to 4 in a gale.
- Fire reaches a patch's treetops only from enough fuel below them, or from a crown fire next door.
  Pines that count as open never torch by themselves, and no crew puts out a crown fire.
- Each fire is worked out on the forest as it stands. It leaves the patches that it didn't reach
  exactly as they were, and where it stays on the ground, at least three quarters of the crowns.
- A planned burn is lit only in the area that you ordered, and never at a home, though it can spread
  to one.
- No fire is forgotten. All that it burned goes into the log before the reckoning, even if you quit
  while it's burning.

**The forest**
- Every scar in the old tree's record matches a fire that reached it that year. Each fire that
  reaches the living tree leaves one scar, and the tree dies of the first fire in its own crown and
  of nothing else.
- The passing of a year never lessens the wood, young trees or crowns of any patch of forest. Where
  crowns and young trees add up to 50% or more, it adds fallen wood until that layer is full.
- Thinning does every patch of its area that has at least 10% young trees or over 60% crowns, and
  leaves too little there to climb. It touches no other patch.

**Money**
- Wages and work never exceed the year's grant, and a year has only one grant. Fighting is free.
- A new year keeps as many of your crews as its grant can pay, and hires none. That you're told when
  some are let go is only tested.
- A job is paid for in full at the prices in `help`, or nothing happens. One that you order just
  once, in spring, is refused only if it has nothing to do or you're short of money. One with nothing
  to do is priced at $0k. A burn reaches every patch that you paid for.
- A fire that burns a home lowers the village's goodwill, if there's any left, and only one that's
  fought and held to 15 patches raises it. Each spring's grant is $50k plus that goodwill, after a
  winter that moves it at most a tenth of the way back to the middle. How much a fire changes it is
  only tested.

**Your choices**
- Lightning that finds fuel waits for a choice, and gets only one that you gave: then, as a rule or
  as a standing answer. Reading what you type, and when a standing answer ends, are only tested.
- A watched fire that's still burning waits for a choice on the first day that it's within 3 patches
  of the village, its first day in the crowns and its first day in a gale. A watch rule or a
  standing answer can make that choice without asking you.
- It also waits on each day, from day 2 on, that it's in or next to a standing home, until you've
  answered it there yourself. Your standing answer can watch it for that day, and no longer. If it's
  put to you on such a day, the lookout makes the call about our doors, and once you've answered,
  doesn't make it again. Until one of you chooses to watch it there, a home can be lost only to an
  ember, or to flames on day 2.

**Standing orders**
- Once any planned burn has burned a home or killed the old tree, no standing order lights a burn on
  its own for the rest of that spring, even if you let crews go. That thinning still goes ahead, and
  so does a burn that you order at the prompt, is only tested.
- An order is tried only when it's due. One that's carried out, or isn't needed, is next due its own
  interval from this year, so it isn't due twice in a spring. That's proved for the tries at the
  start of a spring and after `crews`. For the first try, as you give the order, it's only tested.
- Giving the same or a longer interval to an order that isn't overdue spends no money and leaves the
  land as it is. An order that only gets a new date keeps its number, and its date moves by just the
  change in its interval. Whether a shorter interval makes it a new order is only tested.
- Trying the orders that are due changes no order's number. If they all wait, it changes nothing.
- If you keep your crews, hire more or are refused, no order goes ahead. If you let crews go and no
  work is paid for, only your crews and their wages change, and the due date of any order that
  wasn't needed. That letting them go does try each overdue order, and which goes first, are only
  tested.

**Your plan**
- A rule fits just as the table above says. Your plan and your standing answer decide in the order
  that's given there, and watch for just one day at a time.
- Your plan never watches a fire that's at our doors, and sends crews only on a day when a fight
  rule fits. A standing answer may do either, on a day when no rule fits.
- Once a fire is waiting for you at the prompt, only your own `fight` or `watch` answers it.
- While you watch in person, a fire never burns on past a day when a fight or ask rule fits that
  didn't the day before, until you've chosen again.

These proofs are about the game's state and stop short of what's printed. They don't say that the
program can't crash. The compass directions, the order of fuels and of winds, which patches are in an
area, which pines count as open and which patches have fuel enough for a strike or a paid burn are
defined once, for both the game and its proofs, and are checked by tests.

**Checked as it runs:** that work is done only in spring, that a choice is made only while a fire
waits for one, and that crews put out only what's burning.

**Only tested:** that fires do spread and crown, and how readily; the tip about firebreaks; how much
a crew does in a day; the rest of standing orders; rebuilding; that the lookout makes no needless
call, and that neither a call nor a plan changes how a watched fire ends; that your plan keeps just
the rules that you've added and not dropped; that you aren't asked when a rule could answer; which
headline a call gets away from our doors, and which fires get a closing map; that planned burns and
the rivals ignore your plan; that a loss ends a run of years; that the maps, summaries, `look` and
the tree's story show what happened; the verdict and the reckoning; and the balance, which is that
fighting everything costs the forest, watching everything costs homes, and planned burns save both.
