# A Century of Lightning

This is a terminal game about a forest where every fire you put out leaves more fuel for the next
one.

You are warden of a dry mountain forest from 1911 to 2010. Each spring you spend a grant on
thinning, planned burns and crews, and each summer you fight or watch what the lightning starts. The
village pays best when you put fires out. Meanwhile grass, fallen wood and young trees pile up into
a ladder to the crowns.

Your tenure ends after 100 years, when the last home burns, or when you quit. Then an old tree's
scars tell your story, and you see how two rival wardens fared under the same lightning: one who
fought everything, and one who only watched. To earn the best verdict, serve the whole century and
keep the old tree alive, lose at most 10 homes, lose at most 100 patches to crown fire, and leave at
least 200 patches of open pines.

## Building and playing

    stet build
    tmp/main             # a new mountain
    tmp/main --seed 7    # the same mountain and storms each time

The game reads and prints whole lines of plain text, and `help` lists every command. It opens with a
map whose patches are named from A1 to X14, and you name an area by two of its corners. There's no
saved game, but a seed and the same lines replay one exactly.

Here is a short game with seed 7. Type the line that follows each `>` prompt. Each `...` stands for
lines that are left out here.

    ...
    > $70k to spend, and 2 crews paid. Thin, burn, crews or next?
    look Q14
    Q14: crowded pines
    ...
    > $70k to spend, and 2 crews paid. Thin, burn, crews or next?
    thin Q14-S14
    Thinned 3 patches at Q14-S14.
    > $58k to spend, and 2 crews paid. Thin, burn, crews or next?
    burn U7-V12 every 8
    Fire 1, at U7-V12, a planned burn: 13 patches.
    > $16k to spend, and 2 crews paid. Thin, burn, crews or next?
    next

    Lightning strikes F8, in open pines.
    ...
    The fuel is dry. There's a breeze toward the northwest, and rain is 7 days
    off. The fire is 17 patches from the village.
    > You have 2 crews. Fight or watch?
    watch
    Fire 2, at F8, watched: 9 patches.
    ...
    > $69k to spend, and 2 crews paid. Thin, burn, crews or next?
    next 20 fight
    ...
    Pines: 153 open, 121 crowded, 11 choked.
    > $115k to spend, and 2 crews paid. Thin, burn, crews or next?
    tree
    ...
      1912  Lightning at R5, and your crews fought it. A shallow scar.
    > $115k to spend, and 2 crews paid. Thin, burn, crews or next?
    quit
    ...
    You hand in your badge in 1932.
    ...

That warden thinned a thicket, had the ground by the village burned every 8 years, watched one fire,
and then fought every fire for 20 years. By then 132 patches of pines were crowded or choked, where
there had been 13.

A warden soon learns these things:
- On the map, `^` pines are safe from a fire below, `A` pines are not, and `M` pines need a saw
  before a match.
- Fire runs uphill, which is north, and downwind. Most winds blow toward the village.
- No crew can touch a crown fire. It can run through open pines, the more so with fuel beneath them,
  so a thinned firebreak needs burning too.
- Homes catch from wood and young trees beside them, from crown fires, and from embers.
- Planned burns are dear. Lightning in mild weather clears the same fuel for nothing.

## Standing orders

A standing order is a job that repeats. `burn U7-V12 every 8` burns that area now and every 8 years,
and you can thin in the same way. `orders` lists your standing orders, and `cancel 2` drops one.

Each spring, the orders that are due are tried, and the longest overdue goes first. One that's
carried out, or has nothing to do, is next due its interval from that year. An order waits, and is
overdue, in three cases:
- You're short of money.
- It's a burn, and the year is a drought. A burn that you order just once may still go ahead.
- It's a burn, and any planned burn has burned homes or killed the old tree that spring. A burn that
  you then order at the prompt isn't held up by that loss, whether it repeats or not.

You can free money for overdue orders by letting crews go. When `crews` leaves you with fewer than
you had, each overdue order is tried again at once, just as at the start of a spring. What the
orders spend is gone, so you may not be able to hire the crews back that year.

To change an order's interval, give the order again. If it isn't overdue, the interval, changed or
not, counts from the year that it was last carried out or wasn't needed. If that gives a future
year, the order keeps its number and is next due then, and you just see its line from `orders`:

    1. burn U7-V12 every 20: next in 1931, and $42k as it stands

Otherwise, or if it's overdue, it's a new order, which is listed last and tried at once.

## Runs of years

`next` takes you through one summer. `next 10` begins a run of ten years, in which the springs pass
without a prompt. Your standing orders are still carried out, and you're still asked about
lightning.

`next 10 fight` or `next 10 watch` also gives a standing answer, which makes that choice for you
about the run's fires. A run and its standing answer end together. They end early if homes burn or
the old tree dies, or if you say `stop` when you're asked about a fire. After that, each spring has
its prompt again.

## The lookout

If you fight a fire, the crews stay until it's out. If you watch it, the lookout calls you to choose
again when it comes within 3 patches of the village, reaches the crowns or meets a gale.

A fire is at our doors when it's burning in a standing home or next to one. The lookout also calls
about that, once a fire, on the first such day from day 2 on:

    The lookout calls on day 2: the fire is at our doors!

That call can come too late, since an ember may land on a home with no fire beside it, and a strike
next to a home may have lit it by day 2. A fire that's out brings no call.

A standing answer answers the lookout for you. It may even watch a fire at our doors, but it doesn't
use up that call. If the fire is later put to you, you get the call on the first day that the fire
is there, that day included.

## The fire plan

A plan answers lightning fires for you, by their place and weather. `plan fight`, `plan watch` and
`plan ask` each add a rule, `plan` lists the rules and `plan drop 2` drops one, at any prompt. Rules
last until you drop them. This plan watches most fires, fights those near the village when the fuel
is parched or worse, and asks you about any at our doors:

    plan watch
    plan fight S1-X14 parched
    plan ask doors
    next 100

Conditions come in any order, at most one from each row. A rule fits on a day when all of its
conditions hold of the patches that are burning that day.

| Condition | In a fight or ask rule | In a watch rule |
|-|-|-|
| an area | any of it is in the area | all of it is in the area |
| `damp`, `dry`, `parched`, `tinder` | the fuel is at least that dry | at most that dry |
| `calm`, `breeze`, `strong`, `gale` | there's at least that wind | at most that wind |
| `crowns` | it's in the crowns | not allowed |
| `doors` | it's at our doors, on day 1 too | not allowed |

Each day, until the fire is fought or put to you, the first of these that applies decides:
1. An ask rule fits, and it's put to you.
2. A fight rule fits, and sends the crews.
3. A watch rule fits, and it burns that day in silence. None fits a fire that's at our doors.
4. A standing answer decides for that day. So `next 100 watch` does watch a fire at our doors,
   unless you have a rule such as `plan ask doors`.
5. It's put to you.

Once a fire has been put to you, only you answer for it, and any run of years goes on afterward.
While you watch, the lookout calls as usual, and also when a fight or ask rule fits that didn't the
day before.

A lightning fire of 10 patches or more gets a closing map only if it was put to you or caused a
loss, but `fire 12` maps any fire in the log. Planned burns and the two rivals ignore your plan.

## What's proved

`stet prove` proves these rules for every seed and every input. The proofs are about the game's
state, and stop short of what's printed. They don't say that the program can't crash.

**Fire**
- Nothing burns without fuel. Each burned patch was lit at the start, or caught from a patch that
  was burning the day before and hadn't been put out: by flames from next door, or by an ember that
  the day's wind blew straight to it. An ember flies 2 patches in a breeze, up to 3 in a strong wind
  and up to 4 in a gale.
- Fire reaches a patch's treetops only from enough fuel below them, or from a crown fire next door.
  Pines that count as open never torch by themselves, and no crew puts out a crown fire.
- Each fire is worked out on the forest as it stands. It leaves the patches that it didn't reach
  exactly as they were, and where it stays on the ground, at least three quarters of the crowns.
- A planned burn is lit only in the area that you ordered, and never at a home, though it can spread
  to one.
- No fire is forgotten. All that it burned goes into the log before the reckoning, even if you quit
  while it's burning.

**The forest**
- Every scar in the old tree's record matches a fire that reached it that year. Each fire that
  reaches the living tree leaves one scar, and the tree dies of the first fire in its own crown and
  of nothing else.
- The passing of a year never lessens the wood, young trees or crowns of any patch of forest. Where
  crowns and young trees add up to 50% or more, it adds fallen wood until that layer is full.
- Thinning does every patch of its area that has at least 10% young trees or over 60% crowns, and
  leaves too little there to climb. It touches no other patch.

**Money**
- Wages and work never exceed the year's grant, and a year has only one grant. Fighting is free.
- A new year keeps as many of your crews as its grant can pay, and hires none.
- A job is paid for in full at the prices in `help`, or nothing happens. One that you order just
  once, in spring, is refused only if it has nothing to do or you're short of money. One with
  nothing to do is priced at $0k. A burn reaches every patch that you paid for.
- A fire that burns a home lowers the village's goodwill, if there's any left, and only one that's
  fought and held to 15 patches raises it. Each spring's grant is $50k plus that goodwill, after a
  winter that moves it at most a tenth of the way back to the middle.

**Standing orders**
- Once any planned burn has burned a home or killed the old tree, no standing order lights a burn on
  its own for the rest of that spring, even if you let crews go.
- At the start of a spring and after `crews`, an order is tried only if it's due. One that's carried
  out then, or isn't needed, is next due its own interval from this year, so it isn't due twice in a
  spring.
- Giving the same or a longer interval to an order that isn't overdue spends no money and leaves the
  land as it is. An order that only gets a new date keeps its number, and its date moves by just the
  change in its interval.
- Trying the orders that are due changes no order's number. If they all wait, it changes nothing.
- If you keep your crews, hire more or are refused, no order goes ahead. If you let crews go and no
  work is paid for, only your crews and their wages change, and the due date of any order that
  wasn't needed.

**Your choices and the lookout**
- Lightning that finds fuel waits for a choice, and gets only one that you gave: then, as a rule or
  as a standing answer.
- A watched fire that's still burning waits for a choice on the first day that it's within 3 patches
  of the village, its first day in the crowns and its first day in a gale. A watch rule or a
  standing answer can make that choice without asking you.
- It also waits on each day, from day 2 on, that it's at our doors, until you've answered it there
  yourself. Your standing answer can watch it for that day, and no longer. If it's put to you on
  such a day, the lookout makes the call about our doors, and once you've answered, doesn't make it
  again. Until one of you chooses to watch it there, a home can be lost only to an ember, or to
  flames on day 2.

**Your plan**
- A rule fits just as the table above says. Your plan and your standing answer decide in the order
  that's given there, and watch for just one day at a time.
- Your plan never watches a fire that's at our doors, and sends crews only on a day when a fight
  rule fits. A standing answer may do either, on a day when no rule fits.
- Once a fire is waiting for you at the prompt, only your own `fight` or `watch` answers it.
- While you watch in person, a fire never burns on past a day when a fight or ask rule fits that
  didn't the day before, until you've chosen again.

Three more rules are checked as the game runs: work is done only in spring, a choice is made only
while a fire waits for one, and crews put out only what's burning.

## What's only tested

`stet test --scripts` runs the tests, which are the only check on the rest.

- **Shared definitions.** The game and its proofs share the compass directions, the order of fuels
  and of winds, and which patches are in an area. They also share which pines count as open, and
  which patches have fuel enough for a strike or a paid burn. Only tests check those.
- **Fire and the village.** Tests check that fires do spread and crown, and how readily, and how
  much a crew does in a day. They also check rebuilding, and how much a fire changes the goodwill.
- **Standing orders.** Tests check an order's first try, as you give it, and whether a shorter
  interval makes it a new order. They check that each overdue order is tried, in spring and when you
  let crews go, which goes first, and that a burn waits out a drought. They also check that thinning
  goes ahead after a loss, and so does a burn that you order at the prompt.
- **Runs of years.** Tests check when a run and its standing answer end, and that a loss ends them.
- **The lookout.** Tests check that it makes no needless call, and which headline a call gets away
  from our doors. They also check that neither a call nor a plan changes how a watched fire ends.
- **Your plan.** Tests check that it keeps just the rules that you've added and not dropped, and
  that you aren't asked when a rule could answer. They also check that planned burns and the rivals
  ignore it.
- **What's read and printed.** Tests check how your lines are read, and that the maps, the
  summaries, `look` and the tree's story show what happened. They check which fires get a closing
  map, that you're told when crews are let go, and the verdict and the reckoning.
- **The balance.** Tests play whole centuries to check that fighting everything costs the forest,
  watching everything costs homes, and planned burns save both. They also check the tip about
  firebreaks.
