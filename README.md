# A Century of Lightning

Manage a forest where every fire you put out leaves more fuel for the next one.

You are warden of a dry mountain forest from 1911 to 2010. Each spring you spend a budget on
thinning, planned burns and crews, and each summer you fight or watch what the lightning starts. The
village pays best when you put fires out. Meanwhile grass, fallen wood and young trees pile up into
a ladder to the crowns. At the end, an old tree's scars tell your story, and you see how two other
wardens fared under the same lightning: one who fought everything, and one who only watched.

## Playing

    stet build
    tmp/main             # a new mountain
    tmp/main --seed 7    # the same mountain and storms each time

It reads and prints whole lines of plain text, and `help` lists every command. With seed 7, try:

    look Q14
    thin Q14-S14
    burn U7-V12 every 8
    next
    watch
    next 20 fight
    tree
    quit

Some things that a warden learns:
- `^` pines are safe from a fire below, `A` pines are not, and `M` pines need a saw before a match.
- Fire runs uphill, which is north, and downwind. Most winds blow toward the village.
- No crew can touch a crown fire. It drops to the ground where the pines are open.
- Homes catch from wood and young trees beside them, from crown fires, and from embers.
- Planned burns are dear. Lightning in mild weather clears the same fuel for nothing.

There's no saved game, but a seed and the same lines replay one exactly.

## What's proved

- Nothing burns without fuel. Each burned patch was lit at the start, or caught from a patch that
  was burning the day before and hadn't been put out: by flames from next door, or by an ember that
  the day's wind blew straight to it.
- Fire reaches a patch's treetops only from enough fuel below them, or from a crown fire next door.
  Pines that count as open never torch by themselves, and thinning leaves too little to climb.
- Every scar in the old tree's record matches a fire that reached it that year. Each fire that
  reaches the living tree leaves one scar, and the tree dies only of fire in its own crown.
- A fire leaves the patches that it didn't reach exactly as they were, and a year's growth never
  lessens a patch's wood or young trees.
- Wages and work never exceed the year's grant. A job is paid for in full, or nothing happens.
- A planned burn never lights a home directly, though it can spread to one.

**Checked as it runs:** that a fire was worked out on the forest as it stands, in the present year.

**Only tested:** that fires do spread and crown, and how readily; the crews, prices and standing
orders; that you're asked about each strike; that the maps and the tree's story show what happened;
and the balance, which is that fighting everything costs the forest, watching everything costs
homes, and planned burns save both.
