# Bringing Back the Reef

A reef restoration game for the terminal, played a line at a time. You have one boat, five dives before each summer, and twenty warming summers to get 70% of the rock under living coral.

Each coral lives on a shifting mix of three algae. Gold grows it fastest and is the first that heat drives out. Rust is hardy and feeds it poorly, and tan is in between. A coral that survives bleaching comes back hardier and slower, until cool years let gold creep back in.

## Playing

    stet build
    tmp/main --seed 1

Leave out `--seed` for a new reef and new weather. With seed 1, a first turn could be:

    list
    cut C4 15; plant D6
    cut H2; plant E3
    clear B4 D4 C5
    next
    history D6

`next` lets a year pass and prints the map. There, `G52+` is a gold colony of size 52 that grew, `t30-` is a pale tan one that shrank, and `W` is bleached white. The forecast says when a heatwave is coming. `help` explains the rest, and `quit`, `q` or `exit` leaves. Games aren't saved.

### Warnings

While a summer is still to come, up to two lines under the map warn of starving:

    White coral may starve further next year: D2.
    Pale coral will turn white and starve next year: J4, A6.

A summer's heat takes weeks to fade, and goes on driving out algae meanwhile. The second line names each pale colony that it will turn white before the next summer's warmth begins. No weather or shade can prevent that, and a fragment of such a colony starves too, wherever it's planted. Fragments are named once they're on the reef. Coral that neither line names won't starve before summer, though the summer itself may bleach it.

### Heatwaves

A heatwave is a summer well above what's usual for its year. Summers are getting warmer, so a late ordinary summer can be hotter than an early heatwave. On seed 70, summer 2 is a heatwave at 10.7 on the flat, and summer 20 isn't one at 11.4. So go by the forecast's heat in choosing when to shade.

### Splitting

`split C4 3` divides the colony at C4 into 3 equal pieces, and `split C4` halves it. A split makes 2 to 6 pieces. One stays on the rock and keeps the colony's tag. The others go into the tub as fragments, behind any that are there, and each takes a dive, just as if you had cut it.

Each fragment is the colony's size divided by the number of pieces, rounded down. The piece that stays keeps any remainder, so no coral is lost: halving 45 gives a fragment of 22, and leaves 23.

### Shade

`shade C4` rigs a cloth over C4 and the eight patches around it, which the map marks with `^`. Their next summer peaks 0.8 degrees cooler, and every forecast says what heat that comes to. It costs a dive, and half of those patches' light for the year, so their coral grows slower. Overlapping cloths do no more than one, and every cloth comes back to the boat when the summer ends.

`unshade C4` takes in the cloth centered on C4, so that it can be rigged again. That's free, but gives no dive back. Both commands take several places.

### Hot seas

`tmp/main --seed 1 --hot` is a harder game with the same reef and the same goal. Each heatwave peaks 0.4 degrees higher, and the boat has three cloths in place of one.

## What's proved

An order is one cut, split, planting, clearing or drop, one cloth rigged or taken in, or `next`. These hold for every order that's given to `Game.obey`, which is the only way to change a game:

- A fragment has the size that was ordered, and its parent's mix of algae and recent heat. It still has them when it's planted. The parent shrinks by exactly the fragment's size.
- A split leaves one piece on the rock, with the colony's tag and any remainder. The others go into the tub as fragments, behind any that are there, and each takes exactly one dive.
- Each fragment of a split is the colony's size divided by the number of pieces, rounded down. It has its parent's algae and recent heat, and a new tag of its own. Histories record these as ordinary cuts, in the order of their tags.
- Cutting, splitting, planting and clearing change no other patch, and never change the total amount of coral.
- A patch never holds two colonies. Planting works only on bare rock, and no dive removes or replaces a colony.
- A colony's algae after a year depend only on its own mix, its own recent heat and its zone's water, shaded or not. That water is from the real summer, which the game then keeps for its report, and not from the forecast.
- Its new size depends only on how its algae fared, its old size, its zone, its shade and the seaweed that shared an edge with it when the year began. From the size that it would have reached, each white week takes 10% and each patch of seaweed 3, even if it fills its patch.
- A colony dies just when its size comes to 0, and seaweed takes its patch. One with no white week and no seaweed beside it never dies. Coral never appears by itself, sand stays sand, and seaweed stays until it's cleared.
- Each cut, planting, drop and year adds a dated record to the colony's history, and nothing is ever taken out. The sizes and algae in it are the colony's real ones. A dead colony is kept with its place and its last year's record.
- No more cloths are ever up than the boat has: one, or three in hot seas. Rigging one takes a dive, taking one in gains none, and neither changes the reef or the tub. A cloth stays up until it's taken in or the summer ends, and no longer.
- A cloth shades just the square of nine patches around its center, and overlapping ones do no more than one. Every patch but shaded coral ends the year exactly as it would have with no cloth up, down to its history and the spread of seaweed.
- A game has twenty summers, with at most five dives before each. An order is obeyed exactly when the rules allow it, so the way to the next summer is never barred. A refused order changes nothing.

And these hold of the algae, the weather and the logbook:

- A kind of algae that feeds coral better bears less heat. A coral that's full of one kind gets that kind's food, and neither losing algae nor trading some for a hardier kind ever feeds it better.
- With all else equal, more food never leaves a colony smaller. If it has at least 20 food, room to grow, no white week and no seaweed beside it, then 20 more always leaves it larger, or 26 more under shade.
- Under shade, a summer peaks 0.8 degrees cooler than its zone's, never below zero, and no week is warmer than in the open. The light is half the zone's, rounded down.
- Heat builds up: each week adds its warmth to at least half of the heat before, rounded down.
- A week that's too hot for a kind always drives some of it out. It loses at least 1% for each tenth of a degree-week too many, counting up to 6 degree-weeks. A week that every kind bears never pales a healthy coral.
- In a pale or white coral, every kind that bears the week's heat multiplies. A hotter week never leaves less of a kind that still bears it.
- The pale colonies that are picked for the warning are just those on the reef that will have a white week in the 40 weeks before summer. Each of them starves that year, whatever the weather or shade. Printing them is only tested, and so is that healthy coral, which neither warning names, never starves before summer.
- Summers 1 to 5, 6 to 10, 11 to 15 and 16 to 20 each have exactly one heatwave. It's never the first summer or the last, and two never come in a row. A forecast peak is within 0.3 degrees of the real one, and no order changes the weather.
- The coming summer's forecast and each past summer are marked as a heatwave just when the real summer is one, however low or high the forecast is. Printing that mark in their headings is only tested.
- Each tag that's been given out is on exactly one colony, living or lost, and finds a history.
- Asking for a history, the list, the map or help changes nothing, and is refused only if no such colony is there.
- A mix of algae never overfills its coral.
- The game's own code never crashes on a bad index, a division by zero or a number that's out of range. That leaves out plain counts, such as the next tag, which no game could take past 64 bits.

## What's only tested

The proofs start at a single order, and stop before any text. It's only tested that a typed line becomes the right orders, that each is given once and in turn, and that a slip stops the rest of its line. So are the exit codes and all that's printed: the map and its marks for shade, the boat's line, the bars of algae, the heat in a report and when it has a line for shade, the cover, the lines that warn of white and pale coral, and the verdict. So are which reason a refusal gives, and that a printed history shows the right colony, and all of its records. A forecast is shown as the heat that builds up, and not as a peak, and it's only tested that this is within 1.6 degree-weeks of the real heat.

The proofs about a year use the game's own formulas, so beyond the rules above, those are only tested:

- The zone of each row, each zone's warmth and light, and the shape of a summer's weeks.
- How fast heat fades and algae die and multiply, and that no week takes more than 60% of a kind.
- That a year ends with its 52nd week's algae, adds up the weeks' food, counts just how many were white, and finds the heat that a history shows.
- How much a colony grows on its food and light, and so that shade slows its growth.

The starting reef, the odds that seaweed spreads, the warming trend, how hot a heatwave is, that hot seas add 0.4 degrees to it and keep the rest of a seed's game, and that a seed repeats a game are only tested too.

Scripted teams play whole games to test the balance. A careful team plants away from seaweed, and clears first only where seaweed touches two colonies. On the seeds 0 to 39, a careful team that halves its parents wins this many games of 40:

| It cuts | Ordinary seas | Ordinary, with shade | Hot seas | Hot, with shade |
|-|-:|-:|-:|-:|
| rust for the flat, tan for the crest and gold for the slope | 38 | 38 | 6 | 21 |
| only tan | 12 | 10 | 0 | 0 |
| only rust | 1 | 1 | 0 | 0 |
| the biggest colony on the reef, of any kind | 1 | 2 | 0 | 2 |
| only gold | 0 | 0 | 0 | 0 |

With shade, the team begins the dives before each heatwave by rigging its cloths, each where it covers the most coral that isn't yet shaded.

On the seeds 40 to 79, matching algae to depth also wins over twice as often as each of the table's other rows, in all four columns. In ordinary seas with no shade, it does so for two more teams:

- On the seeds 80 to 119, a careful team that cuts tiny fragments, of size 3.
- On the seeds 0 to 19, a simpler team that first clears any seaweed beside coral, and plants fragments of size 10 in the map's order.

That lead is promised only for those teams and seas, and only over the table's other rows. Other teams may gain little or nothing by matching, and better play can beat those figures.

Cutting within a zone wins nearly as often as matching, since coral that thrives in a zone has the algae for it. On the seeds 0 to 39, in ordinary seas with no shade, the careful team that halves its parents wins 37 games by cutting the biggest colony in the site's own zone, whatever its algae, against 38 for matching.

## What's checked at run time

The game panics if a zone has no room for a starting colony. Each zone has 20 patches and gets two colonies, but no proof rules that panic out, nor one inside a library.
