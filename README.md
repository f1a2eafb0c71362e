# Bringing Back the Reef

This is a game about restoring a coral reef, played in the terminal a line at a time. You lead a dive team with one boat, which makes five dives before each of twenty warming summers. You win if living coral covers at least 70% of the rock after the last one.

Each coral lives on a shifting mix of three algae. Gold grows it fastest and is the first that heat drives out. Rust is hardy and feeds it poorly, and tan is in between. A coral that loses its algae turns pale, and then bleaches white and starves. If it survives, it comes back hardier and slower, until cool years let gold creep back in. Your job is to choose which coral to spread, and where.

## How to play

Build the game and start it:

    stet build
    tmp/main --seed 1

The same seed always gives the same reef and weather. Leave out `--seed` for a new game. At any time, `help` explains the commands, and `quit`, `q` or `exit` leaves. Games aren't saved.

### Reading the map

After a short welcome, seed 1 prints this:

        A      B      C      D      E      F      G      H      I      J
    1   .      .      .     ~~~            .            ~~~     .      .     flat
    2   .      .      .      .      .     R14*    .     T20*    .      .     flat
    3  ~~~     .     ~~~     .      .      .      .      .     ~~~     .     crest
    4  ~~~    ~~~    G45*   ~~~                  G25*           .     ~~~    crest
    5   .      .     ~~~    G60*   ~~~    ~~~    ~~~            .     ~~~    slope
    6   .                    .      .     G30*                  .      .     slope

    G gold  T tan  R rust   g t r pale   W bleached white   . rock  ~~~ seaweed
    Size 1-100, then growth: ++ fast  + some  = none  - loss  -- heavy loss  * new
    ^ under a shade cloth   A blank patch is sand.

    Coral covers 3% of the rock (goal 70%). Colonies: 6 healthy, 0 pale, 0 bleached.
    Heat forecast for summer 1 of 20:
      flat   7.4  too hot for gold
      crest  2.7
      slope  0.0
      under shade: flat 3.7, crest 0.0, slope 0.0
    5 dives left.

Each patch is named by its column and row, so C4 holds `G45*`. That is a colony whose algae are mostly gold, and its size is 45, which means that it covers 45% of its patch. A pale colony has a small letter, and a white one has `W`.

Rows 1 and 2 are the hot, bright flat. Rows 3 and 4 are the crest, and rows 5 and 6 are the cool, dim slope. The forecast says how much heat each of these zones can expect, and which algae can't bear it. It can be a little too high or too low.

### Cutting, planting and clearing

Coral never spreads to another patch by itself, so your divers have to move it.

- `cut C4 15` takes a dive, and cuts a fragment of size 15 from the colony at C4. The size is 10 if you leave it out, and can be any that leaves some of the parent. The fragment has its parent's algae, and waits in the boat's tub.
- `plant D6` plants the tub's oldest fragment on bare rock, and takes no dive. `drop` throws that fragment away instead.
- `clear B4` takes a dive, and clears a patch of seaweed down to bare rock. Seaweed spreads over bare rock, and takes the patch of a colony that dies. Each patch of it takes 3 a year from the size of every colony that shares an edge with it.
- `next` lets a year pass, once the tub is empty. The cool months come first, and the new map shows the reef at the end of summer, when bleaching is at its worst. Any dives that you didn't use are lost.

`plant` and `clear` can take several places, and you can join commands with semicolons. Looking costs nothing: `map` prints the map again, `list` shows the algae in each colony on the reef, and `history C4` shows one colony's life.

### A first turn

This turn is played on the map above. Type what follows each `>`, which the game itself doesn't print. Begin by seeing which algae each colony has:

    > list
    At  Tag  Size  G%  T%  R%  Algae
    F2   #1    14   1   7  80  TRRRRRRRR.  healthy
    H2   #2    20   9  70  11  GTTTTTTTR.  healthy
    C4   #3    45  87   4   1  GGGGGGGGG.  healthy
    G4   #4    25  56  33   3  GGGGGGTTT.  healthy
    D5   #5    60  92   0   0  GGGGGGGGG.  healthy
    F6   #6    30  90   2   0  GGGGGGGGG.  healthy

Plant some gold coral on the cool slope, and some tan on the crest. Then spend the other three dives on the seaweed around C4:

    > cut C4 15; plant D6
    Cut 15 from C4, leaving 30. 4 dives left. In the tub: #7 (gold 15).
    Planted at D6. 4 dives left.
    > cut H2; plant E3
    Cut 10 from H2, leaving 10. 3 dives left. In the tub: #8 (tan 10).
    Planted at E3. 3 dives left.
    > clear B4 D4 C5
    Cleared B4. 2 dives left.
    Cleared D4. 1 dive left.
    Cleared C5. 0 dives left.

Now let the summer come:

    > next

    === Summer 1 ===
    The heat reached:
      flat   6.9  too hot for gold
      crest  2.2
      slope  0.0

        A      B      C      D      E      F      G      H      I      J
    1   .      .      .     ~~~            .            ~~~     .      .     flat
    2   .      .      .      .      .     R18+    .     T13+   ~~~     .     flat
    3  ~~~     .     ~~~     .     T15+    .      .     ~~~    ~~~    ~~~    crest
    4  ~~~     .     G42++   .                   G34+          ~~~    ~~~    crest
    5   .      .      .     G75++  ~~~    ~~~    ~~~            .     ~~~    slope
    6   .                   G23+    .     G38+                  .      .     slope

    G gold  T tan  R rust   g t r pale   W bleached white   . rock  ~~~ seaweed
    Size 1-100, then growth: ++ fast  + some  = none  - loss  -- heavy loss  * new
    ^ under a shade cloth   A blank patch is sand.

    Coral covers 5% of the rock (goal 70%). Colonies: 8 healthy, 0 pale, 0 bleached.
    Heat forecast for summer 2 of 20:
      flat   7.8  too hot for gold
      crest  3.3
      slope  0.0
      under shade: flat 4.3, crest 0.0, slope 0.0
    5 dives left.

Both fragments have grown, at D6 and E3. Each has a history of its own, which you can also find by its tag, as in `history #7`:

    > history D6
    Colony #7, at D6 on the slope
    Summer  Size  Heat  G%  T%  R%  Algae
         1    15        87   4   1  GGGGGGGGG.  cut from #3
         1                                      planted at D6
         1    23   0.0  89   4   1  GGGGGGGGG.  healthy

### Splitting

`split C4 3` divides the colony at C4 into 3 pieces, and `split C4` halves it. A split makes 2 to 6 pieces. One stays on the rock and keeps the colony's tag. The others go into the tub as fragments, behind any that are there, and each takes a dive, just as if you had cut it.

Each fragment is the colony's size divided by the number of pieces, rounded down. The piece that stays keeps any remainder, so no coral is lost: halving 45 gives a fragment of 22, and leaves 23.

### Heatwaves

A heatwave is a summer well above what's usual for its year, and the forecast always says when one is coming. Summers 1 to 5, 6 to 10, 11 to 15 and 16 to 20 each have exactly one. It's never the game's first summer or its last, and two never come in a row.

Summers are getting warmer, so a late ordinary summer can be hotter than an early heatwave. On seed 70, summer 2 is a heatwave at 10.7 on the flat, and summer 20 isn't one at 11.4. So go by the forecast's heat in choosing when to shade.

### Shade

The boat has one shade cloth. `shade C4` rigs it over C4 and the eight patches around it, which the map marks with `^`. Their next summer peaks 0.8 degrees cooler, and every forecast says what heat that comes to. It costs a dive, and half of those patches' light for the year, so their coral grows slower. Every cloth comes back to the boat when the summer ends.

`unshade C4` takes in the cloth centered on C4, so that it can be rigged again. That's free, but gives no dive back. Both commands take several places.

### Warnings

While a summer is still to come, up to two lines under the map warn of starving:

    White coral may starve further next year: D2.
    Pale coral will turn white and starve next year: J4, A6.

The first line names every white colony on the reef. The second is there because a summer's heat takes weeks to fade, and goes on driving out algae meanwhile. It names each pale colony that will turn white before the next summer's warmth begins. No weather or shade can prevent that, and a fragment of such a colony starves too, wherever it's planted. Fragments are named once they're on the reef. Coral that neither line names won't starve before summer, though the summer itself may bleach it.

### Hot seas

`tmp/main --seed 1 --hot` is a harder game with the same reef and the same goal. Each heatwave peaks 0.4 degrees higher, and the boat has three cloths in place of one. Where cloths overlap, they do no more than one.

## What's proved

The compiler proves these rules for every game. They are about single orders, such as one cut, one planting or one `next`, and not about the text that you type or read.

### The three rules in SPEC.md

- **A fragment starts with its parent's mix of algae, and cutting it reduces the parent by exactly its size.** This holds for splits too. The fragment also has its parent's recent heat, and is the same when it's planted.
- **Bleaching depends on each colony's own mix and recent heat.** Its algae after a year follow only from those, and from the real summer's water in its zone, shaded or not.
- **No patch of rock ever holds two colonies.** Planting works only on bare rock, and no dive removes or replaces a colony.

### The divers' work

- A game has twenty summers, with at most five dives before each. An order is obeyed exactly when the rules allow it. A refused order changes nothing, and nor does looking.
- Cutting, splitting, planting and clearing change no other patch, and never make or lose coral. A split has the sizes and the cost that are given above.
- No more cloths are ever up than the boat has. Each cools and dims just its own square of patches, for one year. Everything but shaded coral ends that year as it would have with no cloth up.
- Each tag belongs to exactly one colony, living or lost. Every cut, planting, drop and year adds a dated record to its history, and nothing is taken out. The sizes and algae in it are the real ones.

### Coral and weather

- Algae that feed coral better bear less heat. With all else equal, more food never leaves a colony smaller. A week that's too hot for a kind drives some of it out. In a pale or white coral, every kind that bears the week's heat multiplies.
- From the size that a colony would have reached, each white week takes 10%, and each patch of seaweed beside it takes 3. Nothing else can kill it.
- Heatwaves come as often as is said above, and a summer is marked as one just when it is one. A forecast's peak is within 0.3 degrees of the real one.
- The pale colonies that are picked for the warning are just those that will turn white before summer. Each of them starves that year, whatever the weather or shade.

### Crashes

The game's own code never crashes on a bad index, a division by zero or a number that's out of range. That leaves out plain counts, such as the next tag, which no game could take past 64 bits.

One thing is checked as the game starts, and isn't proved: it panics if a zone has no room for a starting colony, though each zone has 20 patches and gets two. No proof rules out a panic inside a library either.

`stet prove --list-claims` prints the exact claims, including the finer ones that this page leaves out.

## What's only tested

- **Typing is only tested.** That includes that a line becomes the right orders, each once and in turn, and that a slip stops the rest of its line.
- **All that's printed is only tested,** and so are the exit codes. That includes the map, the cover, the verdict, the reports, the word heatwave in a heading, the lines of warning, the printed histories and the reason for a refusal.
- **Two promises about the year ahead are only tested.** One is that healthy coral never starves before summer. The other is that the heat which a forecast shows is within 1.6 degree-weeks of the real heat.
- **The formulas are only tested,** beyond the rules above, since the proofs use them as they stand. They set each row's zone, its warmth and light, the weeks of a summer, how fast heat fades and algae die and multiply, and how a year's weeks add up to its food, its white weeks and the heat in a history. They also set how much a colony grows, and so that shade slows it.
- **How a game is dealt is only tested.** That includes the starting reef, the odds that seaweed spreads, the warming trend, how hot a heatwave is, what hot seas do to the weather, and that a seed repeats a game.

## Balance

The balance is only tested too, by scripted teams that play whole games. A careful team plants away from seaweed, and clears first only where seaweed touches two colonies. On the seeds 0 to 39, a careful team that halves its parents wins this many games of 40:

| It cuts | Ordinary seas | Ordinary, with shade | Hot seas | Hot, with shade |
|-|-:|-:|-:|-:|
| rust for the flat, tan for the crest and gold for the slope | 38 | 38 | 6 | 21 |
| only tan | 12 | 10 | 0 | 0 |
| only rust | 1 | 1 | 0 | 0 |
| the biggest colony on the reef, of any kind | 1 | 2 | 0 | 2 |
| only gold | 0 | 0 | 0 | 0 |

With shade, the team begins the dives before each heatwave by rigging its cloths, each where it covers the most coral that isn't yet shaded.

On the seeds 40 to 79, matching algae to depth also wins over twice as often as each of the table's other rows, in all four columns. In ordinary seas with no shade, it does so for two more teams:

- One is a careful team that cuts tiny fragments, of size 3, on the seeds 80 to 119.
- The other is a simple team, on the seeds 0 to 19. It first clears any seaweed beside coral, and plants fragments of size 10 in the map's order.

That lead is promised only for those teams and seas, and only over the table's other rows. Other teams may gain little or nothing by matching, and better play can beat those figures.

Cutting within a zone wins nearly as often as matching, since coral that thrives in a zone has the algae for it. On the seeds 0 to 39, in ordinary seas with no shade, the careful team that halves its parents wins 37 games by cutting the biggest colony in the site's own zone, whatever its algae, against 38 for matching.
