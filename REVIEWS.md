# Reviews

## 2027-01-06, at 07384ac, after `split`

No bug found.

### What I tried
- The ticket's seven cases, README.md's first turn, and a short game on a real terminal.
- 2,000 whole games of random orders, half in hot seas, against a throwaway model that took only the starting map, the weather and the seaweed's spread from the game. That came to 287,000 orders, 23,000 splits and 85,000 histories. Every answer, map, count, warning, death, list and history matched, leaving aside the bars of algae. The model's formulas were copied from the code, so this checks what's printed and how the rules meet, and not the formulas.
- Odd text: capitals, tabs, CR LF, signs, leading zeros, huge numbers, bad UTF-8, NUL, stray semicolons, a place named twice, and the game's output as its input.
- The smallest and largest seeds, bad options, closed input, a full disk for output, and 3,000 idle games. None panicked.
- A line of 3 million places, one of 30 million semicolons, and 90,000 maps, lists and histories. Each took under a second.
- The balance, on the seeds 1000 to 1059, with a careful team that plays the built game by `split`. Matching algae to depth won 56, 58, 11 and 33 games of 60 in README.md's four columns, and its best rival 16, 13, 0 and 2.

### For the owner to decide
1. **An uneven split isn't equal, and isn't what the ticket says.** On seed 1, `split F2 5` on size 14 makes four fragments of 2 and leaves 6. The ticket would leave 2, which loses 4 of coral, against SPEC.md. This is the open question in NOTES.md, and help explains it. Two in three of my random splits were uneven.
2. **Pale coral can starve next year with no warning.** On seed 175, after `next; next`, J4 is pale at size 88, and no line warns of it. Leftover heat then turns it white for two weeks, and it ends summer 3 at size 80, though that summer's heat is only 2.7, which every kind bears. NOTES.md has the warning name only white coral, so this follows the rule. Should it name such pale coral too?
3. **Rule 7 is tested in hot seas only for a team that halves its parents.** With fragments of size 3, the matching team won 3 of those 60 games in hot seas, and none with shade. Its rivals won none either, so with shade, matching gave that team no more wins. Should the rule cover a team that weak?

### What's called proved
In a scratch copy, I made four slips at once, and `stet prove` still passed: growth ignored shade's dim light, a history's heat was always 0.0, a hot week could take all of a kind, and a command's orders ran backward. The committed game has none of them. README.md now says that these things are only tested.

## 2027-01-06, at dde2671, a second look

One bug: rule 7 of NOTES.md doesn't hold as it's written. I found no wrong answer, lost coral or panic.

### The bug: matching algae to depth doesn't always win far more often
**Input.** Play the seeds 0 to 39 with the careful team of balance.tests, halving its parents, and one of these changes:

- **A.** It never looks at algae, and cuts the biggest colony in the same zone as the site. It plays in ordinary seas with no shade.
- **B.** As A, but in hot seas with shade. In placing a cloth, it counts only the coral in rows 1 to 4.
- **C.** It cuts only tan, in hot seas with B's shade. It plants in the deepest zone that has bare rock, and there away from seaweed as before.

**Right answer.** By rule 7, the same team wins far more often by matching than by cutting without looking or cutting one kind, with shade and in hot seas too. The tests take that to mean over twice as often.

**What the game did.** The wins are nearly level:

| | Matching, of 40 | That team, of 40 | Matching, of 400 | That team, of 400 |
|-|-:|-:|-:|-:|
| A | 38 | 37 | 351 | 315 |
| B | 24 | 21 | 204 | 205 |
| C | 7 | 9 | 98 | 87 |

The games of 40 are from a scratch copy in which only balance.tests was changed. Those of 400 are on the seeds 2000 to 2399, by a similar team of my own that types into the built game. It comes within one win of every figure in README.md's table.

A matters most, since it's a natural way to play, and the ticket that made the rule didn't want a player to be able to ignore the algae. Its reef can end up matched without the player choosing that, as it did on seed 1. README.md's figures are still true, and the tickets set both those figures and the game's numbers. So **the owner has to choose** between changing the balance and narrowing rule 7 to the teams in README.md.

### What else I tried
- The balance with other thresholds for clearing seaweed, and with cloths placed over just gold and tan in rows 1 to 4.
- 1,500 whole games by five teams, half in hot seas, played through pipes with each answer read before the next order. I used no model, and checked the game's output against itself and against its help:
  - In 858,000 yearly rows of histories, the heat was always that of the summer's report, for the colony's zone and shade. Every bar of algae was within a letter of its percents, and never showed a smaller share as the larger.
  - No forecast was out by more than 1.6 degree-weeks, shaded or not.
  - Of 19,661 times that a colony went from healthy to white to recovered, none left it with more gold and no more rust.
- 500 pairs of games that differed by one cloth, in an arbitrary place and year. Two summers later, it had cost a colony at most 13 of size.

### Also for the owner to decide
1. **An ordinary summer can be hotter than a heatwave in the same game.** On seed 70, with only `next`, summer 2 is a heatwave at 10.7 on the flat, and summer 20 isn't one at 11.4. This happened in 28 of the 1,500 games. A heatwave is judged against the warming trend, but help, README.md and NOTES.md don't say so. Should they?
2. **Unwarned starving, point 2 of the last review, can cost 30% of a colony.** A pale colony starved in the next year 1,950 times in those games, counting only years whose heat every kind bears. It lasted up to three weeks, and took one colony from 100 to 70 in a year whose history shows heat 0.0. Three small ones died, all with seaweed beside them.
