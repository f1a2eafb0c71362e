# Reviews

## 2027-01-06, at 07384ac, after `split`

No bug found.

### What I tried
- The ticket's seven cases, README.md's first turn, and a short game on a real terminal.
- 2,000 whole games of random orders, half in hot seas, against a throwaway model that took only the starting map, the weather and the seaweed's spread from the game. That came to 287,000 orders, 23,000 splits and 85,000 histories. Every answer, map, count, warning, death, list and history matched, leaving aside the bars of algae. The model's formulas were copied from the code, so this checks what's printed and how the rules meet, and not the formulas.
- Odd text: capitals, tabs, CR LF, signs, leading zeros, huge numbers, bad UTF-8, NUL, stray semicolons, a place named twice, and the game's output as its input.
- The smallest and largest seeds, bad options, closed input, a full disk for output, and 3,000 idle games. None panicked.
- A line of 3 million places, one of 30 million semicolons, and 90,000 maps, lists and histories. Each took under a second.
- The balance, on the seeds 1000 to 1059, with a careful team that plays the built game by `split`. Matching algae to depth won 56, 58, 11 and 33 games of 60 in README.md's four columns, and its best rival 16, 13, 0 and 2.

### For the owner to decide
1. **An uneven split isn't equal, and isn't what the ticket says.** On seed 1, `split F2 5` on size 14 makes four fragments of 2 and leaves 6. The ticket would leave 2, which loses 4 of coral, against SPEC.md. This is the open question in NOTES.md, and help explains it. Two in three of my random splits were uneven.
2. **Pale coral can starve next year with no warning.** On seed 175, after `next; next`, J4 is pale at size 88, and no line warns of it. Leftover heat then turns it white for two weeks, and it ends summer 3 at size 80, though that summer's heat is only 2.7, which every kind bears. NOTES.md has the warning name only white coral, so this follows the rule. Should it name such pale coral too?
3. **Rule 7 is tested in hot seas only for a team that halves its parents.** With fragments of size 3, the matching team won 3 of those 60 games in hot seas, and none with shade. Its rivals won none either, so with shade, matching gave that team no more wins. Should the rule cover a team that weak?

### What's called proved
In a scratch copy, I made four slips at once, and `stet prove` still passed: growth ignored shade's dim light, a history's heat was always 0.0, a hot week could take all of a kind, and a command's orders ran backward. The committed game has none of them. README.md now says that these things are only tested.
