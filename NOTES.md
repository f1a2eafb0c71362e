# Notes

## Open questions
None.

## Rules that must always hold
1. Every fragment, whether it's cut or split off, starts with its parent's mix of algae and recent heat, and has a tag of its own.
2. Cutting reduces the parent by exactly the fragment's size, and the piece that stays keeps the remainder of an uneven split, so no dive ever makes or loses coral.
3. No patch of rock ever holds two colonies, and nothing that I plant or clear replaces one.
4. A colony's bleaching depends on its own mix and recent heat, and on nothing else.
5. The algae that grow coral fastest cope worst with heat, and what heat drives out leaves room for hardier kinds.
6. I get twenty summers, and one boat's dives in each. A split takes exactly one dive for each fragment. An order that's refused changes nothing, and so costs me nothing.
7. Three scripted teams win over twice as often by matching algae to depth as by cutting any one kind, or the biggest colony on the whole reef. The careful team that halves its parents does so in ordinary and hot seas, with or without shade. The careful team with tiny fragments and the simple team do so in ordinary seas with no shade. README.md gives the teams and their seeds. Nothing is promised of other teams, and cutting within a zone is a fair way to win.
8. A summer is called a heatwave just when it is one, both in its forecast and in its report, however low or high the forecast is. A heatwave is a summer well above what's usual for its year.
9. Shade changes only the heat and light of the patches that it covers, for one year. Every other patch ends that year exactly as it would have without it. No more cloths are ever up than the boat has, and rigging or taking one in never changes any coral or gains a dive.
10. No colony on the reef starves before next summer's warmth begins unless one of the map's two warnings names it. Every colony that the warning about pale coral names does starve next year, whatever the weather or shade.

## Other rules
- Of the reef's 60 patches, 10 are sand and don't count toward cover. White coral counts while it lives.
- A summer's peak is 1.0 degrees warmer on the flat than on the crest, and 1.2 cooler on the slope.
- Gold feeds 100 and bears heat up to 4.0, tan feeds 64 and bears 8.0, and rust feeds 48 and bears 15.0.
- A coral is pale when algae fill less than 70% of it, and white below 35%. Its white weeks can run on into the next year.
- A colony's size is from 1 to 100. Growth stops at the patch's edge before a year's losses, so a full colony can't outgrow them. A colony dies only when they bring its size to 0.
- A cloth can be centered on any patch, and its square goes as far as the map does. Coral that's planted there later is shaded too. A shaded summer never peaks below zero, and the halved light is rounded down.
- Shade shows in four places besides the forecast:
  - The boat's line names the centers before the tub, in the order that they were rigged: `3 dives left. Cloths up: C4, H2.`
  - On the map, `^` directly follows the text of each shaded patch, and stands alone on sand. The columns don't move, so `G100++^` touches what's on its right.
  - A report has an `under shade` line, with the real heat, just when a cloth was up through that summer, whatever it covered.
  - In a history, the notes of a shaded year end with `shaded`.
- A heatwave's forecast begins `Heat forecast for summer 4 of 20 (a heatwave):`, and its report `=== Summer 4: a heatwave ===`. In hot seas, its forecast rises by as much as its peak, and the game's title ends `(seed 1, hot seas)`. A seed keeps its other summers, its heatwaves' years and its seaweed's dice there.
- Help says how far off a forecast can be, both in degrees and in heat.
- The warnings come between the line of cover and the forecast. Each names its places in the order of the list, and with none to name, there's no line.
- In a history, a year's row shows the heat that the colony met, shaded or not, and the row of its death shows no algae. A colony that ends a year healthy after any white week in it reads `recovered`, though the list and the counts call it healthy. A split shows as ordinary cuts, in the order of their tags.
- A bar of algae has a letter for each tenth of the coral that's filled. A larger share never has fewer letters than a smaller one.
- A tag is never reused, and finds its colony's history even after it has died or been dropped.
- `shade` is refused for a finished game, no dives, a cloth that's already centered there, or no cloth left, in that order.
- `split` is corrected for no place or too many words, a bad place, or anything but a whole number from 2 to 6, in that order. Then it's refused for a finished game, no dives, too few dives, no coral, or a size that's less than the number of pieces, in that order. Otherwise its answer gives the size of the piece that stays: `Split C4 into 3 pieces, leaving 15.`
- A command that takes no more words but is given some, such as `n 3`, does nothing, and answers with its full name: `Type it like this: next`. `exit now` answers `Type it like this: quit`. `help` ignores what follows it.
- A mistyped command, a refused order or a history that finds no colony stops the rest of its line. What came before it stays done.
- After the last summer, the map, the list and the histories can still be read.
- Quitting or the end of the input exits with 0, and a bad option or unreadable input with 2. Output that can't be written exits with 101, or with 141 if it's a closed pipe.
