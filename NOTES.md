# Notes

## Open questions
None.

## Rules that must always hold
1. Every fragment, whether it's cut or split off, starts with its parent's mix of algae and recent heat, and has a tag of its own.
2. Cutting reduces the parent by exactly the fragment's size, and the piece that stays keeps the remainder of an uneven split, so no dive ever makes or loses coral.
3. No patch of rock ever holds two colonies, and nothing that I plant or clear replaces one.
4. A colony's bleaching depends on its own mix and recent heat, and on nothing else.
5. The algae that grow coral fastest cope worst with heat, and what heat drives out leaves room for hardier kinds.
6. I get twenty summers, and one boat's dives in each. A split takes exactly one dive for each fragment. An order that's refused changes nothing, and so costs me nothing.
7. Three scripted teams win over twice as often by matching algae to depth as by cutting any one kind, or the biggest colony on the whole reef. The careful team that halves its parents does so in ordinary and hot seas, with or without shade. The careful team with tiny fragments and the simple team do so in ordinary seas with no shade. README.md gives the teams and their seeds. Nothing is promised of other teams, and cutting within a zone is a fair way to win.
8. A summer is called a heatwave just when it is one, both in its forecast and in its report, however low or high the forecast is. A heatwave is a summer well above what's usual for its year.
9. Shade changes only the heat and light of the patches that it covers, for one year. Every other patch ends that year exactly as it would have without it. No more cloths are ever up than the boat has, and rigging or taking one in never changes any coral or gains a dive.
10. No colony on the reef starves before next summer's warmth begins unless one of the map's two warnings names it. Every colony that the warning about pale coral names does starve next year, whatever the weather or shade.

## Other rules
- A season is one yearly turn: the team dives, the cool months pass, and then a summer does. The map shows the reef at that summer's end, when bleaching is at its worst.
- The reef is restored if living coral covers at least 70% of the rock after the last summer. White coral counts while it lives.
- The reef has 60 patches, of which 10 are sand and don't count toward cover. Rows 1 and 2 are the hot, bright flat, 3 and 4 the crest, and 5 and 6 the cool, dim slope. A summer's peak is 1.0 degrees warmer on the flat than on the crest, and 1.2 cooler on the slope.
- Gold feeds 100 and bears heat up to 4.0, tan feeds 64 and bears 8.0, and rust feeds 48 and bears 15.0.
- A colony's size is the percent of its patch that it covers, from 1 to 100. Coral never spreads to another patch by itself.
- A cut takes a dive, and so does clearing one patch or rigging one cloth. Planting is free, and so is taking a cloth in, which gives no dive back. Unused dives are lost.
- A cloth can be centered on any patch, and shades it and the eight around it, as far as the map goes. Coral that's planted there later is shaded too. Every cloth comes back when the summer ends.
- A shaded patch's summer peaks 0.8 degrees cooler than its zone's, never below zero, and it gets half its zone's light, rounded down. Overlapping cloths do no more than one.
- `shade` is refused for a finished game, no dives, a cloth that's already centered there, or no cloth left, in that order. `unshade` has to name a cloth's center.
- While any cloth is up, the boat's line names the centers before the tub, in the order that they were rigged: `3 dives left. Cloths up: C4, H2.`
- Every forecast ends with a line such as `  under shade: flat 9.2, crest 4.7, slope 0.0`. A report has it, with the real heat, just when a cloth was up through that summer, whatever it covered.
- On the map, `^` directly follows the text of each shaded patch, and stands alone on sand. The columns don't move, so `G100++^` touches what's on its right.
- In a history, a shaded year shows the heat that the colony met, and its notes end with `shaded`.
- The row of a colony's death shows the heat that it met that year, shaded or not, and no algae.
- The boat has one cloth, or three in hot seas. There, each heatwave and its forecast peak 0.4 degrees higher, and the title ends `(seed 1, hot seas)`. A seed keeps its reef, its other summers, its heatwaves' years and its seaweed's dice.
- A fragment can be any size that leaves some of its parent, and is 10 by default. It carries its parent's recent heat too.
- A split's fragments go into the tub behind any that are there, and histories show each as an ordinary cut, in the order of their tags. The piece that stays keeps the colony's tag, and its size ends the answer: `Split C4 into 3 pieces, leaving 15.`
- `split` is corrected for no place or too many words, a bad place, or anything but a whole number from 2 to 6, in that order. Then it's refused for a finished game, no dives, too few dives, no coral, or a size that's less than the number of pieces, in that order.
- Fragments wait in the tub, and leave it oldest first. A summer can't pass until they're all planted or dropped.
- A coral is pale when algae fill less than 70% of it, and white below 35%. Each white week starves away 10% of it, and those weeks can run on into the next year.
- While a summer is still to come, a map with white coral on it has a line after the line of cover: `White coral may starve further next year: B1, H2, C4.` It names every white colony on the reef, in the order of the list, and no fragment in the tub.
- The line about pale coral comes directly before the forecast, after any line about white coral. Its places are in the order of the list, and with none to name, there's no line.
- In a history, a colony that ends a year healthy after any white week in it reads `recovered`. The list and the counts call it healthy.
- Growth stops at the patch's edge before a year's losses, so a full colony can't outgrow them. A colony dies only when they bring its size to 0.
- Seaweed spreads over bare rock and takes a dead colony's patch. It costs each colony that shares an edge with it 3 a year.
- Summers 1 to 5, 6 to 10, 11 to 15 and 16 to 20 each have one heatwave. It's never the game's first summer or its last, and two never come in a row.
- A heatwave's forecast begins `Heat forecast for summer 4 of 20 (a heatwave):`, and its report `=== Summer 4: a heatwave ===`. That goes by the real summer, however low or high its forecast is.
- A forecast is within 0.3 degrees of the real peak, which can come to 1.6 degree-weeks of the heat that's shown. Help says so.
- A bar of algae has a letter for each tenth of the coral that's filled. A larger share never has fewer letters than a smaller one.
- Every colony has a tag that's never reused, which finds its history even after it has died or been dropped.
- A command that takes no more words but is given some, such as `n 3`, does nothing, and answers with its full name: `Type it like this: next`. `exit` is another word for `quit`, so `exit now` answers `Type it like this: quit`. `help` ignores what follows it.
- A mistyped command, a refused order or a history that finds no colony stops the rest of its line. What came before it stays done.
- After the last summer, the map, the list and the histories can still be read. `quit`, `q`, `exit` or the end of the input exits with 0, and a bad option or unreadable input with 2. Output that can't be written exits with 101, or with 141 if it's a closed pipe.
