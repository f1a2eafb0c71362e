# Notes

## Open questions
- The spec doesn't say what a season is. Here it's one turn: the team dives, the cool months pass, and then a summer does. The map shows the reef at that summer's end, when bleaching is at its worst.
- The spec doesn't say when a reef counts as restored. Here it goes by how much of the rock is under living coral after the last summer.

## Rules that must always hold
1. A fragment starts with its parent's mix of algae.
2. Cutting reduces the parent by exactly the fragment's size, so no dive makes or loses coral.
3. No patch of rock ever holds two colonies, and nothing that I plant or clear replaces one.
4. A colony's bleaching depends on its own mix and recent heat, and on nothing else.
5. The algae that grow coral fastest cope worst with heat, and what heat drives out leaves room for hardier kinds.
6. I get twenty summers, and one boat's dives in each. An order that's refused costs me nothing.
