# Notes

## Open questions about the spec
None.

## Rules that must always hold
1. A combination of cuts counts as connected exactly when every place that I asked to keep can still reach the others. A cut duct carries nothing: all its fibers fail together.
2. For each number of cuts, the connected and separated cases sum to the number of ways to choose those ducts.
3. The connection chance is exact. No digit is rounded away, unless the figure is marked as rounded.
4. Every cut that's listed separates my places, no fewer ducts would, and none of that size is left out without saying so.
5. The recommended trench is affordable, and no other affordable candidate improves the chance more.
6. A mistake in my map is refused with its line number, and never read as some other map.
7. A map in which no duct or trench reaches one of my kept places is refused, and never gets a report. That goes for a place that I name with `--keep` too, which gets exit code 1 and the line that declares it.
8. The plan is within my budget and never has two trenches from one `either` line, and no other allowed set gives a higher chance.
9. Every chance shown for a set is that of my map with just those trenches dug.
10. Without `--plan`, none of the plan's work is done, and `either` lines change neither the report nor the warning of a costly map.
11. With `--keep`, every chance, count, cut, recommendation and plan is for just the places that I named.
12. Without `--keep`, the report and the warning of a costly map are for the places on the map's `keep` lines.
13. A map that mixes `%` with a nonzero chance that lacks it never gets a report without a warning of that, and no other map gets that warning.

## Other rules
- Ducts are cut independently of each other. Two that one digger would cut together should be entered as one duct, or the chance comes out too hopeful.
- The smallest cuts are those with the fewest ducts. A larger cut is counted in the table but isn't listed, even if none of its ducts could be spared.
- A trench that improves nothing is never recommended.
- The ranking and the recommendation judge each trench alone against today's map. At most one is recommended, even if the budget would buy several, or if two would help only together. Only `--plan` judges sets, and only its two sections obey the `either` lines, so the recommended trench may not be in the plan.
- Of sets with exactly equal chances, the plan is the cheaper, then the one with fewer trenches, then the one with the earliest trench in the map that the other lacks. So a free trench that adds nothing is left out.
- "What each budget buys" has each set that would be the plan at some budget from zero up to mine, once, cheapest first. Digging nothing gets no row, but free trenches that help get one at €0.00.
- With `--plan` and no budget, the plan says that no budget was given, even if the map has no trenches.
- "Smallest cuts with it" counts the plan's trenches as ducts. `--max-cuts` doesn't affect it.
- An `either` line with fewer than two names, a repeated name, or a name that isn't a trench's is a mistake, with or without `--plan`. The same line may be given twice. A mistake in any other line is reported ahead of it, except for a kept place that nothing reaches.
- No map is refused for its size. One that's estimated to be costly, by its length or its width, today or with any one trench, gets a warning. With `--plan`, so does one whose plan is estimated to be costly. That's at most one line on standard error, given before the long work begins, and it changes neither the report nor the exit code.
- A trench that costs exactly the budget is affordable. With no budget, the trenches are ranked but none is recommended.
- Of trenches that help equally, the cheaper comes first, and then the earlier in the map. They share a rank only if their improvements are exactly equal.
- The counts and the smallest cuts are of today's ducts, without any trench. They ignore the chances, so a duct whose chance is 0 or 1 counts like any other.
- A map needs no end marker, so one that's cut short is read as far as it goes.
- Every smallest cut is listed, however many there are, unless I give `--max-cuts`.
- The smallest cuts come in the order that the sweep finds them, with each one's ducts in the map's order.
- A map whose kept places are already apart isn't a mistake, so long as each has a duct or a trench, of any cost and chance. Its chance is 0, and trenches may still join it up.
- A kept place that nothing reaches is reported only if the map has no other mistake. Of several, the first in the map is named, with the line that declares it.
- A map has to be sound as it's written, even with `--keep`. So its `keep` lines still need two places, each with a duct or a trench, whether or not I name them.
- With `--keep`, the first of these is reported: a lone or repeated name, which is refused before the map is read, then a mistake in the map, then the first unknown name that I gave, then a named place that nothing reaches.
- `--keep` takes the next argument as one name, even if it starts with a dash or has a comma.
- Two ducts may join the same places, but a duct can't start and end at one place. A trench joins places that the map declares.
- No two ducts or trenches share a name. Names are compared exactly as they're spelled, including case and accents.
- The warning of a missing `%` looks at every duct and trench, even one that's unaffordable or that can't affect the places that I keep. It names only the first, and gives every digit of it.
- An amount with a comma, a sign or more than two decimals is refused, so "48.000" is never read as 48 euros. So is one above 92 quadrillion euros.
- A `#` that touches the word before it is refused, so `gate#2` is never read as `gate` and a comment.
- Any kind of space separates words, including a no-break space. An invisible character, such as a zero-width space or joiner, is refused unless it's in a comment.
- Direction marks, Unicode's line and paragraph separators and U+10FE80 to U+10FEFF are reported as control characters, so they're refused even in a comment. On one line, that comes ahead of any other invisible character.
- Only one mistake in a map is reported at a time. Keeping fewer than two places is the only one that has no line number, since no line is at fault.
- A rounded figure has four significant digits, with a half rounded up.
