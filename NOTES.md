# Notes

## Open questions about the spec
None.

## Rules that must always hold
1. A combination of cuts counts as connected exactly when every place that I asked to keep can still reach the others. A cut duct carries nothing: all its fibers fail together.
2. For each number of cuts, the connected and separated cases sum to the number of ways to choose those ducts.
3. The connection chance is exact. No digit is rounded away, unless the figure is marked as rounded.
4. Every cut that's listed separates my places, no fewer ducts would, and none of that size is left out without saying so.
5. The recommended trench is affordable, and no other affordable candidate improves the chance more.
6. A mistake in my map is refused with its line number, and never read as some other map.
7. A map in which no duct or trench reaches one of my kept places is refused, and never gets a report. That goes for a place that I name with `--keep` too.
8. The plan is within my budget and never has two trenches from one `either` line, and no other allowed set gives a higher chance.
9. Every chance shown for a set is that of my map with just those trenches dug.
10. Without `--plan`, none of the plan's work is done, and `either` lines change neither the report nor the warning of a costly map.
11. The whole report, and the warning of a costly map, are for just the places that I name with `--keep`, or without it, for those on the map's `keep` lines.
12. A map that mixes `%` with a nonzero chance that lacks it never gets a report without a warning of that, and no other map gets that warning.

## Other rules
These are the ones that neither SPEC.md nor README.md gives.

### The map
- Two ducts that one digger would cut together should be entered as one duct, or the chance comes out too hopeful.
- A map needs no end marker, so one that's cut short is read as far as it goes.
- Two ducts may join the same places, but a duct or a trench can't start and end at one place. Its ends are places that the map declares.
- No two ducts or trenches share a name. Names are compared exactly as they're spelled, including case and accents.
- A map whose kept places are already apart isn't a mistake, so long as each has a duct or a trench, of any cost and chance. Its chance is 0, and trenches may still join it up.
- An `either` line with fewer than two names, a repeated name, or a name that isn't a trench's is a mistake, with or without `--plan`. The same line may be given twice.
- An amount with a comma, a sign or more than two decimals is refused, so "48.000" is never read as 48 euros. So is one above 92 quadrillion euros.
- A `#` that touches the word before it is refused, so `gate#2` is never read as `gate` and a comment.
- Any kind of space separates words, including a no-break space. An invisible character, such as a zero-width space or joiner, is refused unless it's in a comment.
- A control character other than a tab is refused even in a comment. Direction marks, such as the U+200E that can come with pasted text, Unicode's line and paragraph separators and U+10FE80 to U+10FEFF count as control characters. The message gives the code point of the line's first, ahead of any other invisible character.

### Which mistake is reported
- Only one mistake in a map is reported at a time. Keeping fewer than two places is the only one that has no line number, since no line is at fault.
- A mistake in an `either` line is reported after one in any other line. A kept place that nothing reaches comes last of all. Of several such places, the first in the map is named, with the line that declares it.
- With `--keep`, the first of these is reported: a lone or repeated name, which is refused before the map is read, then a mistake in the map as it's written, then the first unknown name that I gave, then a named place that nothing reaches, with the line that declares it.

### The options
- `--keep` takes the next argument as one name, even if it starts with a dash or has a comma.

### The report
- The counts and the smallest cuts are of today's ducts, without any trench. They ignore the chances, so a duct whose chance is 0 or 1 counts like any other.
- The smallest cuts are those with the fewest ducts. A larger cut is counted in the table but isn't listed, even if none of its ducts could be spared.
- The smallest cuts come in the order that the sweep finds them, with each one's ducts in the map's order.
- A trench that costs exactly the budget is affordable. With no budget, the trenches are ranked but none is recommended.
- Of trenches that help equally and cost the same, the earlier in the map comes first. Trenches share a rank only if their improvements are exactly equal.
- At most one trench is recommended, even if the budget would buy several, or if two would help only together. Only the plan's two sections obey the `either` lines, and the recommended trench may not be in the plan.
- In "What each budget buys", digging nothing gets no row, but free trenches that help get one at €0.00.
- With `--plan` and no budget, the plan says that no budget was given, even if the map has no trenches.
- "Smallest cuts with it" counts the plan's trenches as ducts. `--max-cuts` doesn't affect it.
- A rounded figure has four significant digits, with a half rounded up.

### The warnings
- The warning of a missing `%` looks at every duct and trench, even one that's unaffordable or that can't affect the places that I keep. It gives every digit of the chance that it names.
- The warning of a costly map is at most one line, and comes after that of a missing `%`. Of several largest allowed sets, it judges the earliest.
- Neither warning changes the report or the exit code. A run that's refused gets only its refusal.
