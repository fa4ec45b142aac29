# Notes

## Open questions about the spec
- **Are cuts independent?** The spec gives each duct its own chance and nothing more, so they're taken to be. Two ducts that one digger would cut together should be entered as one duct, or the chance comes out too hopeful.
- **Is the budget for one trench or for several?** The spec speaks of "the best proposed trench", so each is judged alone against today's map, and one is recommended, even if the budget would buy two.
- **What if no affordable trench improves the chance at all?** Then none is recommended, since it would cost money for nothing.
- **Does "smallest separating cuts" mean the fewest ducts?** It's taken to. A larger cut is counted in the table but isn't listed, even if none of its ducts could be spared.

## Rules that must always hold
1. A combination of cuts counts as connected exactly when every place that I asked to keep can still reach the others. A cut duct carries nothing: all its fibers fail together.
2. For each number of cuts, the connected and separated cases sum to the number of ways to choose those ducts.
3. The connection chance is exact. No digit is rounded away, unless the figure is marked as rounded.
4. Every cut that's listed separates my places, no fewer ducts would, and none of that size is left out without saying so.
5. The recommended trench is affordable, and no other affordable candidate improves the chance more.
6. A mistake in my map is refused with its line number, and never read as some other map.
