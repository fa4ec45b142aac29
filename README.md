# fibercuts

fibercuts is a command for someone who plans the buried fiber ducts of a data center campus. You give it a map of the ducts, each one's chance of being cut, and the places that must stay connected. It tells you exactly how likely they are to stay connected, which few cuts would separate them, and which proposed trench would help most within your budget.

## A first example

This site has a carrier's gate, a vault and two halls. Two new ducts, called *trenches*, have been proposed.

    gate ---- vault ---- hall-a
                |          |
                +------- hall-b

Paste this into a terminal in the project's folder. It builds the program, and gives it the map of that site.

```sh
stet build -o tmp/fibercuts
tmp/fibercuts - <<'END'
keep  gate hall-a hall-b  # These must stay connected.
place vault               # Routes may pass through this.

#    name    from    to      chance of a cut
duct drive   gate    vault   2%
duct a-feed  vault   hall-a  1%
duct b-feed  vault   hall-b  1%
duct link    hall-a  hall-b  0.5%

#      name          from  to      chance  cost in euros
trench back-road     gate  hall-b  1%      80000
trench second-drive  gate  vault   2%      30000

budget 50000
END
```

The program prints this report:

```text
Map: 4 places and 4 ducts
Must stay connected: gate hall-a hall-b

Chance
  Connected, exactly:  0.97980498
  Separated, exactly:  0.02019502
  Separated, rounded:  2.020e-2

Combinations by number of cuts
  Cuts  Connected  Separated  Ways to choose
     0          1          0               1
     1          3          1               4
     2          0          6               6
     3          0          4               4
     4          0          1               1

Trenches by exact improvement (shown rounded)
  Rank  Trench              Cost  Affordable  Improvement  Separated with it
     1  back-road     €80,000.00  no          1.994e-2     2.524e-4
     2  second-drive  €30,000.00  yes         1.960e-2     5.989e-4

Recommended within €50,000.00: second-drive, for €30,000.00
  Improvement, exactly:        0.0195960996
  Connected with it, exactly:  0.9994010796

Smallest separating cuts (1 duct each, 1 in all)
  drive
```

- **The chance** that the gate and the halls are separated is about 2%. A rounded figure such as 2.020e-2 means 0.02020.
- **The combinations** are all the ways in which ducts could be cut. Of the four ways to cut one duct, one separates the site, and so do all six ways to cut two.
- **The trenches** are each judged alone. The back road would help most, but it costs too much, so the second drive is recommended.
- **The smallest cuts** are all the ways to separate the site with the fewest ducts. Here, cutting the drive is enough.

## Running it

Usually you'll keep the map in a file, and give its name in place of the `-`, which means standard input. The rest of this page uses the sample map of a larger site:

    tmp/fibercuts examples/liffey.map

These options can be combined:
- `--budget EUROS` replaces the map's budget.
- `--plan` also finds the best set of trenches for the budget.
- `--keep NAME` asks about other places than those that the map keeps.
- `--max-cuts N` lists at most N of the smallest cuts. Without it they're all listed, and there can be very many.

The program exits with 1 for a mistake in the map, 2 for a wrong command line or a file that can't be read, and 3 if output was lost. If its reader stops early, as `head` does, it exits quietly with 141.

## The map

A map is UTF-8 text. Its lines may come in any order, and a `#` at the start of a line or after a space begins a comment. A name is one word, with no `#` in it.

| Line | Meaning |
|-|-|
| `keep NAME...` | Declares places that must stay connected. A map needs at least two, and each has to be an end of some duct or trench. |
| `place NAME...` | Declares other places, such as vaults, which may go unused. Each place is declared just once, by `keep` or `place`. |
| `duct NAME FROM TO CHANCE` | A duct, and its chance of being cut, as `0.004` or `0.4%`, to any number of digits. |
| `trench NAME FROM TO CHANCE COST` | A proposed duct, and its cost in euros, as `48000` or `48000.50`. |
| `either NAME NAME...` | At most one of these trenches may be in the plan. Each line stands alone, so `either a b` and `either b c` still allow a with c. |
| `budget EUROS` | The most that the recommended trench, or the whole plan, may cost. |

Ducts are cut independently of each other, and all the fibers in one fail together. Give every chance for the same period, such as a year.

A chance with no `%` is a fraction of 1. If any duct or trench has a `%` in its chance, the first whose chance has none and isn't zero gets a warning on standard error:

    fibercuts: line 20: the chance 0.2 has no %, so it's read as 20%

## The plan

The ranking judges each trench alone. If your budget would buy several, `--plan` also finds the best *set* of them:

    tmp/fibercuts examples/liffey.map --budget 100000 --plan

That adds these two sections just before the smallest cuts:

    Plan within €100,000.00: south-spur second-drive, for €89,000.00
      Improvement, exactly:        0.00185669608083573553685580040101888
      Connected with it, exactly:  0.99996568030303179226601082775461888
      Smallest cuts with it:       2 ducts each, 1 in all

    What each budget buys (shown rounded)
            Cost  Separated  Trenches
      €18,500.00  1.886e-3   b-yard
      €31,000.00  1.019e-3   second-drive
      €49,500.00  1.014e-3   second-drive b-yard
      €58,000.00  9.075e-4   south-spur
      €76,500.00  9.031e-4   south-spur b-yard
      €89,000.00  3.432e-5   south-spur second-drive

A set is *allowed* if its total cost is within the budget and it obeys the map's `either` lines. The plan is the allowed set with the highest connection chance. Of equal ones it's the cheaper, then the one with fewer trenches, then the one with the earliest trench in the map that the other lacks. The table has each set that would be the plan at some budget from zero up to yours. If there's no budget, or no allowed set helps, one line says so in place of both sections.

## Asking about a few places

Give `--keep NAME` once for each of two or more places. For that run they're the ones that must stay connected, in place of those on the map's `keep` lines, and every chance, count, cut, recommendation and plan is for just them. Routes may still pass through the others. The sample's recommended trench is south-spur, but for these two places it's north-spur, and south-spur comes last:

    tmp/fibercuts examples/liffey.map --keep hall-b --keep gate-north

The names may come from `keep` or `place` lines, and are spelled exactly as there. The report lists them in the map's order. A lone name, a repeated one or one that isn't a place is a wrong command line. A map that's refused without `--keep` is refused with it too. So is one in which no duct or trench reaches a place that you name, with exit code 1.

## What's proved and what's tested

The main rules for working out the answers are proved, which means that Stet's prover has checked them for every possible map. Reading the map and the options, and printing the answers, are only tested.

### Proved

These statements hold for every run that finishes.

*Which places*
- With `--keep`, every answer is for just the places that you named, and nothing else in the map changes. Without it, the map is used as it was read.
- There's no report if `--keep` gives just one name, repeats one, or gives one that isn't a place in the map.
- There's no report if some kept place has no duct or trench.

*Today's ducts*
- A combination of cuts counts as connected exactly when each kept place has a route of uncut ducts to every other.
- For each number of cuts, the connected and separated counts are exact, and sum to the number of ways to choose those ducts.
- The connection chance is exact, if ducts are cut independently.
- Each smallest cut separates the kept places, and no fewer ducts would. None is missed or repeated, and their total is right.

*One trench*
- Every trench is ranked once, with the exact chance of the map with it dug. Its improvement is that chance minus today's.
- The ranking has the greatest improvement first, and of two equal ones the cheaper.
- If any affordable trench helps, one is recommended. The recommended trench is affordable and helps, and no other affordable one helps more.

*The plan*
- The plan's cost is the total of its trenches', and is within the budget. It never has two trenches from one `either` line.
- The plan helps, and no other allowed set gives a higher chance. Ties are broken as "The plan" says above. You're told that no set helps only if none does.
- "What each budget buys" goes from cheapest to dearest. Each set in it is the plan at every budget from its own cost until the next one's, and the last is the plan at yours.
- The chance of each of those sets is exactly that of the map with just its trenches dug. So are the size and number of the plan's smallest cuts, and its improvement is its chance minus today's.
- Without `--plan`, no sets are counted or searched.

The proofs rely on the claims of Stet's own libraries, including its big numbers. They don't say that a run finishes, or how much time and memory it takes.

### Checked on every run

The program checks that the sweep through the ducts takes each one once and settles every combination, that no chance is above 1, and that no trench or plan lowers the chance. If a check fails, the run stops, and doesn't give a wrong answer. That the checks pass is only tested.

### Only tested

- The map, including its `either` lines, and the options are read as this page says, and the right budget applies.
- A sound map is accepted, and any mistake besides those above is refused. Every refusal has the right message, line number and exit code, and of several mistakes, the right one is reported.
- The rank numbers are right. So are the order of trenches that tie on both improvement and cost, and the choice between two equally good trenches.
- Each section is printed with the right names, digits and rounding, and each figure in its place. Digging nothing gets no row, and `--max-cuts` cuts the list short.
- The warnings of a missing `%` and of a costly map come when they should.
- `either` lines and `--plan` leave the rest of the report as it is.
- The ducts are swept in a good order, and the plan rules out enough sets, for a run to be quick.

The tests compare the whole report, the plan included, with a plain search of every combination on small random maps (src/model.tests). Larger maps are checked by samples and against known answers, and the scripts in test/ time them.

## How large a map can be

The command sweeps through the ducts, and tracks only which points on the boundary of the swept part are still joined. So its cost depends mostly on its *width*, the most points that are on the boundary at once, and then on the number of ducts. Each trench adds a sweep, and several run at once.

No map is refused for its size. But before the sweeps begin, a warning goes to standard error if, on today's map or with any one trench dug, either of these holds:
- The width is 11 or more.
- 4^width × ducts² is 20 billion or more, which roughly means a gigabyte. That takes 139 ducts at a width of 10, 277 at 9, 553 at 8, and twice as many for each point fewer.

With `--plan`, the map with its largest allowed set dug is judged in the same way. The warning also comes if there are 100,000 or more allowed sets of trenches, or if their number times the greatest 4^width × ducts² is 5 trillion or more.

That's only a guess. It ignores how many places are kept, how long the chances are, how many trenches and smallest cuts there are, and how many sets the plan can rule out, and it takes the map to be at its widest throughout. So a quick map may get the warning, and a slow one may not. It follows memory better than time: the ring below gets none, though all these plain grids do. Nor does it judge the sweeps by which the plan rules sets out, which may be wider.

These times, on four cores, are examples and not limits. Another map of the same size may take several times as long, and longer chances take more time and memory.

| Map | Ducts | Trenches | Time | Memory |
|-|-:|-:|-:|-:|
| 60 scattered places, 12 kept | 100 | 20 | under 0.1 s | 20 MB |
| 100 scattered places, 12 kept | 172 | 20 | 0.2 s | 35 MB |
| 6 by 14 street grid, two manholes a street, 9 kept | 444 | 1 | 0.7 s | 100 MB |
| 10 by 10 grid, 8 kept | 180 | 0 | 2 s | 370 MB |
| 10 by 14 grid, 8 kept | 256 | 0 | 10 s | 1.6 GB |
| 10 by 14 grid, 8 kept | 256 | 4 | 26 s | 1.6 GB |
| 10 by 30 grid, 4 kept | 560 | 0 | 1 min | 6.3 GB |
| 11 by 11 grid, 8 kept | 220 | 0 | 12 s | 2.2 GB |
| 13 places, each joined to every other | 78 | 0 | 22 s | 1.5 GB |
| A ring | 10,000 | 0 | 12 s | 200 MB |

They're with `--max-cuts 0`, and chances of one or two significant digits.

The plan is exact for any number of trenches. Each set that it tries takes a sweep, but it rules most out in groups: if some trenches were all dug, or their ends were all one place, and the chance were still no better than what their price already buys, no choice among them can win. That works best when ducts are seldom cut, and it soon disposes of trenches that can't help. At worst, every allowed set is tried, so each further trench can double the time. These examples are with `--plan`, 12 kept places unless it says otherwise, and a budget of the three dearest trenches:

| Map | Ducts | Trenches | Allowed sets | Time | Memory |
|-|-:|-:|-:|-:|-:|
| 60 scattered places, like costs (20 maps) | 100 | 20 | 1,350 | 0.04 to 0.5 s | 20 MB |
| One of those, with every chance at 50% | 100 | 20 | 1,350 | 0.9 s | 20 MB |
| 60 scattered places, costs of €15,000 to €140,000 (20 maps) | 100 | 20 | tens of thousands | 0.2 to 8 s | 80 MB |
| One of those, keeping just a hall and a gate on one vault | 102 | 20 | 49,377 | under 0.1 s | 20 MB |
| The same, with a trench from the hall across the site, so that the others matter | 102 | 21 | tens of thousands | 5 s | 50 MB |
| 60 scattered places, costs of €5,000 to €200,000 (20 maps) | 100 | 20 | 63,000 to 750,000 | 1 to 29 s | 200 MB |
| The slowest of those (test/scattered.map), with every chance at 50% | 100 | 20 | 362,365 | 44 s | 200 MB |
| Two of those, with five more trenches | 100 | 25 | millions | 21 s and 5 min | 1.7 GB |
| 60 scattered places, like costs (3 maps) | 100 | 100 | 166,750 | 0.5 to 23 s | 20 MB |
| 100 scattered places, like costs (6 maps) | 172 | 20 | 1,350 | 0.5 to 5 s | 80 MB |

## For programmers

src/main.stet shows what a run does. NOTES.md has the rules that must always hold, and the decisions made where the spec is silent.

- **Reading.** map_file reads the map, and its part unreached refuses a kept place that nothing reaches. keep has the rules of `--keep`, and costly has the rule for the warning of a costly map.
- **Sweeping.** sweep builds the decision diagram that diagram defines. ordering chooses the order of the ducts, with the help of tours, greedy, refining and skeleton.
- **Answering.** counts, reliability and smallest_cuts read their answers from the diagram, trenches builds one for each proposal, and report turns the answers into text.
- **Planning.** plan defines the plan, and plan_search looks for it among the allowed sets of trench_sets. ladder holds the best buys so far. ceilings rules sets out, with the help of merging and dead_ends.

To review what's proved, start with src/connectivity.stet, which defines routes, counts and the chance without any sweep, and then read the claims on `main`, `print_report` and `plan_sections` in src/main.stet. The lemmas are in src/proofs/.

`stet prove --thorough` checks the proofs, and `stet test --thorough --scripts` runs the tests. Run slow/plans.sh by hand, with the built program's path in `PROGRAM`, to check that eight hard plans each take under a minute.
