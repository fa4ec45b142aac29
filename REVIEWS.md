# Reviews

## 2027-01-07, at d89a05d
I found no wrong answer and no panic. There's one bug, of speed.

### Bug: a plan for 60 places and 20 trenches takes 8 minutes when the costs vary widely
**Input.** The map that this Python 3 prints, run with `--plan`. It has 60 scattered places with 12 kept, 100 ducts with chances of 0.1% to 4%, and 20 trenches that cost from €5,000 to €200,000, half of them below €35,000. The budget is the price of the three dearest.

    import math, random
    r = random.Random(0)
    at = [(r.random(), r.random()) for _ in range(60)]
    gap = lambda a, b: math.dist(at[a], at[b])
    chance = lambda: f"{r.randint(1, 40) / 10}%"
    ducts = {(min(range(b), key=lambda a: gap(a, b)), b) for b in range(1, 60)}
    for _, a, b in sorted((gap(a, b), a, b) for b in range(60) for a in range(b)):
        if len(ducts) < 100: ducts.add((a, b))
    print("keep", *(f"p{i}" for i in range(12)))
    print("place", *(f"p{i}" for i in range(12, 60)))
    for i, (a, b) in enumerate(sorted(ducts)): print(f"duct d{i} p{a} p{b} {chance()}")
    for i in range(20):
        a, b = r.sample(range(60), 2)
        cost = round(5 * 40 ** r.random()) * 1000
        print(f"trench t{i} p{a} p{b} {chance()} {cost}")
    print("budget 532000")

**Right answer.** The plan, in under a minute. The plan's ticket (TICKET.md at 353afe3) says: "A campus of 60 scattered places, about 100 ducts and 20 trenches, with a budget for any three, should take under a minute." It sets no limit on the costs. README.md gives up to 22 s for this size and budget, with costs of €15,000 to €140,000.

**What it did.** It gave the warning, and took 480 s and 640 MB on four otherwise idle cores. The plan has 11 trenches, for €524,000.00. Without `--plan`, the map takes under 0.1 s.

Of four maps drawn this way, two took over a minute (480, 113, 14 and 7 s). So did `campus 20 10 40` of test/plan.sh, with t0, t1 and t4 repriced at €140,000 and a budget of €420,000 (70 s). If the owner meant a budget that buys only about three trenches, this is a limit to give in README.md, and not a bug.

### For the owner to decide
The program does each of these as README.md or NOTES.md allows, but each could hurt a user.
- **A forgotten `%` is accepted.** With the sample's two `0.2%` written as `0.2`, those ducts are cut 20% of the time, and the recommendation changes from south-spur to north-spur. Should a map that mixes the two forms get a warning?
- **A map that's cut short can pass for a whole one.** Without its last three bytes, the sample has a budget of €750.00, and no trench is affordable. The report does show that budget.
- **A costly run may get no warning.** An 8 by 36 grid with 8 kept places and 4 trenches took 24 s and 1.5 GB. A plan for 60 places and 20 trenches, priced by their length, took 45 s.
- **`--keep` with a place that nothing reaches** exits with 1 and blames the `place` line of a sound map. This is the open question in NOTES.md.
- **A direction mark in a comment is refused.** U+200E, which can come with pasted text, gets "the line has a control character", with no code point to look for. NOTES.md allows invisible characters in comments but not control characters, and doesn't say which this is.

### What I tried
- 4,000 drawn maps of up to 7 places, 9 ducts and 6 trenches, against a separate model in Python with exact fractions. They had ties, chances of 0 and 1, free trenches, `either` lines, lines in any order, CRLF and names such as `--plan` and `keep`, and were run with `--plan`, and often `--keep` or `--budget`. All 3,219 reports matched, and the other 781 were rightly refused for a kept place that nothing reaches.
- Twenty odd spellings of a chance, the largest amounts, a byte order mark, odd line breaks, invisible characters, and wrong, empty and repeated options.
- An empty map, a map given twice, a link, a pipe, a folder, the report piped back in, and a full disk.
- About 130 maps of up to about 300 places, shaped like real sites: rings, rings of rings, trees, halls fed from two sides and grids with spurs, some with their lines shuffled. Each took under a second.
- The time of about 30 plans on 60 places, with and without `--keep`. I didn't check those answers against the model.

## 2027-01-07, at d7865c9
This is a second review of the same code, which looked where the one above didn't. I found no wrong answer and no panic. There are two more bugs, both of speed. The times are on four otherwise idle cores.

### Bug: one trench takes a street grid from under a second to 3 minutes and 7 GB
**Input.** The map that this Python 3 prints, run with no options. It's a grid of 6 by 14 crossings, with two manholes along each street between them. It has 380 places with 9 kept, 444 ducts, and one trench between two kept places.

    for r in range(6):
        for c in range(14):
            kept = (r in (0, 5) and c in (0, 13)) or (r == 3 and c % 3 == 1)
            print("keep" if kept else "place", f"{r}/{c}")
            for side, start, exists in ("w", f"{r}/{c - 1}", c), ("n", f"{r - 1}/{c}", r):
                if exists:
                    way = [start, f"{r}/{c}{side}1", f"{r}/{c}{side}2", f"{r}/{c}"]
                    print("place", *way[1:3])
                    for a, b in zip(way, way[1:]): print(f"duct {a}-{b} {a} {b} 0.5%")
    print("trench link 3/1 3/10 1% 50000")
    print("budget 50000")

**Right answer.** The report, in seconds. Without the trench, the map takes 0.6 s and 100 MB, and with the trench from 0/0 to 5/13 it takes 3 s. With the manholes left out, and each street as one duct that's cut with a chance of 0.014925125, the program gives this same trench the same exact chance and improvement in 0.1 s. README.md says only that "each trench adds a sweep".

**What it did.** It warned of 13 boundary points, and took 171 s and 7.3 GB. The chances were right.

Other grids of this kind do the same:
- With one such trench, 6 by 12 went from 0.3 s to 25 s, and 7 by 12 from 2 s to over 110 s, when I stopped it.
- On 5 by 10, with six trenches and a budget for three, `--plan` took 40 s and 2 GB. Without the manholes it took 0.3 s.

### Bug: with `--keep`, a plan for about 60 places takes over a minute to say that nothing helps
**Input.** The map of the first review's script, with its cost line changed to `cost = r.randint(15, 140) * 1000`, and these lines added. They're a tenant's hall and gate, which both hang off one vault.

    place hall gate
    duct x1 gate p7 1%
    duct x2 hall p7 1%

Run it with `--plan --budget 409000 --keep hall --keep gate`. That budget is the price of the three dearest trenches.

**Right answer.** "None, since no affordable set of trenches helps", in under a minute, as the plan's ticket asks at this size. No trench ends at either place, so only x1 and x2 matter. These costs are the ones for which README.md gives up to 22 s, with 12 places kept.

**What it did.** It gave the warning, and then the right answer after 72 s. The same map takes 22 s without `--keep`, and under 0.1 s without `--plan`.

Eight more such maps took from 17 s to over 65 s, when I stopped the slowest. That one takes 2 s without the tenant. This bug is the milder, and it rests on the same reading of "a budget for any three" as the first review's.

### For the owner to decide
README.md or NOTES.md allows each of these, but each could hurt a user.
- **A duct that's certain to be cut still counts as a spare route.** With the sample's west-fence at `100%`, losing north-drive alone cuts off gate-north. The chance shows the risk, but the report still says that no single cut separates the site, and that the smallest cuts have 2 ducts. Should a map with such a duct get a remark?
- **A small map can print gigabytes, with no warning.** Two places joined by six separate routes of 20 ducts each have 64 million smallest cuts, and the report was 4.2 GB. `--max-cuts` avoids that, but only for someone who expects it.
- **The plan's time in README.md isn't a limit.** One of six new maps like those of its "up to 22 s" row took 35 s.

### What I tried
- The answers on larger maps, which the first review only timed. I drew 60 maps of 30 to 60 places, with six trenches, an `either` line and chances of 3 or 17 digits, and ran them with `--keep` and `--plan`. The exact chances, counts, ranking, budget table and smallest cuts all matched a separate model in Python, which eliminates places and has no sweep.
- A ring of 3,000 ducts, whose chance of about 30,000 digits matched its formula, as did the counts for two or more cuts.
- The sweep's width, by a copy of its ordering in Python, on about 60 layouts, with shuffled lines and with drawn trenches. They were grids with and without manholes, scattered campuses, twin rings, twin cores and hubs with loops. One trench widened the grids with manholes by up to four points. On scattered campuses of 100 to 150 places, a trench or the order of the lines moved the width by up to three, but I didn't time those.
- The time of about 30 more plans, including some with a new hall that only a trench reaches, a pair of kept places, or long chances.
- A map that took 200 s to arrive by a pipe or a named pipe, and a reader that waited 200 s. Each report was whole. A run that's interrupted keeps the sections that it had finished.
- Closed input, output and error streams, `/dev/stdin`, UTF-16, a file name that isn't UTF-8, and wide and combining characters in the tables.
- `--keep` with places named `-h`, `--help`, `--`, `-` and `a=b`, in both spellings of the option, and with two names after one `--keep`.
