# Reviews

## 2027-01-07, at d89a05d
I found no wrong answer and no panic. There's one bug, of speed.

### Bug: a plan for 60 places and 20 trenches takes 8 minutes when the costs vary widely
**Input.** The map that this Python 3 prints, run with `--plan`. It has 60 scattered places with 12 kept, 100 ducts with chances of 0.1% to 4%, and 20 trenches that cost from €5,000 to €200,000, half of them below €35,000. The budget is the price of the three dearest.

    import math, random
    r = random.Random(0)
    at = [(r.random(), r.random()) for _ in range(60)]
    gap = lambda a, b: math.dist(at[a], at[b])
    chance = lambda: f"{r.randint(1, 40) / 10}%"
    ducts = {(min(range(b), key=lambda a: gap(a, b)), b) for b in range(1, 60)}
    for _, a, b in sorted((gap(a, b), a, b) for b in range(60) for a in range(b)):
        if len(ducts) < 100: ducts.add((a, b))
    print("keep", *(f"p{i}" for i in range(12)))
    print("place", *(f"p{i}" for i in range(12, 60)))
    for i, (a, b) in enumerate(sorted(ducts)): print(f"duct d{i} p{a} p{b} {chance()}")
    for i in range(20):
        a, b = r.sample(range(60), 2)
        cost = round(5 * 40 ** r.random()) * 1000
        print(f"trench t{i} p{a} p{b} {chance()} {cost}")
    print("budget 532000")

**Right answer.** The plan, in under a minute. The plan's ticket (TICKET.md at 353afe3) says: "A campus of 60 scattered places, about 100 ducts and 20 trenches, with a budget for any three, should take under a minute." It sets no limit on the costs. README.md gives up to 22 s for this size and budget, with costs of €15,000 to €140,000.

**What it did.** It gave the warning, and took 480 s and 640 MB on four otherwise idle cores. The plan has 11 trenches, for €524,000.00. Without `--plan`, the map takes under 0.1 s.

Of four maps drawn this way, two took over a minute (480, 113, 14 and 7 s). So did `campus 20 10 40` of test/plan.sh, with t0, t1 and t4 repriced at €140,000 and a budget of €420,000 (70 s). If the owner meant a budget that buys only about three trenches, this is a limit to give in README.md, and not a bug.

### For the owner to decide
The program does each of these as README.md or NOTES.md allows, but each could hurt a user.
- **A forgotten `%` is accepted.** With the sample's two `0.2%` written as `0.2`, those ducts are cut 20% of the time, and the recommendation changes from south-spur to north-spur. Should a map that mixes the two forms get a warning?
- **A map that's cut short can pass for a whole one.** Without its last three bytes, the sample has a budget of €750.00, and no trench is affordable. The report does show that budget.
- **A costly run may get no warning.** An 8 by 36 grid with 8 kept places and 4 trenches took 24 s and 1.5 GB. A plan for 60 places and 20 trenches, priced by their length, took 45 s.
- **`--keep` with a place that nothing reaches** exits with 1 and blames the `place` line of a sound map. This is the open question in NOTES.md.
- **A direction mark in a comment is refused.** U+200E, which can come with pasted text, gets "the line has a control character", with no code point to look for. NOTES.md allows invisible characters in comments but not control characters, and doesn't say which this is.

### What I tried
- 4,000 drawn maps of up to 7 places, 9 ducts and 6 trenches, against a separate model in Python with exact fractions. They had ties, chances of 0 and 1, free trenches, `either` lines, lines in any order, CRLF and names such as `--plan` and `keep`, and were run with `--plan`, and often `--keep` or `--budget`. All 3,219 reports matched, and the other 781 were rightly refused for a kept place that nothing reaches.
- Twenty odd spellings of a chance, the largest amounts, a byte order mark, odd line breaks, invisible characters, and wrong, empty and repeated options.
- An empty map, a map given twice, a link, a pipe, a folder, the report piped back in, and a full disk.
- About 130 maps of up to about 300 places, shaped like real sites: rings, rings of rings, trees, halls fed from two sides and grids with spurs, some with their lines shuffled. Each took under a second.
- The time of about 30 plans on 60 places, with and without `--keep`. I didn't check those answers against the model.
