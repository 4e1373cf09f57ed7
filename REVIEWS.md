# Reviews

## 2027-01-08: after the fill limit (64af694)

One bug: ranges that stay undecided. No false bound, false verdict or crash was seen. Unless it says
otherwise, each request is for 50,000 µL of perfume and 3,000 µL of air, through a C++ caller.

### Bug: ranges with a plainly small corner stay undecided at every budget

```
dimension stem = 15 from 5 to 30
dimension screwed = 8 from 0 to 15
body = cylinder(diameter: 40, height: 70)
cavity = cylinder(diameter: 34, height: 65).move(z: 6)
fill_limit = 95 - stem - screwed
```

- **Input:** `gauge FILE 50000 3000 stem=10..22 screwed=0..10`.
- **Right answer:** too small, naming a bottle such as `stem=22 screwed=10`. Its limit is 63 mm, so it
  holds π × 17² × 57 = 51,751 µL, which is 1,249 µL short. The ticket says that limits work for ranges
  too, and this is none of the cases that README.md or NOTES.md says may stay undecided.
- **What it did:** undecided in each row, and at each budget from 4,096 up to the largest, which takes
  21 s. There its capacity bounds are 51,750 to 58,108 µL, and no bottle is named.
- **For comparison:** that corner alone is too small at 4,096. So are the narrower ranges
  `stem=10..22 screwed=2..10` at 16,384, and the same limits from one dimension at 8,192
  (`fill_limit = 95 - both`, with `both=10..32`). The wider `stem=5..22 screwed=0..11` stays undecided.
- **It also happens with a limit that's never above the mouth.** Take the ticket's jar at a height of
  70, with `fill_limit = 70 - swell * (plug + sink)` and `plug=0..3 sink=0..3 swell=0..1`. It's
  undecided at each of those budgets, though its highest corner holds 52,659 µL, and alone is too small
  at 4,096.

### For the owner to decide

1. **A misspelled limit is ignored without a word.** In the ticket's jar, `Fill_limit = 50` is large
   enough at 58.1 mL, where `fill_limit = 50` is too small at 39.9 mL. Should a name that's never used
   be a mistake?
2. **Room that can only be reached past the stopper counts,** as NOTES.md says. With
   `fill_limit = 45`, a shaft that holds 4 mL and a chamber whose only passage is at 55 to 59 mm are
   approved at 84 mL.
3. **A pocket that would trap air counts,** as README.md says. A shaft that's joined to the foot of a
   closed chamber is approved at 73 mL, though only about 12 mL goes in before the air is trapped.
4. **A cavity that ends flush with a top that ranges gets no verdict,** as README.md says. A jar with
   `height=70..71` and 1.4 mL to spare has a lower bound of 0 at 4,194,304. A crack of a micron through
   the jar's wall is undecided too at 1,048,576, and so is never approved.
5. **Some ranges with a limit need several times the gauge's budget.** The ticket's jar with
   `height=69.99..70.01` is approved at 524,288 with `plug=5.6`, but only at 4,194,304 (7 s) with
   `plug=1..5.6`, whose other bottles all hold more. With a floor at `base=2..10`,
   `fill_limit = base + 59` needs 4,194,304 too.
6. **The gauge takes the last of two values,** so `plug=10 plug=4` is approved, while the library and
   the gauge's ranges refuse a dimension that's set twice.
7. **A description that's saved as Latin-1,** with `# épaule` in it, is refused with "Where at the
   boundary: the host's value isn't of its type", which doesn't tell a designer what to do.

### What was tried

- The ticket's jar, with limits at and around its floor, its brim, the amount that's needed and a
  meter. Limits that are solids, divide by zero, come first or come twice, and odd text and files.
- 1,172 random designs with turns, stretches and curved formulas, most with a limit. Each one's ranges
  were compared with three single bottles. For 555 of them, one bottle's glass and lower capacity bound
  were also compared with random points in a separate model.
- Punted, ring, crossed, tilted, scaled and fluted bottles, for time and memory. The ring takes 36 s and
  1.7 GB at the largest budget.
- Five requests with no limit, before and after the ticket: the same answers, in about the same time.
- Eight threads on one design, with calls that stop among them.

## 2027-01-08: a second look, away from the fill limit (4305a58)

One more bug, in which ranges again stay undecided. No false bound or crash was seen, nor a verdict
that the rules forbid. Each request is for 50,000 µL of perfume and 3,000 µL of air, through a C++ caller.

### Bug: a jar with a punt is never approved if its base ranges

```
dimension base = 5 from 3 to 10
punt = cone(bottom: 20, top: 0, height: 12)
body = cylinder(diameter: 44, height: 70) - punt
cavity = (cylinder(diameter: 38, height: 80) - punt).move(z: base)
```

- **Input:** `gauge FILE 50000 3000 base=4.9..5.1`.
- **Right answer:** large enough. Each bottle holds π × 19² × (70 - base) - π × 10² × 12 / 3, which is
  72,347 to 72,574 µL, so there's 19 mL to spare. No wall is under 3 mm.
- **What it did:** undecided in each row, at 4,194,304, and at the largest budget, which takes about a
  minute. There its capacity is 0 to 90,311 µL and its brim 4,899 to 85,101 µm, as if the base might
  leak. `base=5..5.01` is undecided at the largest budget too.
- **For comparison:** each end alone is approved at 16,384. With `.move(z: -1)` added to the punt, the
  same range is approved at 65,536.
- **Why README.md doesn't cover it:** it warns of parts that *only meet* on a face that a range moves,
  and says to overlap them and let the cavity stick out. These overlap by 12 mm, and the cavity sticks
  out by 15 mm. The cone and the cylinder just stand on the same plane, as all solids start out doing.

### For the owner to decide

The first two approve a bottle that can't be filled.

1. **A bubble that's cut from the body counts as the outside.** With
   `body = cylinder(diameter: 44, height: 90) - sphere(diameter: 6).move(z: 68)` and
   `cavity = cylinder(diameter: 38, height: 65).move(z: 5)`, there's glass all round, yet it's approved
   at 71.4 mL. The same glass with the bubble added to the cavity is too small, at 0. README.md says
   that the body isn't hollowed out, but nothing reports one that is. Should an opening have to lead to
   the open air?
2. **A single point can be a bottle's only mouth.** `body = sphere(diameter: 56)` with
   `cavity = sphere(diameter: 50).move(z: 6)` is undecided at 262,144, and approved at 65.4 mL at
   1,048,576. NOTES.md only says that it may stay undecided. Parts of a cavity that touch at a point
   aren't joined, so should such a mouth count?
3. **A cut that's flush with the cavity's curved side takes 256 times the budget.** With
   `body = cylinder(diameter: 40, height: 70)` and
   `cavity = cylinder(diameter: 34, height: 90) - cylinder(diameter: 34, height: 6)`, the lower bound is
   0 up to 2,097,152, and it's approved at 4,194,304 (6 s). With a cutter of diameter 35 it's approved at
   16,384. README.md gives its advice on curved faces for joins, and not for cuts.
4. **A small corner can be missed at the gauge's budget with no fill limit too,** though these two are
   found at 4,194,304. In that body, take `cavity = cylinder(diameter: 34, height: 90).move(x: x, y: y, z: 6)`
   and `x=-1..2.2 y=-1..2.2`, whose corner leaks and alone is too small at 16,384. Or leave that cavity
   centered, add `& cylinder(diameter: 50, height: 95 - a - b)` to the body, and take `a=10..22 b=0..10`.

### What was tried

- About 70 designs by hand, many of them over ranges: stacked, faceted, leaning, oval, ring, punted
  and thin bottles, cutters of several meters, twelve ranges at once, and ranges that leak, seal or give
  no bottle. Fourteen ways to keep a flush mouth still over a range were all approved.
- 3,000 bottles of stacked parts, with their seams moved by a few hundredths of a nanometer, or rounded
  as a `float` slider would. No verdict changed, and the bounds agreed.
- 12,000 random designs full of shared faces, right angles and extreme sizes, with ranges from the
  smallest double to 2 mm wide. Each was compared with two of its single bottles, and none disagreed or
  stopped. Another 2,500 each took under a second and 50 MB at 262,144.
- A bottle with 288 beads takes 9 s at 262,144, and 77 s for a range at 1,048,576.
- Chambers that only touch at a point or along a line, at six scales, or at an edge. None was joined.
- The host's side: other rounding modes, flushing to zero, trapped floating-point errors, stacks from
  32 KB up, the largest amounts, and 15,000 rounds of good and failing calls, in which memory didn't grow.
