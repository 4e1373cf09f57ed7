# Reviews

## 2027-01-08: after the fill limit (64af694)

One bug: ranges that stay undecided. No false bound, false verdict or crash was seen. Unless it says
otherwise, each request is for 50,000 µL of perfume and 3,000 µL of air, through a C++ caller.

### Bug: ranges with a plainly small corner stay undecided at every budget

```
dimension stem = 15 from 5 to 30
dimension screwed = 8 from 0 to 15
body = cylinder(diameter: 40, height: 70)
cavity = cylinder(diameter: 34, height: 65).move(z: 6)
fill_limit = 95 - stem - screwed
```

- **Input:** `gauge FILE 50000 3000 stem=10..22 screwed=0..10`.
- **Right answer:** too small, naming a bottle such as `stem=22 screwed=10`. Its limit is 63 mm, so it
  holds π × 17² × 57 = 51,751 µL, which is 1,249 µL short. The ticket says that limits work for ranges
  too, and this is none of the cases that README.md or NOTES.md says may stay undecided.
- **What it did:** undecided in each row, and at each budget from 4,096 up to the largest, which takes
  21 s. There its capacity bounds are 51,750 to 58,108 µL, and no bottle is named.
- **For comparison:** that corner alone is too small at 4,096. So are the narrower ranges
  `stem=10..22 screwed=2..10` at 16,384, and the same limits from one dimension at 8,192
  (`fill_limit = 95 - both`, with `both=10..32`). The wider `stem=5..22 screwed=0..11` stays undecided.
- **It also happens with a limit that's never above the mouth.** Take the ticket's jar at a height of
  70, with `fill_limit = 70 - swell * (plug + sink)` and `plug=0..3 sink=0..3 swell=0..1`. It's
  undecided at each of those budgets, though its highest corner holds 52,659 µL, and alone is too small
  at 4,096.

### For the owner to decide

1. **A misspelled limit is ignored without a word.** In the ticket's jar, `Fill_limit = 50` is large
   enough at 58.1 mL, where `fill_limit = 50` is too small at 39.9 mL. Should a name that's never used
   be a mistake?
2. **Room that can only be reached past the stopper counts,** as NOTES.md says. With
   `fill_limit = 45`, a shaft that holds 4 mL and a chamber whose only passage is at 55 to 59 mm are
   approved at 84 mL.
3. **A pocket that would trap air counts,** as README.md says. A shaft that's joined to the foot of a
   closed chamber is approved at 73 mL, though only about 12 mL goes in before the air is trapped.
4. **A cavity that ends flush with a top that ranges gets no verdict,** as README.md says. A jar with
   `height=70..71` and 1.4 mL to spare has a lower bound of 0 at 4,194,304. A crack of a micron through
   the jar's wall is undecided too at 1,048,576, and so is never approved.
5. **Some ranges with a limit need several times the gauge's budget.** The ticket's jar with
   `height=69.99..70.01` is approved at 524,288 with `plug=5.6`, but only at 4,194,304 (7 s) with
   `plug=1..5.6`, whose other bottles all hold more. With a floor at `base=2..10`,
   `fill_limit = base + 59` needs 4,194,304 too.
6. **The gauge takes the last of two values,** so `plug=10 plug=4` is approved, while the library and
   the gauge's ranges refuse a dimension that's set twice.
7. **A description that's saved as Latin-1,** with `# épaule` in it, is refused with "Where at the
   boundary: the host's value isn't of its type", which doesn't tell a designer what to do.

### What was tried

- The ticket's jar, with limits at and around its floor, its brim, the amount that's needed and a
  meter. Limits that are solids, divide by zero, come first or come twice, and odd text and files.
- 1,172 random designs with turns, stretches and curved formulas, most with a limit. Each one's ranges
  were compared with three single bottles. For 555 of them, one bottle's glass and lower capacity bound
  were also compared with random points in a separate model.
- Punted, ring, crossed, tilted, scaled and fluted bottles, for time and memory. The ring takes 36 s and
  1.7 GB at the largest budget.
- Five requests with no limit, before and after the ticket: the same answers, in about the same time.
- Eight threads on one design, with calls that stop among them.
