# Notes

## Open questions
- **What does a bottle hold if its cavity breaks through the wall?** The spec doesn't say. Capacity
  is counted up to the brim, the lowest height at which the cavity reaches the outside. So a slider
  that opens a hole in the base gives a capacity of nothing, and not a larger one.
- **Must the cavity be one piece, with a mouth?** That isn't checked. All of the cavity below the
  brim is taken to fill to one level, so a sealed bubble that's described as cavity counts as capacity.
- **Is the air space a volume or a share of the perfume?** It's a volume, which the caller gives.

## Rules that must always hold
1. My bottle is called large enough only when its lower capacity bound covers the perfume and its
   air space.
2. The true capacity, glass volume and fill height are never outside their bounds.
3. Inside, outside and undecided cells add up exactly to the whole grid.
4. A larger work budget never widens a bound, and never takes back a verdict.
5. Room that perfume would leak out of is never promised as capacity.
6. A mistake in my description or my dimensions is reported, and never crashes my modeling program.
