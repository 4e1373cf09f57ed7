# Notes

## Open questions
- **What does a bottle hold if its cavity breaks through the wall?** The spec doesn't say. Capacity
  is counted up to the brim, the lowest height at which the cavity reaches the outside. So a slider
  that opens a hole in the base gives a capacity of nothing, and not a larger one.
- **Must the cavity be one piece, with a mouth?** That isn't checked. All of the cavity below the
  brim is taken to fill to one level, so a sealed bubble that's described as cavity counts as capacity.
- **Is the air space a volume or a share of the perfume?** It's a volume, which the caller gives.

## Rules that must always hold
1. My bottle is called large enough only when its lower capacity bound covers the perfume and its
   air space.
2. The true capacity, glass volume and fill height are never outside their bounds.
3. Inside, outside and undecided cells add up exactly to the whole grid.
4. A larger work budget never widens a bound, and never takes back a verdict.
5. Room that perfume would leak out of is never promised as capacity.
6. A mistake in my description or my dimensions is reported, and never crashes my modeling program.

## Other rules
- A fill height is given only once the perfume alone is sure to fit. It ignores the meniscus.
- A bottle whose capacity is exactly what's needed stays undecided, whatever the budget.
- A budget is from 1 to 16,777,216, which limits a call's memory. It's rounded down to a power of two.
- The perfume is at least a microliter, and the air space isn't negative.
- A cavity with no opening has its brim at the top of its grid.
- A wall of no thickness is a leak. A crack or a film under 0.1 nm is taken not to exist.
- Parts of a body may meet on flat faces, in any order, with up to six different surfaces through
  one point. If more meet within the cavity, or parts only touch there along a curved face, the
  bottle can't be shown to be sealed, and stays undecided.
- A comment ends at any of Unicode's line ends, such as a carriage return by itself.
- A description's arithmetic is done in doubles, and the bounds are for the sizes that it gives.
- A size is from a micron to a kilometer, though a cone's end or a rounding may be 0. A rounding is
  at most half of the shortest side. A stretch is positive, and nested ones multiply to at most 10^12.
  Any argument may be up to 10^-9 beyond its range, since arithmetic rounds.
- Only the solids that the body or the cavity uses have their sizes checked.
- The boxes around the body and the cavity stay within a meter of the origin, so that their cells
  can be counted in 64 bits.
- To protect the caller's memory and stack, a solid has at most 10,000 parts in 250 layers, and a
  formula nests at most 100 deep.
