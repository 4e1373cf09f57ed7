# Notes

## Open questions
- **Must the cavity be one piece, with a mouth?** That isn't checked, so **a bottle that can't be
  filled can be approved.** All of the cavity below the brim is taken to fill to one level. If a slider
  leaves a millimeter of glass between a 2 mL neck and a 53 mL chamber, the capacity is still 55 mL.
  A cavity with no mouth, and a pocket that would trap air, count too. The alternative is to count
  only what can be reached from a mouth, which needs a new search and new proofs.
- **What does a bottle hold if its cavity breaks through the wall?** The spec doesn't say. Capacity
  is counted up to the brim, the lowest height at which the cavity reaches the outside. So a slider
  that opens a hole in the base gives a capacity of nothing, and not a larger one. The brim is also
  lowered by a stray piece of cavity outside the body, or by a spout that bends down, so such a bottle
  can be called too small though it would hold enough. The same new search would settle that.
- **Should she describe the glass itself?** The spec says "the glass and cavity", but `body` is the
  outer form before it's hollowed. A body with the cavity already subtracted is open everywhere, and
  has no capacity. Adding the cavity back leaves it undecided if the cavity is curved. The alternative
  is to accept a solid named `glass`, which needs a way to seal a curved joint.
- **Is the air space a volume or a share of the perfume?** It's a volume, which the caller gives.

## Rules that must always hold
1. My bottle is called large enough only when its lower capacity bound covers the perfume and its
   air space.
2. The true capacity, glass volume and fill height are never outside their bounds.
3. Inside, outside and undecided cells add up exactly to the whole grid.
4. A larger work budget never widens a bound, and never takes back a verdict.
5. Room that perfume would leak out of is never promised as capacity.
6. A mistake in my description or my dimensions is reported, and never crashes my modeling program.

## Other rules
- A fill height is given only once the perfume alone is sure to fit. It ignores the meniscus.
- A bottle whose capacity is exactly what's needed stays undecided, whatever the budget.
- A budget is from 1 to 16,777,216, which limits a call's memory. It's rounded down to a power of two.
- The perfume is at least a microliter, and the air space isn't negative.
- A cavity with no opening has its brim at the top of its grid.
- A wall of no thickness is a leak. If it's flat and upright, the bottle may stay undecided, and not
  be called too small. A crack or a film under 0.1 nm is taken not to exist.
- Parts of a body may meet on flat faces, in any order, with up to six different surfaces through
  one point. If more meet within the cavity, or parts only touch there along a curved face, the
  bottle can't be shown to be sealed, and stays undecided.
- A comment ends at any of Unicode's line ends, such as a carriage return by itself.
- A description's arithmetic is done in doubles, and the bounds are for the sizes that it gives.
- A size is from a micron to a kilometer, though a cone's end or a rounding may be 0. A rounding is
  at most half of the shortest side. A stretch is positive, and nested ones multiply to at most 10^12.
  Any argument may be up to 10^-9 beyond its range, since arithmetic rounds.
- Only the solids that the body or the cavity uses have their sizes checked.
- The boxes around the body and the cavity stay within a meter of the origin, so that their cells
  can be counted in 64 bits.
- Rounding adds up over turns of turns. Past about eight full circles in one chain, the bounds
  loosen, and then the box passes that meter. Turning each copy from the original avoids it.
- To protect the caller's memory and stack, a solid has at most 10,000 parts in 250 layers, and a
  formula nests at most 100 deep.
