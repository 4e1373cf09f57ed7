# Notes

## Open questions
None.

## Rules that must always hold
1. My bottle is called large enough only when its lower capacity bound covers the perfume and its
   air space.
2. The true capacity, glass volume and fill height are never outside their bounds, so a bottle
   that holds enough is never called too small for having a narrow neck.
3. Inside, outside and undecided cells add up exactly to the whole grid.
4. A larger work budget never widens a bound, and never takes back a verdict.
5. Room that perfume would leak out of is never promised as capacity.
6. A mistake in my description or my dimensions is reported, and never crashes my modeling program.
7. Room that's sealed off from the open air is never promised as capacity, and never lowers my fill
   line. So a bottle that nothing can be poured into is never approved, alone or within ranges.
8. Ranges are approved only if every bottle within them holds the perfume and its air space, however
   narrow the stretch of values at which one leaks, is sealed or isn't a bottle at all.
9. No bottle within my ranges has a true value outside their bounds, and one that's named as too small
   really is.
10. Room above my fill limit is never promised as capacity, for one bottle or for ranges.

## Other rules
- A fill height is given only once the perfume alone is sure to fit. It ignores the meniscus.
- A bottle whose capacity is exactly what's needed stays undecided, whatever the budget.
- A fill limit may be any number. One that's above the brim changes nothing, and a leak below it still
  ends the capacity there.
- The stopper neither seals an opening nor blocks a passage. So room below the limit counts even if
  its only passage rises above the limit.
- A limit that's right on the cavity's floor may leave a micron's depth of room in the upper capacity
  bound, since bounds are rounded outward. Asking for no more than that may stay undecided.
- A budget is from 1 to 16,777,216, which limits a call's memory. It's rounded down to a power of two.
- The perfume is at least a microliter, and the air space isn't negative.
- A cavity with no opening has its brim at the top of its grid.
- The brim is the lowest opening of any part of the cavity, so a stray piece outside the body lowers it.
- A cavity that only reaches the outside along an edge or at a point has its brim there. But if that's
  its only opening, it may stay undecided.
- A bottle may stay undecided if curved parts of its cavity only touch, along a line, at a point or on
  a face. So it may if its only vent is cut exactly to a curved face of the body.
- A hollow in the body is closed even if the cavity of an open bottle reaches it, so a chamber beyond
  it isn't promised. If one only reaches the open air along an edge or at a point, a bottle with no
  other mouth may stay undecided.
- A passage, a vent or a film that's under a few microns, the size of the grid's cells, may never be
  decided.
- A wall of no thickness is a leak. If it's flat and upright, the bottle may stay undecided, and not
  be called too small. A crack or a film under 0.1 nm is taken not to exist.
- Parts of a body may meet on flat faces, in any order, with up to six different surfaces through
  one point. If more meet within the cavity, or parts only touch there along a curved face, the
  bottle can't be shown to be sealed, and stays undecided.
- A comment ends at any of Unicode's line ends, such as a carriage return by itself.
- A description's arithmetic is done in doubles, and the bounds are for the sizes that it gives.
- A size is from a micron to a kilometer, though a cone's end or a rounding may be 0. A rounding is
  at most half of the shortest side. A stretch is positive, and nested ones multiply to at most 10^12.
  Any argument may be up to 10^-9 beyond its range, since arithmetic rounds.
- Only the solids that the body or the cavity uses have their sizes checked.
- The boxes around the body and the cavity stay within a meter of the origin, so that their cells
  can be counted in 64 bits.
- Rounding adds up over turns of turns. Past about eight full circles in one chain, the bounds
  loosen, and then the box passes that meter. Turning each copy from the original avoids it.
- To protect the caller's memory and stack, a solid has at most 10,000 parts in 250 layers, and a
  formula nests at most 100 deep.
- A dimension has at most one setting or range, even if two would agree.
- The bottle that's named as too small is the first that's found, and needn't be the smallest.
- The gauge refuses a range with three dots, such as `0...5`, since either end could own the third.
