# Notes

## Open questions
None.

## Rules that must always hold
1. My bottle is called large enough only when its lower capacity bound covers the perfume and its
   air space. Ranges are approved only if every bottle within them holds that much, however narrow
   the stretch of values at which one leaks, is sealed or isn't a bottle at all.
2. The true capacity, glass volume and fill height are never outside their bounds, for one bottle or
   for any within my ranges. So one that's called too small really is, however narrow its neck.
3. Inside, outside and undecided cells add up exactly to the whole grid.
4. A larger work budget never widens a bound, and never takes back a verdict.
5. Room is never promised as capacity if perfume would leak out of it, if it's above my fill limit,
   or if it's sealed off from the open air. Sealed room never lowers my fill line either. So a bottle
   that nothing can be poured into is never approved, alone or within ranges.
6. A mistake in my description or my dimensions is reported, and never crashes my modeling program.

## Other rules
- A fill height is given only once the perfume alone is sure to fit. It ignores the meniscus.
- A fill limit may be any number. The stopper neither seals an opening nor blocks a passage, so room
  below the limit counts even if its only passage rises above the limit.
- A budget is from 1 to 16,777,216, which limits a call's memory. It's rounded down to a power of two.
- The perfume is at least a microliter, and the air space isn't negative.
- The brim is the lowest opening of any part of the cavity, even a stray piece outside the body, or
  one that only reaches the outside along an edge or at a point. A cavity with no opening has its
  brim at the top of its grid.
- A hollow in the body is closed even if the cavity of an open bottle reaches it, so a chamber beyond
  it isn't promised.
- A wall of no thickness is a leak, but a crack or a film under 0.1 nm is taken not to exist.
- Parts of a body may meet on flat faces, in any order, with up to six different surfaces through
  one point.
- A bottle may stay undecided at any budget if its verdict hangs on something that has no size, or
  is under a few microns, the size of the grid's cells. That covers:
  - a capacity that's exactly what's needed, which always stays undecided;
  - the micron's depth of room that a limit on the cavity's floor may leave in the upper bound;
  - a passage, a vent or a film that's so thin, and a flat, upright wall of no thickness;
  - a cavity or a hollow whose only way to the open air is along an edge or at a point;
  - curved parts of the cavity that only touch, and a vent that's cut exactly to a curved face;
  - parts of the body that only touch along a curved face within the cavity, or have more than six
    surfaces through a point there. Such a bottle can't be shown to be sealed.
- A comment ends at any of Unicode's line ends, such as a carriage return by itself.
- A description's arithmetic is done in doubles, and the bounds are for the sizes that it gives.
- A size is from a micron to a kilometer, though a cone's end or a rounding may be 0. A rounding is
  at most half of the shortest side. A stretch is positive, and nested ones multiply to at most 10^12.
  Any argument may be up to 10^-9 beyond its range, since arithmetic rounds.
- Only the solids that the body or the cavity uses have their sizes checked.
- The boxes around the body and the cavity stay within a meter of the origin, so that their cells
  can be counted in 64 bits.
- Rounding adds up over turns of turns. Past about eight full circles in one chain, the bounds
  loosen, and then the box passes that meter. Turning each copy from the original avoids it.
- To protect the caller's memory and stack, a solid has at most 10,000 parts in 250 layers, and a
  formula nests at most 100 deep.
- A dimension has at most one setting or range, even if two would agree.
- The bottle that's named as too small is the first that's found, and needn't be the smallest.
- The gauge refuses a range with three dots, such as `0...5`, since either end could own the third.
