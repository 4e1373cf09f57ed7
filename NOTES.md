# Notes

## Open questions
None.

## Rules that must always hold
1. My bottle is called large enough only when its lower capacity bound covers the perfume and its
   air space. Ranges are approved only if every bottle within them holds that much, however narrow
   the stretch of values at which one leaks, is sealed or isn't a bottle at all.
2. The true capacity, glass volume and fill height are never outside their bounds, for one bottle or
   for any within my ranges. So one that's called too small really is, however narrow its neck.
3. Inside, outside and undecided cells add up exactly to the whole grid.
4. A larger work budget never widens a bound, and never takes back a verdict.
5. Room is never promised as capacity if perfume would leak out of it, if it's above my fill limit,
   or if it's sealed off from the open air. Sealed room never lowers my fill line either. So a bottle
   that nothing can be poured into is never approved, alone or within ranges.
6. A mistake in my description or my dimensions is reported, and never crashes my modeling program.

## Other rules
- A budget is at least 1, and is rounded down to a power of two. For ranges it's for the whole call,
  and `work` counts all that each measurement was allowed.
- The perfume is at least a microliter, and the air space isn't negative.
- A fill height ignores the meniscus.
- A passage counts however narrow or bent it is, and even if it rises above the brim or the fill limit.
  Two chambers that each have a mouth both count, and so does a pocket that would trap air. Parts of
  the cavity that only touch along an edge or at a point aren't joined.
- A sealed bubble in the cavity is neither room nor glass, and its cells are still the cavity's.
- A hollow in the body is only a mouth if it leads to the open air without passing through the body, by
  however winding a vent. So it's closed even if the cavity of an open bottle reaches it, and a chamber
  beyond it isn't promised.
- The brim is the lowest opening of any part of the cavity, even a stray piece outside the body, or
  one that only reaches the outside along an edge or at a point. A cavity with no opening has its
  brim at the top of its grid.
- A fill limit may be any number, and one at or below the cavity's floor leaves no capacity. It doesn't
  change the glass, the brim, the height of the perfume or the counts of cells, and the stopper seals no
  opening. Within ranges, each bottle has the limit that its own dimensions give.
- A wall of no thickness is a leak, but a crack or a film under 0.1 nm is taken not to exist.
- Parts of a body may meet on flat faces, in any order, with up to six different surfaces through
  one point.
- Besides the cases in README.md, a bottle may stay undecided at any budget if:
  - it needs no more than the micron's depth of room that a limit on its floor may leave in the upper
    bound;
  - it has a flat, upright wall of no thickness;
  - its only way to the open air is along an edge or at a point, or by a vent that's cut exactly to a
    curved face of the body;
  - curved parts of its cavity only touch, along a line, at a point or on a face;
  - parts of its body only touch along a curved face within the cavity, or more than six surfaces meet
    there, so that it can't be shown to be sealed.
- Of the numbers that are never used, the first is reported, if compiling finds no other mistake.
  Dimensions and solids may be left unused.
- A comment ends at any of Unicode's line ends, such as a carriage return by itself.
- A description's arithmetic is done in doubles, and the bounds are for the sizes that it gives.
- A size is from a micron to a kilometer, though a cone's end or a rounding may be 0. A rounding is
  at most half of the shortest side. A stretch is positive, and nested ones multiply to at most 10^12.
  Any argument may be up to 10^-9 beyond its range, since arithmetic rounds.
- Only the solids that the body or the cavity uses have their sizes checked.
- The boxes around the body and the cavity stay within a meter of the origin, so that their cells
  can be counted in 64 bits.
- Rounding adds up over turns of turns. Past about eight full circles in one chain, the bounds
  loosen, and then the box passes that meter. Turning each copy from the original avoids it.
- To protect the caller's memory and stack, a solid has at most 10,000 parts in 250 layers, and a
  formula nests at most 100 deep.
- A dimension has at most one setting or range, even if two would agree.
- A range is refused if its ends are reversed, aren't numbers or go beyond its slider's.
- Values within ranges that give no bottle are thrown at the end of the mistake's message, as in
  `…, with t=0.015625`, unless a bottle was found to be too small first. Until mistakes are ruled out,
  and at budgets under 256, the bounds only say that each bottle is within a meter of the origin.
- The bottle that's named as too small is the first that's found, and needn't be the smallest.
- The gauge refuses a range with three dots, such as `0...5`, since either end could own the third.
