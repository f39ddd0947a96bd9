# Notes

## Open questions
- **Which instrument, and which file format?** SPEC.md names neither, so the input is JSON Lines, and
  the signs of the angles and speeds are the ones in README.md. Makers differ on these, and a wrong
  sign gives a believable but wrong flow. Check a converter against a known tide.
- **Is a rotor average from part of the rotor wanted?** One is given whenever any height in the rotor
  has a velocity, with the share of the rotor that it covers. The current is slower near the seabed,
  so a low coverage is biased, and the reader has to choose a cutoff.
- **How large may an "isolated" fish be?** Beside rejected beams, a loud run of five cells or more
  looks like a good beam beside blocked ones, so its middle is kept. So is an echo that's loud in three
  beams at once, or that has fewer than two others to compare with. Any of them can still be a spike
  in speed. A school of fish may therefore get into a velocity.

## Rules that must always hold
1. A velocity is never made from fewer than three good beams, and three good beams always give one.
2. A velocity made from three beams is marked, and no other is.
3. A weak echo, a fish or a reading too near the surface never gets into a velocity.
4. A rejected reading never counts as zero in an average.
5. Every height appears exactly once in each profile, with a value or a reason.
6. However the instrument leans or faces, the same current gives the same east, north and up.

## Other rules
- A beam is good at a height if the cell that it crosses that height in is good. Its speed is
  interpolated toward the next nearest cell only if that's good too. Gaps are never filled in.
- Four beams are fitted by least squares, and aren't rejected for disagreeing.
- A rejected height gives its beams' commonest reason. A tie goes to the first in README.md's table.
- Each ping is judged alone, so spikes are found across beams and cells, and not across time.
- An excess over a spike threshold or the surface's limit is put down to rounding, and ignored, if it's
  at most 1e-14 of the larger value compared.
- There's no limit on tilt, but a beam that points level or downward is out of range.
- Coverage is rounded down, so 1.000 means the whole disc.
- Distances and heights are at most 11,000 m. Blank lines are ignored. A setup with an unknown field
  is refused.
