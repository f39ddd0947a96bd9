# Notes

## Open questions
- **Which instrument, and which file format?** SPEC.md names neither, so the input is JSON Lines, and
  the signs of the angles and speeds are the ones in README.md. Makers differ on these, and a wrong
  sign gives a believable but wrong flow. Check a converter against a known tide.
- **Is a rotor average from part of the rotor wanted?** One is given whenever any height in the rotor
  has a velocity, with the share of the rotor that it covers. The current is slower near the seabed,
  so a low coverage is biased, and the reader has to choose a cutoff.
- **How large may an "isolated" fish be?** These can be kept, so a school may get into a velocity:
  - a fast one that isn't loud and fills three cells of a beam, which looks like a layer of current;
  - one that's loud in three beams at once, or where no other beam has an echo;
  - beside rejected beams, one that's loud for five cells or more.

  The last two can still be spikes in speed. Stricter rules would also reject some real layers.
- **Should four beams that disagree be rejected?** They aren't, since SPEC.md doesn't ask for it. A
  beam that's stuck at 0 with a normal echo turns 2 m/s into 1 m/s, as `four_beams` with a coverage of
  1. The usual cure is a limit on the "error velocity", which needs a threshold and a new reason.
- **Is a beam that's loud along its whole length bad, or are the others dim?** It's rejected as
  `spike`, though that isn't isolated. So echoes of 65, 65, 100 and 100 in every cell, with a
  `spike_echo` of 30, give no velocity at all. Allowing for each beam's usual loudness would save the
  data from a fouled head, but would let a noisy beam in. For now, raise `spike_echo`.
- **Should coverage count the water between heights?** A height stands for its whole step, though only
  the cells at that height are used. With 4 m steps, a rotor whose top is 0.5 m out of the water can
  have a coverage of 1. The alternative is to average the rotor cell by cell, whatever is reported.
- **Should an unlikely depth or tilt be refused?** Both are trusted. A `depth_m` of 9999 lets the
  surface's echo into the velocities, and an instrument that has rolled by 80° still gives some.

## Rules that must always hold
1. A velocity is never made from fewer than three good beams, and three good beams always give one.
2. A velocity made from three beams is marked, and no other is.
3. A weak echo, a fish or a reading too near the surface never gets into a velocity.
4. A rejected reading never counts as zero in an average.
5. Every height appears exactly once in each profile, with a value or a reason.
6. However the instrument leans or faces, the same current gives the same east, north and up.

## Other rules
- A beam is good at a height if the cell that it crosses that height in is good. Its speed is
  interpolated toward the next nearest cell only if that's good too. Gaps are never filled in.
- Four beams are fitted by least squares, and aren't rejected for disagreeing.
- A rejected height gives its beams' commonest reason. A tie goes to the first in README.md's table.
- Each ping is judged alone, so spikes are found across beams and cells, and not across time.
- An excess over a spike threshold or the surface's limit is put down to rounding, and ignored, if it's
  at most 1e-14 of the larger value compared.
- There's no limit on tilt, but a beam that points level or downward is out of range.
- Coverage is rounded down, so 1.000 means that every height in the disc has a velocity.
- Distances and heights are at most 11,000 m. Blank lines are ignored. A setup with an unknown field
  is refused.
