# Notes

## Open questions
- Should SIGHUP write the open period too? Only Ctrl-C and SIGTERM were asked for, so closing the terminal
  of a live feed still loses it.
- Should a stop give up on a reader that's stuck? That would lose pings, against rule 9, so it waits. Only a
  second Ctrl-C, or another signal such as SIGKILL, ends it sooner. A second SIGTERM doesn't.

## Rules that must always hold
1. A velocity is never made from fewer than three good beams, and three good beams always give one. Those
   that rule 7 rejects aren't good.
2. A velocity made from three beams is marked, and no other is.
3. A weak echo, a fish that README.md's spike rules describe or a reading too near the surface, by the
   depth or by `surface_rise`, never gets into a velocity, even by interpolation. Nor does the code for
   no reading. No echo offset lets a weak echo in, and no dropout is filled beside a rejected reading.
4. A rejected reading never counts as zero in an average or any other figure, over time or across the
   rotor.
5. Every height appears exactly once in each profile and each summary, with a value or a reason. A
   summary also shows where three beams were used.
6. However the instrument leans or faces, the same current gives the same east, north and up.
7. With a misfit limit, no velocity comes from four beams that disagree by more than it. Nor does one
   come from three, if at least two of the profile's heights disagree and fewer agree.
8. A ping that's over the depth or tilt limit gives no velocity, and still lists every height.
9. With `--period`, every ping that's read and not skipped counts in exactly one summary, whose period
   holds its time, even after Ctrl-C or SIGTERM. Memory doesn't grow with the number of pings.
10. Nothing is filled without `fill_dropouts`. Two or more dropouts in a row in one beam are never filled,
    and nor is one in the first or last cell.

## Other rules
- A beam is good at a height if the cell that it crosses that height in is good. Its speed is
  interpolated toward the next nearest cell only if that's good too.
- With `fill_dropouts`, a dropout between two readings that screening kept takes their mean speed, and is
  a good reading in all of these rules. Its own echo may be weak or loud, since nothing of its own is
  used. A dropout that isn't filled keeps its reason.
- A `fill_dropouts` of `null` is refused. For a limit, `surface_rise` or `no_reading_m_s`, it's the same as
  leaving the field out.
- `no_reading_m_s` is compared exactly, and only with recorded speeds, so a filled or interpolated speed
  that happens to equal it is good.
- Four beams are fitted by least squares. They're rejected for disagreeing only under a misfit limit.
- A misfit, a depth or a tilt is over its limit from a millionth of a m/s, a metre or a degree above
  it, whatever the limit's size.
- Every reported height counts toward rule 7, whether or not it's in the rotor.
- A rejected height gives its beams' commonest reason. A tie goes to the first in README.md's table.
- Each ping is judged alone, so spikes are found across beams and cells, and not across time.
- Only `depth_m` makes a height `above_surface`, whatever `surface_rise` finds.
- An excess over a spike threshold, `surface_rise` or the surface's limit is put down to rounding, and
  ignored, if it's at most 1e-14 of the largest number compared. Two beams' echo offsets are among those
  if they differ.
- Even at a tilt that's allowed, a beam that points level or downward is out of range.
- Coverage is rounded down, so 1.000 means that every height in the disc has a velocity.
- Distances and heights are at most 11,000 m. Blank lines are ignored. A setup with an unknown field
  is refused.
- With `--period`, a time has a capital `T`, and ends in a capital `Z` or an offset with a colon and
  minutes. In UTC, it's in the years 0000 to 9999.
- A leap second, 23:59:60 UTC on June 30 or December 31, counts in that day's last period, if that day
  is in those years. Any other 60th second isn't a real time.
- A skipped line doesn't end a period, whatever its time.
- If the input can't be read to its end, the pings that were read still get their summary.
- At Ctrl-C or SIGTERM, a file is left after the ping in hand. Every whole line that was already taken
  from a pipe or a terminal still counts. A signal that was ignored at startup stays ignored.
- A tie in `turbulence` or `power_speed_m_s` goes to even, as a mean's does.
