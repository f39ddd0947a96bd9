# Notes

## Rules that must always hold
1. A height has a velocity exactly when three or four of its beams are good, and is marked exactly when
   three are. With a misfit limit, four beams that disagree by more than it aren't good. Nor are three, if
   at least two of the profile's heights disagree and fewer agree, counting those outside the rotor too.
2. A weak echo, a fish that README.md's spike rules describe, a reading too near the surface or the code for
   no reading never gets into a velocity, even by interpolation, and whatever the echo offsets are.
3. A dropout is filled only with `fill_dropouts`, and only between two readings that screening kept. So a
   run of dropouts is never filled, and nor is one beside a rejected reading or at an end of its beam.
4. A rejected reading never counts as zero in an average or any other figure, over time or across the
   rotor.
5. Every height appears exactly once in each profile and each summary, with a value or a reason. A
   summary also shows where three beams were used.
6. However the instrument leans or faces, the same current gives the same east, north and up.
7. A ping that's over the depth or tilt limit gives no velocity.
8. With `--period`, every ping that's read and not skipped counts in exactly one summary, whose period
   holds its time, even after Ctrl-C, SIGTERM or a failed read. Memory doesn't grow with the number of pings.

## Other rules
- A setup with an unknown field is refused. A field that has no value by default, such as a limit, may be
  `null`, which is the same as leaving it out. Any other `null` is refused.
- Distances and heights are at most 11,000 m.
- Blank lines are ignored.
- `no_reading_m_s` is compared exactly, and only with recorded speeds, so a speed that's worked out and
  happens to equal it is good.
- An excess over a spike threshold, `surface_rise` or the surface's limit is put down to rounding, and
  ignored, if it's at most 1e-14 of the largest number compared. Two beams' echo offsets are among those
  if they differ.
- A beam that points level or downward is out of range.
- Four beams are fitted by least squares.
- A profile's rejected height gives its beams' commonest reason. A tie goes to the first in README.md's table.
- With `--period`, a time has a capital `T`, and ends in a capital `Z` or an offset with a colon and
  minutes. In UTC, it's in the years 0000 to 9999.
- A leap second, 23:59:60 UTC on June 30 or December 31, counts in that day's last period, if that day
  is in those years. Any other 60th second isn't a real time.
- A skipped line doesn't end a period, whatever its time.
- At Ctrl-C or SIGTERM, a file is left after the ping in hand. Every whole line that was already taken
  from a pipe or a terminal still counts. A signal that was ignored at startup stays ignored.
- A tie in `turbulence` or `power_speed_m_s` goes to even, as a mean's does.
