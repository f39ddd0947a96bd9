# Reviews

## 2027-01-08, at 039fdad

One bug, which is minor: a panic on a time that no real clock is likely to write.

### Tried
- A separate model, written outside Stet, against 11,760 random pings and their 5,373 summaries, in 392
  setups. They had uneven heads, any attitude, offsets, all three limits, filling, readings at the
  thresholds, 0 to 30 cells and clocks that jump back. All agreed, and so did the 23 given cases.
- The edges of the depth, tilt and surface limits, dropouts beside each kind of rejected reading, 40 odd
  times, and wrong setups and options.
- Odd text: a byte order mark, CRLF, bad UTF-8, NaN, repeated fields, a ping inside a ping and a 200 MB line.
- Files that were cut short, linked, or replaced during a run; a live feed; a slow reader; a full disk; and
  the program's own output as its input.
- 100,000 pings in one summary (4 s), 500,000 patchy cells (1 s) and 11 million heights (14 s).

### Bug: a leap second just before the year 0000 panics, and loses the pings around it

    { cat example/flood.jsonl
      echo '{"time":"0000-01-01T00:59:60+01:00","heading_deg":0,"pitch_deg":0,"roll_deg":0,"depth_m":22,"cells":[]}'
      cat example/flood.jsonl
    } | tmp/main --setup example/setup.json --period 600

**Right answer:** line 5 is reported and skipped, one summary has the other 8 pings, and the exit code is 1.
In UTC that time is before the year 0000, which NOTES.md rules out, and README.md says that such a line is
skipped. That's what `00:59:59+01:00` gives.

**What it did:** it stopped with `Where at src/period.stet:31 (not a valid Second)` and 101, and wrote no
summary, against NOTES.md's rule 9.

At the other end, `9999-12-31T23:59:60Z` is skipped, though NOTES.md puts it in that day's last period.

### For the owner to decide
These follow the written rules, so they aren't counted as bugs, but each could hurt a user. Those with
figures use example/setup.json and a level ping in 30 m of water, with a `heading_deg` of 17 and 12 cells of
`{"speed_m_s":[0,0.684,0,-0.684],"echo":[90,90,90,90]}`. That's 2 m/s to the east. Cells and beams are counted
from 1.

1. **Should a beam that disagrees at every other height be trusted in a `three_beams` velocity?** Set beam 2
   to 0 throughout, `max_misfit_m_s` to 0.05, and beam 4's speed to `null` in cell 6. Every height is
   `beams_disagree` except 12 m, so the rotor is `averaged` at **0.000 m/s**, with a coverage of 0.358.
2. **Should small, quiet fish that are close together be rejected?** With beam 2 at 3 m/s in cells 4, 6 and 8,
   the middle one is kept, and the rotor has 2.687 m/s with a coverage of 1. In cells 5, 6 and 8, it has
   3.215. SPEC.md's "isolated" spikes could be read to include these.
3. **Should a small fish be able to outvote the water in a short beam?** At a depth of 10 m, three cells are
   usable. With beam 2 at 3 m/s in cells 1 and 2, the fish is kept and the water is the spike, so 4 m has
   5.386 m/s east as `four_beams`. At a depth of 8 m, a fish in cell 1 alone gives 4.339.
4. **Should filling bridge a school?** The large fish that README.md names are kept: beam 2 at 3 m/s in cells
   5 to 7 gives the rotor 3.514 m/s. In cells 3 to 9, with a `null` in cell 6, it gives 3.976, and
   `fill_dropouts` raises that to 5.190.
5. **Should a velocity with no measured beam be marked?** With `fill_dropouts`, and all of cell 6's speeds
   `null` with echoes of 5, 12 m is `four_beams`. The ticket asks for this, but it looks more trustworthy
   than three measured beams do.
6. **Should stopping a live feed write the open period?** With `--period`, Ctrl-C or SIGTERM loses that
   period's pings with no message, which may be a day's worth.
7. **Should the limits have defaults, and the rotor a least coverage?** Without them, beam 2 stuck at 0 gives
   1.000 m/s with a coverage of 1, and a depth of 9999 or a roll of 60° is believed. At a depth of 6 m, the
   rotor is `averaged` with a coverage of 0.031, from the 4 m height alone, which is below the disc.

NOTES.md's open question still stands. A lone dropout beside a rejected reading isn't filled, as it says.
