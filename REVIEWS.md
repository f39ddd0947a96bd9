# Reviews

## 2027-01-08, at 039fdad

One bug, which is minor: a panic on a time that no real clock is likely to write.

### Tried
- A separate model, written outside Stet, against 11,760 random pings and their 5,373 summaries, in 392
  setups. They had uneven heads, any attitude, offsets, all three limits, filling, readings at the
  thresholds, 0 to 30 cells and clocks that jump back. All agreed, and so did the 23 given cases.
- The edges of the depth, tilt and surface limits, dropouts beside each kind of rejected reading, 40 odd
  times, and wrong setups and options.
- Odd text: a byte order mark, CRLF, bad UTF-8, NaN, repeated fields, a ping inside a ping and a 200 MB line.
- Files that were cut short, linked, or replaced during a run; a live feed; a slow reader; a full disk; and
  the program's own output as its input.
- 100,000 pings in one summary (4 s), 500,000 patchy cells (1 s) and 11 million heights (14 s).

### Bug: a leap second just before the year 0000 panics, and loses the pings around it

    { cat example/flood.jsonl
      echo '{"time":"0000-01-01T00:59:60+01:00","heading_deg":0,"pitch_deg":0,"roll_deg":0,"depth_m":22,"cells":[]}'
      cat example/flood.jsonl
    } | tmp/main --setup example/setup.json --period 600

**Right answer:** line 5 is reported and skipped, one summary has the other 8 pings, and the exit code is 1.
In UTC that time is before the year 0000, which NOTES.md rules out, and README.md says that such a line is
skipped. That's what `00:59:59+01:00` gives.

**What it did:** it stopped with `Where at src/period.stet:31 (not a valid Second)` and 101, and wrote no
summary, against NOTES.md's rule 9.

At the other end, `9999-12-31T23:59:60Z` is skipped, though NOTES.md puts it in that day's last period.

### For the owner to decide
These follow the written rules, so they aren't counted as bugs, but each could hurt a user. Those with
figures use example/setup.json and a level ping in 30 m of water, with a `heading_deg` of 17 and 12 cells of
`{"speed_m_s":[0,0.684,0,-0.684],"echo":[90,90,90,90]}`. That's 2 m/s to the east. Cells and beams are counted
from 1.

1. **Should a beam that disagrees at every other height be trusted in a `three_beams` velocity?** Set beam 2
   to 0 throughout, `max_misfit_m_s` to 0.05, and beam 4's speed to `null` in cell 6. Every height is
   `beams_disagree` except 12 m, so the rotor is `averaged` at **0.000 m/s**, with a coverage of 0.358.
2. **Should small, quiet fish that are close together be rejected?** With beam 2 at 3 m/s in cells 4, 6 and 8,
   the middle one is kept, and the rotor has 2.687 m/s with a coverage of 1. In cells 5, 6 and 8, it has
   3.215. SPEC.md's "isolated" spikes could be read to include these.
3. **Should a small fish be able to outvote the water in a short beam?** At a depth of 10 m, three cells are
   usable. With beam 2 at 3 m/s in cells 1 and 2, the fish is kept and the water is the spike, so 4 m has
   5.386 m/s east as `four_beams`. At a depth of 8 m, a fish in cell 1 alone gives 4.339.
4. **Should filling bridge a school?** The large fish that README.md names are kept: beam 2 at 3 m/s in cells
   5 to 7 gives the rotor 3.514 m/s. In cells 3 to 9, with a `null` in cell 6, it gives 3.976, and
   `fill_dropouts` raises that to 5.190.
5. **Should a velocity with no measured beam be marked?** With `fill_dropouts`, and all of cell 6's speeds
   `null` with echoes of 5, 12 m is `four_beams`. The ticket asks for this, but it looks more trustworthy
   than three measured beams do.
6. **Should stopping a live feed write the open period?** With `--period`, Ctrl-C or SIGTERM loses that
   period's pings with no message, which may be a day's worth.
7. **Should the limits have defaults, and the rotor a least coverage?** Without them, beam 2 stuck at 0 gives
   1.000 m/s with a coverage of 1, and a depth of 9999 or a roll of 60° is believed. At a depth of 6 m, the
   rotor is `averaged` with a coverage of 0.031, from the 4 m height alone, which is below the disc.

NOTES.md's open question still stands. A lone dropout beside a rejected reading isn't filled, as it says.

## 2027-01-08, at da45fde

A second review, of what the one above didn't try. **No new bug.** The code hasn't changed, and the panic
above still happens.

### Tried
- Pings built from a known, sheared flow, in place of a model of the rules. They had 142 heads, including
  narrow ones and ones with a vertical beam, a pitch and a roll of up to 40°, and often a dead beam. All 220,439
  velocities between cell centres were within 0.0005 m/s. Beams at 20 m/s either way caused no panic.
- 29,250 loud fish of one to six cells, in one or two beams, at every distance, beside every mix of good,
  weak, missing and impossible beams. With even echoes, only those that README.md names got into a velocity.
- 13,731 altered times against a separate parser, with fractions of up to 59 digits. All agreed.
- 420 setups with an odd or extreme number, every Unicode character in `time`, and unknown fields that were
  huge, or nested 100,000 deep.
- Odd file names, a named pipe, a folder, closed and non-blocking streams, a byte at a time, a lost or slow
  standard error, a file size limit, `nohup`, and stopping and resuming a run.
- A million lines, as profiles, as summaries and as skipped lines. Memory stayed at 1 MB, and none took over 20 s.

### For the owner to decide
These follow the written rules too, and are numbered on from those above. They use the same setup and 2 m/s
ping. The first four happen even with a `max_misfit_m_s` of 0.05, a `max_depth_m` of 60 and a `max_tilt_deg` of 15.

8. **Should the surface's own echo be recognized?** Only `depth_m` and the margin place the surface. Give cells
   8 to 12 speeds of 0 and echoes of 210. At a depth of 18 m they're rejected, but at 20 m the 16 m height is
   `four_beams` at 0.612 m/s. The rotor falls to **1.586 m/s**, while its coverage rises from 0.679 to 0.968.
   With the default margin of 0, a depth of 18.6 m does the same, so a wave or a drifting sensor could.
9. **Should a summary's rotor show how many pings it lost?** Put a 1 m/s ping in one period with a 3 m/s one
   that has a roll of 20°. The rotor has 1.000 m/s with a coverage of 1, and only each height's `good_pings`
   shows the loss. Losses that go with the flow bias the mean. Over a day of 144 pings, with a depth of
   18 + 6 cos(t) m and a speed of 2 - cos(t) m/s, 12 m is `averaged` at 1.539 m/s where the true mean is 2.
10. **Should the setup be able to name an instrument's codes for no reading?** A ping whose speeds are all
    -9.99 is `four_beams`, with a horizontal speed of **0.000** and an `up_m_s` of -10.631. Among nine good
    pings it counts as zero, and gives a mean of 1.800. A heading of -327.68 or -99.9 is believed too.
11. **Should a one-cell, loud fish in two beams be rejected when a third beam is dead?** Make beam 1 `null`
    throughout, and let the other echoes fall by 5 a cell from 170. Make cell 6
    `{"speed_m_s":[null,1.384,0.7,-0.684],"echo":[null,180,180,145]}`. The fish is kept, and the rotor has
    2.231 m/s with a coverage of 1. If the dead beam's echo is stuck at 255, it's kept even among echoes of 90.
    README.md's Limitations name neither case.
12. **Should a rotor that's partly in the air lose coverage?** README.md names this gap. With 0.5 m cells, 40 of
    them, no margin, a 10 m rotor at 9 m and a depth of 13 m, its top metre is dry and the coverage is 1.
13. **Should `turbulence` leave out the tide's own change?** README.md names this too. A perfectly smooth
    tide that peaks at 3 m/s gives 0.578 in the ten minutes after slack water.
14. **Which cell should a height belong to if it's on the edge between two?** Rounding decides, for a level
    ping. Use 1 m steps, and 30 cells that are 1 m tall: a `first_cell_m` of 2.021937767704233 and a
    `cell_size_m` of 1.064177772475912. Weak echoes in cell 3 then cost no height, and in cell 15 they cost two.
