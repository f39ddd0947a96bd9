// A faulty instrument: beams that disagree, and a depth or a tilt that's over its limit.
import server/scenarios { CommandResult }
import ./helpers {
  cells, due_east, due_north, example, example_east, four_beams, no_data, rejected, rotor, small,
  small_north, three_beams, velocity,
}

const sound = four_beams(due_north)
const disputed = rejected("beams_disagree")
const sound_profile = small.profile(rotor(due_north, 2, used: 3), [sound; 3])

// The first beam is stuck at 0.
const stuck_north = "0,0,-1,0"
const halved = velocity(0, 1, -0.289)
const halved_profile = small.profile(rotor(halved, 1, used: 3), [four_beams(halved); 3])

fn rejected_profile(reason: Str) -> Text { small.profile(no_data, [rejected(reason); 3]) }

test "a setup with no limits trusts the instrument" with scenarios {
  small.expect_profiles([(small.ping(cells(4, stuck_north), depth_m: 9999.0), halved_profile)])
}

test "a stuck beam costs the heights where it disagrees, and doesn't lower the average"
    with scenarios {
  small.screened_by(`"max_misfit_m_s":0.2`).expect_profiles([
    (small.ping(cells(4, small_north)), sound_profile),
    (small.ping(cells(4, stuck_north)), rejected_profile("beams_disagree")),
    (
      small.ping(cells(1, stuck_north) + cells(3, small_north)),
      small.profile(rotor(due_north, 2, used: 2, coverage: 0.804), [disputed, sound, sound]),
    ),
  ])
}

test "a misfit at the limit is kept" with scenarios {
  small.screened_by(`"max_misfit_m_s":0.25`).expect_profiles([
    (small.ping(cells(4, stuck_north)), halved_profile),
    (small.ping(cells(4, "-0.004,0,-1,0")), rejected_profile("beams_disagree")),
  ])
}

test "three good beams aren't checked for a misfit" with scenarios {
  disc = rotor(due_north, 2, used: 3, marked: 3)
  small.screened_by(`"max_misfit_m_s":0.001`).expect_profiles([
    (small.ping(cells(4, "null,0,-1,0")), small.profile(disc, [three_beams(due_north, 0); 3])),
    (
      small.ping(cells(4, stuck_north, "40,100,100,100")),
      small.profile(disc, [three_beams(due_north, 0, "weak_echo"); 3]),
    ),
  ])
}

const strict = example.screened_by(`"max_misfit_m_s":0.05`)

// The second beam is stuck at 0, or the fourth has no speed.
const stuck_east = "0,0,0,-0.684"
const patchy_east = "0,0.684,0,null"
const stuck_cells = cells(5, stuck_east) + cells(1, "0,0,0,null") + cells(6, stuck_east)

const four = four_beams(due_east)
const three = three_beams(due_east, 3)
const three_disputed = rejected("beams_disagree", [0, 1, 2]).replace("null", `"missing"`)

test "three beams aren't trusted in a ping whose beams mostly disagree" with scenarios {
  strict.expect_profiles([
    (
      strict.ping(stuck_cells),
      strict.profile(no_data, [disputed, disputed, three_disputed, disputed, disputed, disputed]),
    ),
    (
      strict.ping(cells(5, example_east) + cells(1, patchy_east) + cells(6, stuck_east)),
      strict.profile(rotor(due_east, 2, used: 2, coverage: 0.32), [
        four,
        four,
        three_disputed,
        disputed,
        disputed,
        disputed,
      ]),
    ),
  ])
}

test "three beams are kept if only one height disagrees, or as many agree" with scenarios {
  gap = cells(1, patchy_east)
  strict.expect_profiles([
    (
      strict.ping(
        cells(5, example_east) + gap + cells(1, example_east) + gap + cells(4, stuck_east)
      ),
      strict.profile(rotor(due_east, 2, used: 4, coverage: 0.968, marked: 2), [
        four,
        four,
        three,
        three,
        disputed,
        disputed,
      ]),
    ),
    (
      strict.ping(cells(10, patchy_east) + cells(2, stuck_east)),
      strict.profile(rotor(due_east, 2, used: 5, marked: 5), [
        three,
        three,
        three,
        three,
        three,
        disputed,
      ]),
    ),
  ])
}

test "a ping that leans too far is rejected before any other reason" with scenarios {
  (level, tilted) = (cells(4, small_north), rejected_profile("too_tilted"))
  small.screened_by(`"max_tilt_deg":15`).expect_profiles([
    (small.ping(cells(4, "0.5176,-0.4483,-1.4142,-0.4483"), pitch_deg: 15.0), sound_profile),
    (small.ping(level, pitch_deg: 12.0, roll_deg: -12.0, depth_m: 5.0), tilted),
    (small.ping(level, roll_deg: 180.0), tilted),
    (small.ping([], roll_deg: 16.0), tilted),
  ])
}

test "a ping that's too deep is rejected for that, however it leans" with scenarios {
  (level, deep) = (cells(4, small_north), rejected_profile("impossible_depth"))
  small.screened_by(`"max_tilt_deg":15,"max_depth_m":60`).expect_profiles([
    (small.ping(level, depth_m: 60.0), sound_profile),
    (small.ping(level, depth_m: 9999.0), deep),
    (small.ping(level, roll_deg: 80.0, depth_m: 9999.0), deep),
  ])
}

test "a depth or an angle that no ping may have is skipped, even under a limit" with scenarios {
  (line, message) = each(
    (small.ping([], depth_m: 11_000.5), `"depth_m": must be from 0 to 11000`),
    (small.ping([], pitch_deg: 91.0), `"pitch_deg": must be from -90 to 90`),
  )
  expect small.screened_by(`"max_tilt_deg":0,"max_depth_m":11000`).run([line])
    == CommandResult { exit_code: 1, stderr: "straighten: skipped line 1: {message}\n" }
}
