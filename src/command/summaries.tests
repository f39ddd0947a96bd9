// With --period: what a summary holds, and which pings count in it.
import server/scenarios { CommandResult }
import ./helpers {
  Thousandths, cells, due_east, example, example_east, mean, mean_rotor, mean_row, no_data, noon,
  rejected_row, small, velocity,
}

// At the small site, these speeds are those of a flow to the north at 1, 2, 3 and 4 m/s.
const one = "0.5,0,-0.5,0"
const two = "1,0,-1,0"
const three = "1.5,0,-1.5,0"
const four = "2,0,-2,0"

fn northward(speed: Thousandths) -> Text { mean(velocity(0, speed), speed, "0.0") }

const eastward = mean(due_east, 2, "90.0")

test "each period with pings gives a summary" with scenarios {
  pings = [
    small.ping(cells(4, one), "2027-01-08T12:00:00Z"),
    small.ping(cells(4, three), "2027-01-08T12:09:59.999Z"),
    small.ping(cells(4, "-2,1.5,2,-1.5"), "2027-01-08T12:10:00Z"),
    small.ping(cells(4, two), "2027-01-08T13:04:00Z"),
    small.ping(cells(4, "1.5005,0,-1.5005,0"), "2027-01-08T13:04:00Z"),
  ]
  expect small.run(pings, "--period 600") == CommandResult {
    stdout: small.even_summary("2027-01-08T12:00:00Z", 2, northward(2), 2.41, "0.500")
      + small.even_summary("2027-01-08T12:10:00Z", 1, mean(velocity(3, -4), 5, "143.1"), 5)
      + small.even_summary("2027-01-08T13:00:00Z", 2, northward(2.5), 2.597, "0.200"),
  }
}

test "no pings give no summary" with scenarios {
  expect small.run([], "--period 600") == CommandResult {}
}

test "a turning tide and slack water have no direction" with scenarios {
  turning = mean(velocity(0, 0), 2, "null")
  slack = mean(velocity(0, 0), 0, "null")
  nearly_north = mean(velocity(-0.001, 2), 2, "0.0")
  veering = mean(velocity(-1, -1), 2, "225.0")
  pings = [
    small.ping(cells(4, two), "2027-01-08T12:00:10Z"),
    small.ping(cells(4, "-1,0,1,0"), "2027-01-08T12:00:20Z"),
    small.ping(cells(4, "0,0,0,0"), "2027-01-08T12:01:00Z"),
    small.ping(cells(4, "0,0,0,0"), "2027-01-08T12:01:01Z"),
    small.ping(cells(4, "1,-0.0005,-1,0.0005"), "2027-01-08T12:02:00Z"),
    small.ping(cells(4, "0,-1,0,1"), "2027-01-08T12:03:00Z"),
    small.ping(cells(4, "-1,0,1,0"), "2027-01-08T12:03:01Z"),
  ]
  expect small.run(pings, "--period 60") == CommandResult {
    stdout: small.even_summary("2027-01-08T12:00:00Z", 2, turning, 2, "0.000")
      + small.even_summary("2027-01-08T12:01:00Z", 2, slack, 0)
      + small.even_summary("2027-01-08T12:02:00Z", 1, nearly_north, 2)
      + small.even_summary("2027-01-08T12:03:00Z", 2, veering, 2, "0.000"),
  }
}

const faint = "40,40,40,40"

// All are good at 2 m, the first two at 4 m and the first at 6 m.
const patchy_pings: List<Text> = [
  small.ping(
    cells(1, "0.5,null,-0.5,0") + cells(1, one) + cells(1, "0.5,0,-0.5,null") + cells(1, one)
  ),
  small.ping(cells(2, two) + cells(1, two, faint) + cells(1, two), "2027-01-08T12:01:00Z"),
  small.ping(
    cells(1, three) + cells(1, "null,null,-1.5,0") + cells(1, three, faint) + cells(1, three),
    "2027-01-08T12:02:00Z",
  ),
  small.ping(cells(1, four) + cells(2, four, faint) + cells(1, four), "2027-01-08T12:03:00Z"),
]

const patchy_low = mean_row(northward(2.5), "0.447", good: 4, marked: 1)
const patchy_middle = mean_row(northward(1.5), "0.333", good: 2)

test "by default, a height needs half of the pings" with scenarios {
  disc = mean_rotor(northward(1.743), 2.117, used: 2, coverage: 0.804, marked: 1)
  rows = [patchy_low, patchy_middle, rejected_row("too_few_pings", good: 1, marked: 1)]
  expect small.run(patchy_pings, "--period 600")
    == CommandResult { stdout: small.summary(noon, 4, disc, rows) }
}

test "with --min-good 0, a height needs one ping, and tilted pings still count" with scenarios {
  shallow = cells(1, one, faint) + cells(1, "null,null,-0.5,0") + cells(2, one)
  pings = patchy_pings + [
    small.ping(cells(4, one), "2027-01-08T12:04:00Z", pitch_deg: 40.0),
    small.ping(cells(3, one, faint) + cells(1, one), "2027-01-08T12:10:00Z"),
    small.ping(shallow, "2027-01-08T12:11:00Z", depth_m: 5.5),
    small.ping(cells(4, one), "2027-01-08T12:12:00Z", pitch_deg: 40.0),
  ]
  disc = mean_rotor(northward(1.598), 1.985, used: 3, marked: 2)
  rows = [patchy_low, patchy_middle, mean_row(northward(1), "null", good: 1, marked: 1)]
  lost = ["weak_echo", "too_tilted", "too_tilted"].map(reason => rejected_row(reason))
  expect small.screened_by(`"max_tilt_deg":15`).run(pings, "--period 600 --min-good 0")
    == CommandResult {
      stdout: small.summary(noon, 5, disc, rows)
        + small.summary("2027-01-08T12:10:00Z", 3, no_data, lost),
    }
}

const east_cells = cells(12, example_east)

test "a stuck beam's three-beam height doesn't lower a summary" with scenarios {
  stuck = cells(5, "0,0,0,-0.684") + cells(1, "0,0,0,null") + cells(6, "0,0,0,-0.684")
  site = example.screened_by(`"max_misfit_m_s":0.05`)
  expect site.run([site.ping(east_cells), site.ping(stuck)], "--period 600")
    == CommandResult { stdout: site.even_summary(noon, 2, eastward, 2, lost: 1) }
}

test "a ping of codes for no reading doesn't count as still water in a summary" with scenarios {
  good = each(2, 9)
  site = example.screened_by(`"no_reading_m_s":-9.99`)
  var pings = List.filled(good, site.ping(east_cells))
  pings.insert(1, site.ping(cells(12, "-9.99,-9.99,-9.99,-9.99")))
  expect site.run(pings, "--period 600")
    == CommandResult { stdout: site.even_summary(noon, good + 1, eastward, 2, "0.000", lost: 1) }
}

test "every kind of screening at once leaves only good pings in a summary" with scenarios {
  site = example
    .screened_by(`"fill_dropouts":true,"no_reading_m_s":-9.99,"surface_rise":40`)
    .screened_by(`"max_misfit_m_s":0.05,"max_tilt_deg":15,"max_depth_m":60`)
  coded = cells(5, "0,0.342,0,-0.342") + cells(1, "0,-9.99,0,-0.342") + cells(6, "0,0.342,0,-0.342")
  shallow = cells(7, "0,1.026,0,-1.026") + cells(5, "0,0,0,0", "210,210,210,210")
  stuck = cells(5, "0,0,0,-0.684") + cells(2, "0,0,0,null") + cells(5, "0,0,0,-0.684")
  pings = [
    site.ping(coded),
    site.ping(shallow, "2027-01-08T12:01:00Z"),
    site.ping(stuck, "2027-01-08T12:02:00Z"),
    site.ping(east_cells, "2027-01-08T12:03:00Z", roll_deg: 20.0),
  ]
  disc = mean_rotor(eastward, 2.41, used: 3, coverage: 0.679)
  (low, high) = (mean_row(eastward, "0.500", good: 2), rejected_row("too_few_pings", good: 1))
  expect site.run(pings, "--period 600")
    == CommandResult { stdout: site.summary(noon, 4, disc, [low, low, low, high, high, high]) }
}

fn skipped_for_time(line: Int) -> Text {
  "straighten: skipped line {line}: \"time\": must be a real date and time like {noon}\n"
}

test "a line without a real time is skipped, and doesn't end its period" with scenarios {
  pings = [
    small.ping(cells(4, "0,0.5,0,-0.5"), "2026-12-31T20:30:00-04:00"),
    small.ping(cells(4, "0,2.5,0,-2.5"), "noon"),
    small.ping(cells(4, "0,2.5,0,-2.5"), "2027-02-29T00:00:00Z"),
    small.ping(cells(4, "0,2.5,0,-2.5"), "2027-01-01T00:20:00"),
    small.ping(cells(4, "0,1,0,-1"), "2027-01-01T00:10:00.25Z"),
    small.ping(cells(4, "0,1.5,0,-1.5"), "2027-01-01T06:15:00+05:30"),
  ]
  expect small.run(pings, "--period 3600") == CommandResult {
    exit_code: 1,
    stdout: small.even_summary("2027-01-01T00:00:00Z", 3, eastward, 2.289, "0.408"),
    stderr: [2, 3, 4].map(skipped_for_time).join(""),
  }
}

test "a clock's glitch splits a period, and loses nothing" with scenarios {
  pings = [
    small.ping(cells(4, one), "2027-01-08T12:00:00Z"),
    small.ping(cells(4, two), "2000-01-01T00:00:07Z"),
    small.ping(cells(4, three), "2027-01-08T12:00:02Z"),
  ]
  expect small.run(pings, "--period 600") == CommandResult {
    stdout: small.even_summary("2027-01-08T12:00:00Z", 1, northward(1), 1)
      + small.even_summary("2000-01-01T00:00:00Z", 1, northward(2), 2)
      + small.even_summary("2027-01-08T12:00:00Z", 1, northward(3), 3),
  }
}

test "a leap second before the year 0000 is skipped, and costs no other ping" with scenarios {
  times = [noon, "0000-01-01T00:59:60+01:00", "2027-01-08T12:00:01Z"]
  expect example.run(times.map(time => example.ping(east_cells, time)), "--period 600")
    == CommandResult {
      exit_code: 1,
      stdout: example.even_summary(noon, 2, eastward, 2, "0.000"),
      stderr: skipped_for_time(2),
    }
}

test "the leap second at the end of 9999 counts in that day's last period" with scenarios {
  times = ["9999-12-31T23:59:59Z", "9999-12-31T23:59:60Z"]
  expect example.run(times.map(time => example.ping(east_cells, time)), "--period 600")
    == CommandResult {
      stdout: example.even_summary("9999-12-31T23:50:00Z", 2, eastward, 2, "0.000"),
    }
}
