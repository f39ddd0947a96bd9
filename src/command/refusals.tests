// Wrong setups, options and files, which are refused before any ping is read.
import server/scenarios { run_command, write_file }
import ./helpers { Site, cells, example, small, small_north }

// Expects a run to exit with 2 and write no output, and returns its message.
fn refusal(site: Site, options: Str = "") -> Text {
  refused = site.run([site.ping(cells(4, small_north))], options)
  expect refused.exit_code == 2 and refused.stdout == ""
  refused.stderr
}

const wrong_setup = "straighten: can't use the setup:"

test "a wrong setup is refused, with what's wrong" with scenarios {
  (good, bad, message) = each(
    (
      `"min_echo":50`,
      `"min_echo":50,"surface_margin":2`,
      `"screening": line 1: surface_margin isn't allowed here. Did you mean surface_margin_m?`,
    ),
    (
      `"azimuth_deg":90`,
      `"azimuth_deg":0`,
      `"instrument.beams": three of them lie in or near one plane`,
    ),
    (`"cell_size_m":2`, `"cell_size_m":0`, `"instrument.cell_size_m": must be from 0.001 to 11000`),
    (`"step_m":2`, `"step_m":0`, `"heights.step_m": must be from 0.001 to 11000`),
    (
      `"step_m":2`,
      `"step_m":1.5`,
      `"heights": highest_m isn't a whole number of steps above lowest_m`,
    ),
    (`"lowest_m":2`, `"lowest_m":8`, `"heights": lowest_m is above highest_m`),
    (`"diameter_m":4`, `"diameter_m":9`, `"rotor": it reaches below the seabed`),
    (`4,"diameter_m":4`, `5,"diameter_m":4.001`, "the heights don't span the rotor"),
    (`"hub_height_m":4`, `"hub_height_m":2.999`, "the heights don't span the rotor"),
  )
  expect refusal(small.replace(good, bad)) == "{wrong_setup} {message}\n"
}

test "heights that stop below the rotor's top are refused" with scenarios {
  expect refusal(example.replace(`"highest_m": 24`, `"highest_m": 16`))
    == "{wrong_setup} the heights don't span the rotor\n"
}

test "a limit that's out of its range is refused, with that range" with scenarios {
  (field, value, range) = each(
    ("max_misfit_m_s", "0", "above 0"),
    ("max_depth_m", "0", "above 0 and at most 11000"),
    ("max_depth_m", "11000.0000001", "above 0 and at most 11000"),
    ("max_tilt_deg", "-0.0000001", "from 0 to 180"),
    ("max_tilt_deg", "180.0000001", "from 0 to 180"),
  )
  expect refusal(small.screened_by("\"{field}\":{value}"))
    == "{wrong_setup} \"screening.{field}\": must be {range}\n"
}

test "a wrong value in screening is refused by name" with scenarios {
  (field, values) = each(
    ("fill_dropouts", `"yes" "true" null 0 1 [] {}`),
    ("surface_rise", `0 -1 1e999 "40" "Infinity" true [40] {}`),
    ("no_reading_m_s", `1e999 "-9.99" "NaN" false [-9.99] {}`),
  )
  value = each(values.words().list())
  expect refusal(small.screened_by("\"{field}\":{value}")).contains("\"screening.{field}\"")
}

test "a wrong --period or --min-good is refused by name" with scenarios {
  (options, name) = each(
    ("--period 7", "--period"),
    ("--period 0", "--period"),
    ("--period -600", "--period"),
    ("--period 172800", "--period"),
    ("--period 1.5", "--period"),
    ("--period 10m", "--period"),
    ("--period 99999999999999999999", "--period"),
    ("--period", "--period"),
    ("--min-good 50", "--min-good"),
    ("--period 600 --min-good -1", "--min-good"),
    ("--period 600 --min-good 101", "--min-good"),
    ("--period 600 --min-good 50.5", "--min-good"),
  )
  expect refusal(small, options).lines()[0].contains(name)
}

test "a missing file or option exits with 2" with scenarios {
  expect refusal(small, "x") == "straighten: \"x\": no such file or folder\n"
  small.play(() => {
    write_file("pings", small.ping(cells(4, small_north)))
    expect run_command("-s x pings").exit_code == 2
    expect run_command("pings").exit_code == 2
    expect run_command("--help").stdout.contains("usage")
  })
}
