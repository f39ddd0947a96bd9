const sample =
  `{"time":"noon","heading_deg":10,"pitch_deg":2,"roll_deg":-3,"depth_m":40,"battery_v":14,`
    + `"cells":[{"speed_m_s":[0.5,null,0,-1],"echo":[90,91,null,93]}]}`

test "a null is a missing reading, and not a zero" {
  expect parse(sample).cells
    == [Cell { speed_m_s: [0.5, none, 0.0, -1.0], echo: [90.0, 91.0, none, 93.0] }]
}

test "a bad value is refused by name" {
  (good, bad, field) = each(
    (`"pitch_deg":2`, `"pitch_deg":91`, "pitch_deg"),
    (`"roll_deg":-3,`, "", "roll_deg"),
    (`"heading_deg":10`, `"heading_deg":null`, "heading_deg"),
    (`"depth_m":40`, `"depth_m":-1`, "depth_m"),
    ("90,91", "90", "cells[0].echo"),
    ("0.5", `"NaN"`, "cells[0].speed_m_s[0]"),
    ("93", "1e999", "cells[0].echo[3]"),
  )
  _ = parse(sample.replace(good, bad)) catch e {
    expect e.path == field
    return
  }

  panic("the line was accepted")
}
