// These tests run the real main on a simulated machine.
import server/scenarios { check_all_or_nothing, read_file_bytes, run_command, write_file }
import ./command {
  Drawn, Upto6, dark_map, draw_on, missing_warning, navy, no_streaks_warning, no_tint_warning,
  paper, red, refusal, straw, titled, usual_palette, white_map, with_tool,
}
import ./font
import ./forecasts { Forecast }
import ./picture { white }
import ./pixels { bands_of, count_of, cut_out, runs_of }
import ./spray { tinted_columns }

test "an output that can't be saved has its own exit code" with scenarios {
  with_tool(() => { expect run_command("wind map -o nowhere/out").exit_code == 3 })
}

test "whatever fails, the output is the old file or the whole new one" with scenarios {
  with_tool(() => {
    write_file("out", "yesterday's picture")
    check_all_or_nothing("wind map -o out")
  })
}

type Upto20 = i32 where 1 <= it <= 20

test "four hours go in rows of three, and each warning has its hour's title" with scenarios {
  set_time_limit(120s)
  with_tool(() => {
    Drawn { picture, warnings } = draw_on(
      white_map,
      "time 06:00\n0/0\ntime 07:00\n270/3\ntime 08:00\n270/8\ntime 09:00\n-",
      "--spray 1,4.5",
    )
    expect picture.width == 2912
    for index, (left, top) in [(0, 32), (976, 32), (1952, 32), (0, 720)] {
      panel = cut_out(picture, left, top, 960, 640)
      expect panel == cut_out(
        draw_on(white_map, ["0/0", "270/3", "270/8", "-"][index], "--spray 1,4.5").picture,
        0,
        0,
        960,
        640,
      )
      expect tinted_columns(panel).size == if index == 1 { 960 } else { 0 }
    }

    expect cut_out(picture, 960, 672, 1952, 704) == Picture.filled(1952, 704, white)
    expect warnings
      == titled(no_streaks_warning, "06:00") + titled(missing_warning + no_streaks_warning, "09:00")
  })
}

test "the gaps are as wide as a larger --spacing" with scenarios {
  with_tool(() => {
    Drawn { picture, warnings } = draw_on(white_map, "time a\n270/3\ntime b\n0/8", "--spacing 20")
    expect picture.width == 1940 and warnings == ""
    expect cut_out(picture, 0, 32, 960, 640) == draw_on(white_map, "270/3", "--spacing 20").picture
    expect cut_out(picture, 980, 32, 960, 640) == draw_on(white_map, "0/8", "--spacing 20").picture
  })
}

test "each panel is its title over what its grid gives alone, and the rest is white" (
  winds: [Forecast; 6],
  count: Upto6,
  per_row: Upto6,
  spacing: Upto20,
) with scenarios {
  set_time_limit(120s)
  map = Picture.filled(320, 20, paper)
  grids = winds[..count].map(hour => Forecast { ..hour, columns: winds[0].columns, rows: 1 }.text())
  options = "--labels towns --spray 2,7 --spacing {spacing} --columns {per_row}"
  gap = max(Int(spacing), 16)
  var forecast = ""
  for index, grid in grids { forecast.add("time Tue {index}:00\n{grid}") }
  with_tool(() => {
    write_file("towns", "x,y,width,height\n300,5,60,40\n")
    Drawn { picture: sheet, warnings } = draw_on(map, forecast, options)
    expect sheet.width == min(count, per_row) * (320 + gap) - gap

    var expected = Picture.filled(sheet.width, count.ceil_div(per_row) * (52 + gap), white)
    var left = 0, top = 0, hours_warnings = "", last_warning = no_tint_warning
    for index, grid in grids {
      alone = draw_on(map, grid, options)
      font.write("Tue {index}:00", left + 8, top + 9, edit expected)
      expected.paste(cut_out(alone.picture, 0, 0, 320, 20), left, top + 32)
      hours_warnings.add(titled(alone.warnings.trim_suffix(no_tint_warning), "Tue {index}:00"))
      if not alone.warnings.ends_with(no_tint_warning) { last_warning = "" }
      left += 320 + gap
      if left > sheet.width { (left, top) = (0, top + 52 + gap) }
    }

    expect sheet.rgb.starts_with(expected.rgb)
    expect warnings == hours_warnings + last_warning
  })
}

test "a sheet that's too large is refused, and the old file stays" with scenarios {
  (count, per_row, size) = each((34, 34, "33,168 by "), (48, 1, "960 by 33,"))
  with_tool(() => {
    write_file("map", encode(white_map))
    write_file("out", "yesterday's picture")
    outcome = run_command(
      "- map -o out --spray 1,4.5 --columns {per_row}",
      input: "time a\n270/3\n".repeat(count),
    )
    expect outcome.exit_code == 2 and outcome.stderr.contains("the picture would be {size}")
    expect scenarios.read_file("out") == "yesterday's picture"
  })
}

test "a title has to fit its own map, and any fits one that's 320 wide" with scenarios {
  title = "W".repeat(24)
  forecast = "time {title}\n0/3\ntime b\n0/3"
  with_tool(() => {
    write_file("map", encode(Picture.filled(301, 20, white)))
    expect run_command("- map -o out", input: forecast)
      == refusal("the title \"{title}\" doesn't fit: it needs a map 302 pixels wide")
    expect read_file_bytes("out") is none
    expect draw_on(Picture.filled(320, 20, white), forecast, "--columns 1").picture.width == 320
  })
}

test "one legend goes a gap below the panels, and shows this run's options" with scenarios {
  usual = Legend {
    streak_width: 6,
    outline: 0,
    spacing: 20,
    palette: usual_palette,
    top_speed: 10.0,
    calm: 0.5,
    tint: none,
  }

  chosen = Legend {
    streak_width: 11,
    outline: 0,
    spacing: 7,
    palette: Palette { fill: [0xaa, 0x22, 0x00], outline: white },
    top_speed: 6.0,
    calm: 0.3,
    tint: Tint { range: Range { low: 1.5, high: 4.0 }, color: [0xff, 0xcc, 0x00] },
  }

  (forecast, options, legend, top) = each(
    ("time a\n270/3\ntime b\n0/8", "--spacing 20", usual, 32 + 640 + 20),
    (
      "270/3",
      "--width 11 --top-speed 6 --color aa2200 --calm 0.3 --spray 1.5,4 --spray-color ffcc00",
      chosen,
      656,
    ),
  )

  with_tool(() => {
    picture = draw_on(white_map, forecast, options).picture
    var expected = Picture.filled(picture.width, legend.height(picture.width), white)
    legend.draw(0, edit expected)
    expect cut_out(picture, 0, top, picture.width, picture.height - top) == expected
  })
}

test "a legend that doesn't fit is refused" with scenarios {
  too_narrow = refusal("the legend doesn't fit: it needs a wider map, or a smaller --width")
  with_tool(() => {
    expect run_command("wind map -o out --spray 1,4") == too_narrow
    write_file("map", encode(Picture.filled(320, 9, white)))
    expect run_command("wind map -o out --spray 1,4 --width 32767") == too_narrow
    too_high = run_command("wind map -o out --spray 1,4 --spacing 11000")
    expect too_high.exit_code == 2 and too_high.stderr.contains("can't be over 32,767")
    expect read_file_bytes("out") is none
  })
}

test "the legend's three streaks are outlined, and its marks have edges" with scenarios {
  with_tool(() => {
    picture = draw_on(dark_map, "time 06:00\n0/0", "--outline 2 --outline-color ff0000").picture
    bands = bands_of(picture, color => color == red)

    // After the streaks come the hatching, whose first row has no edge, and three rows of dots.
    expect bands[3..].map(((top, bottom)) => bottom - top) == [23, 1, 1, 1]

    // This column is just behind the samples' arrowheads.
    for (top, bottom) in bands[..3] {
      line = List.filled_by(bottom - top, y => (70, top + y))
      expect runs_of(picture, [red, navy], line).map(part => part.0) == [red, navy, red]
    }
  })
}

const gray: Color = [0x80, 0x80, 0x80]

// Cuts out the samples that are on gray, from the legend under a map that's 480 by 320.
fn samples_on_gray(options: Str) -> List<Picture> {
  picture = draw_on(dark_map, "time 06:00\n270/6 270/6 270/6 -", options).picture
  var samples = List<Picture>(), top = 352
  for y in 352..picture.height {
    if count_of(picture, gray, (12, y, 92, y + 1)) > 0 { continue }

    // Blank map's sample has a gray border, but nothing gray inside it.
    if y - top > 2 and count_of(picture, gray, (13, top + 1, 92, y - 1)) > 0 {
      samples.push(cut_out(picture, 12, top, 80, y - top))
    }

    top = y + 1
  }

  samples
}

test "a pale --color's samples go on gray, and other colors' don't" with scenarios {
  set_time_limit(120s)
  with_tool(() => {
    for color in ["ffffcc", "ffff00", "00ffff", "d0d0d0"] {
      expect samples_on_gray("--color {color}").size == 5
    }

    for color in ["173a6b", "ff0000", "b0b0b0"] { expect samples_on_gray("--color {color}") == [] }
  })
}

test "a pale outline puts the streaks' and the marks' samples on gray" with scenarios {
  with_tool(() => {
    samples = samples_on_gray("--outline 2 --outline-color ffe680")
    expect samples.size == 5
    for sample in samples { expect count_of(sample, straw) > 0 }
  })
}
