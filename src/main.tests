// These tests run the real main on a simulated machine.
import random
import server/scenarios {
  CommandResult, check_all_or_nothing, read_file_bytes, run_command, write_file,
}
import ./command {
  Drawn, MapSide, PointIndex, Upto6, dark_map, draw_on, missing_warning, navy, no_streaks_warning,
  no_tint_warning, paper, red, refusal, straw, tinted_white, titled, usual_palette, white_map,
  with_tool,
}
import ./font
import ./forecasts { Forecast }
import ./picture { white }
import ./pixels { bands_of, color_at, count_of, cut_out, from_to, runs_of }

test "it warns when blank map may not be calm" with scenarios {
  with_tool(() => {
    expect run_command("wind map -o out") == CommandResult {}
    expect run_command("- map -o out", input: "0/5 0/5 -").stderr == missing_warning
    expect run_command("- map -o out", input: "0/0").stderr.contains("no streaks were drawn")
  })
}

test "an output that can't be saved has its own exit code" with scenarios {
  with_tool(() => { expect run_command("wind map -o nowhere/out").exit_code == 3 })
}

test "whatever fails, the output is the old file or the whole new one" with scenarios {
  with_tool(() => {
    write_file("out", "yesterday's picture")
    check_all_or_nothing("wind map -o out")
  })
}

type Upto20 = i32 where 1 <= it <= 20

// Returns the columns of white_map that are tinted. Each has to be tinted all over or not at all.
fn tinted_columns(picture: Picture) -> List<Int> {
  from_to(0, 959).filter(x => {
    has_tint = count_of(picture, tinted_white, (x, 0, x + 1, 640)) > 0
    expect has_tint != (count_of(picture, white, (x, 0, x + 1, 640)) > 0)
    has_tint
  })
}

test "a steady wind just at a limit tints the whole map" with scenarios {
  with_tool(() => {
    Drawn { picture, warnings } =
      draw_on(white_map, each("225/4.5", "17/1", "2.7,-3.6"), "--spray 1,4.5")
    expect tinted_columns(picture) == from_to(0, 959) and warnings == ""
    expect picture.width == 960
      and cut_out(picture, 0, 640, 960, 16) == Picture.filled(960, 16, white)
    expect count_of(picture, tinted_white, (0, 656, 960, picture.height)) > 0
  })
}

test "wind that's out of range or calm gets no tint, and a last warning" with scenarios {
  (forecast, range, earlier) = each(
    ("225/4.51", "1,4.5", ""),
    ("17/0.99", "1,4.5", ""),
    ("270/0.4", "0,4.5", no_streaks_warning),
  )
  with_tool(() => {
    Drawn { picture, warnings } = draw_on(white_map, forecast, "--spray {range}")
    expect tinted_columns(picture) == [] and warnings == earlier + no_tint_warning
  })
}

test "the last warning is true of unknown wind, and of wind in range that's calm" with scenarios {
  (forecast, options, earlier) = each(
    ("-", "", missing_warning + no_streaks_warning),
    ("270/1.5", "--calm 2", no_streaks_warning),
    ("270/9", "", ""),
  )

  with_tool(() => {
    expect draw_on(dark_map, forecast, "--spray 1,4.5 {options}").warnings
      == earlier + no_tint_warning
  })
}

// The map is too low for streaks, and each column has one wind, so dots can't hide all of its tint.
test "the last warning says that no place is tinted just when none is, whatever the reason" (
  winds: Forecast,
  missing: PointIndex,
  calm: Upto6,
  low: Upto6,
  span: Upto6,
  labeled_width: MapSide,
) with scenarios {
  set_time_limit(120s)
  forecast = Forecast { ..winds, rows: 1, missing }.text()
  options = "--labels towns --calm {calm} --spray {low},{low + span}"
  with_tool(() => {
    write_file("towns", "x,y,width,height\n0,0,{5 * labeled_width},3\n")
    Drawn { picture, warnings } = draw_on(Picture.filled(320, 3, white), forecast, options)
    is_tinted = count_of(picture, tinted_white, (0, 0, 320, 3)) > 0
    expect warnings.lines().filter(line => line.contains("range"))
      == if is_tinted { [] } else { no_tint_warning.lines() }
    expect is_tinted or warnings.ends_with(no_tint_warning)
  })
}

test "the tint ends where the wind leaves the range" with scenarios {
  with_tool(() => {
    expect tinted_columns(draw_on(white_map, "270/0.2 270/9.8", "--spray 1.005,4.505").picture)
      == from_to(81, 429)
  })
}

test "winds that meet are tinted only where neither is strong and they don't cancel"
    with scenarios {
  with_tool(() => {
    expect tinted_columns(draw_on(white_map, "240/5 300/5", "--spray 1,4.5").picture) == []
    expect tinted_columns(draw_on(white_map, "270/8 90/8", "--spray 1,4.5").picture) == []

    // Columns 359 and 600 have exactly 1 m/s at an edge, so they're very nearly out of range.
    expect tinted_columns(draw_on(white_map, "270/4 90/4", "--spray 1,4.5").picture)
        .filter(x => x != 359 and x != 600)
      == from_to(0, 358) + from_to(601, 959)
  })
}

test "labels and missing data aren't tinted, and the tint moves no streak or mark" with scenarios {
  with_tool(() => {
    write_file("towns", "x,y,width,height\n200,300,60,20\n")
    plain = draw_on(white_map, "270/3 270/3 -", "--labels towns").picture
    Drawn { picture, warnings } =
      draw_on(white_map, "270/3 270/3 -", "--labels towns --spray 1,4.5")
    expect warnings == missing_warning
    for y in 0..640 {
      for x in 0..960 {
        (was, now) = (color_at(plain, x, y), color_at(picture, x, y))
        if 196 <= x <= 263 and 296 <= y <= 323 {
          expect now == white
        } else if x >= 480 or was == navy {
          expect now == was
        } else if was == white {
          expect now == tinted_white
        }
      }
    }
  })
}

test "the streaks go on a map that's averaged with --spray-color" (seed: u16, color: Color)
    with scenarios {
  set_time_limit(120s)
  var rng = random.new(seed)
  map = Picture {
    width: 320,
    height: 16,
    rgb: List.filled_by(3 * 320 * 16, _ => u8(rng.below(256))),
  }

  averaged = List.filled_by(map.rgb.size, at => u8((Int(map.rgb[at]) + color[at % 3]) >> 1))
  with_tool(() => {
    expected = draw_on(Picture { ..map, rgb: averaged }, "270/3").picture
    picture = draw_on(map, "270/3", "--spray 1,4.5 --spray-color {codec.hex(color)}").picture
    expect picture.rgb.starts_with(expected.rgb)
  })
}

test "four hours go in rows of three, and each warning has its hour's title" with scenarios {
  set_time_limit(120s)
  with_tool(() => {
    Drawn { picture, warnings } = draw_on(
      white_map,
      "time 06:00\n0/0\ntime 07:00\n270/3\ntime 08:00\n270/8\ntime 09:00\n-",
      "--spray 1,4.5",
    )
    expect picture.width == 2912
    for index, (left, top) in [(0, 32), (976, 32), (1952, 32), (0, 720)] {
      panel = cut_out(picture, left, top, 960, 640)
      expect panel == cut_out(
        draw_on(white_map, ["0/0", "270/3", "270/8", "-"][index], "--spray 1,4.5").picture,
        0,
        0,
        960,
        640,
      )
      expect tinted_columns(panel).size == if index == 1 { 960 } else { 0 }
    }

    expect cut_out(picture, 960, 672, 1952, 704) == Picture.filled(1952, 704, white)
    expect warnings
      == titled(no_streaks_warning, "06:00") + titled(missing_warning + no_streaks_warning, "09:00")
  })
}

test "a warning has its title just as it was written" with scenarios {
  title = each(`{"a": 1}`, `a\n  "b"`)
  with_tool(() => {
    expect draw_on(Picture.filled(320, 9, white), "time {title}\n0/0").warnings
      == titled(no_streaks_warning, title)
  })
}

test "the gaps are as wide as a larger --spacing" with scenarios {
  with_tool(() => {
    Drawn { picture, warnings } = draw_on(white_map, "time a\n270/3\ntime b\n0/8", "--spacing 20")
    expect picture.width == 1940 and warnings == ""
    expect cut_out(picture, 0, 32, 960, 640) == draw_on(white_map, "270/3", "--spacing 20").picture
    expect cut_out(picture, 980, 32, 960, 640) == draw_on(white_map, "0/8", "--spacing 20").picture
  })
}

test "each panel is its title over what its grid gives alone, and the rest is white" (
  winds: [Forecast; 6],
  count: Upto6,
  per_row: Upto6,
  spacing: Upto20,
) with scenarios {
  set_time_limit(120s)
  map = Picture.filled(320, 20, paper)
  grids = winds[..count].map(hour => Forecast { ..hour, columns: winds[0].columns, rows: 1 }.text())
  options = "--labels towns --spray 2,7 --spacing {spacing} --columns {per_row}"
  gap = max(Int(spacing), 16)
  var forecast = ""
  for index, grid in grids { forecast.add("time Tue {index}:00\n{grid}") }
  with_tool(() => {
    write_file("towns", "x,y,width,height\n300,5,60,40\n")
    Drawn { picture: sheet, warnings } = draw_on(map, forecast, options)
    expect sheet.width == min(count, per_row) * (320 + gap) - gap

    var expected = Picture.filled(sheet.width, count.ceil_div(per_row) * (52 + gap), white)
    var left = 0, top = 0, hours_warnings = "", last_warning = no_tint_warning
    for index, grid in grids {
      alone = draw_on(map, grid, options)
      font.write("Tue {index}:00", left + 8, top + 9, edit expected)
      expected.paste(cut_out(alone.picture, 0, 0, 320, 20), left, top + 32)
      hours_warnings.add(titled(alone.warnings.trim_suffix(no_tint_warning), "Tue {index}:00"))
      if not alone.warnings.ends_with(no_tint_warning) { last_warning = "" }
      left += 320 + gap
      if left > sheet.width { (left, top) = (0, top + 52 + gap) }
    }

    expect sheet.rgb.starts_with(expected.rgb)
    expect warnings == hours_warnings + last_warning
  })
}

test "a sheet that's too large is refused, and the old file stays" with scenarios {
  (count, per_row, size) = each((34, 34, "33,168 by "), (48, 1, "960 by 33,"))
  with_tool(() => {
    write_file("map", encode(white_map))
    write_file("out", "yesterday's picture")
    outcome = run_command(
      "- map -o out --spray 1,4.5 --columns {per_row}",
      input: "time a\n270/3\n".repeat(count),
    )
    expect outcome.exit_code == 2 and outcome.stderr.contains("the picture would be {size}")
    expect scenarios.read_file("out") == "yesterday's picture"
  })
}

test "a title has to fit its own map, and any fits one that's 320 wide" with scenarios {
  title = "W".repeat(24)
  forecast = "time {title}\n0/3\ntime b\n0/3"
  with_tool(() => {
    write_file("map", encode(Picture.filled(301, 20, white)))
    expect run_command("- map -o out", input: forecast)
      == refusal("the title \"{title}\" doesn't fit: it needs a map 302 pixels wide")
    expect read_file_bytes("out") is none
    expect draw_on(Picture.filled(320, 20, white), forecast, "--columns 1").picture.width == 320
  })
}

test "one legend goes a gap below the panels, and shows this run's options" with scenarios {
  usual = Legend {
    streak_width: 6,
    outline: 0,
    spacing: 20,
    palette: usual_palette,
    top_speed: 10.0,
    calm: 0.5,
    tint: none,
  }

  chosen = Legend {
    streak_width: 11,
    outline: 0,
    spacing: 7,
    palette: Palette { fill: [0xaa, 0x22, 0x00], outline: white },
    top_speed: 6.0,
    calm: 0.3,
    tint: Tint { range: Range { low: 1.5, high: 4.0 }, color: [0xff, 0xcc, 0x00] },
  }

  (forecast, options, legend, top) = each(
    ("time a\n270/3\ntime b\n0/8", "--spacing 20", usual, 32 + 640 + 20),
    (
      "270/3",
      "--width 11 --top-speed 6 --color aa2200 --calm 0.3 --spray 1.5,4 --spray-color ffcc00",
      chosen,
      656,
    ),
  )

  with_tool(() => {
    picture = draw_on(white_map, forecast, options).picture
    var expected = Picture.filled(picture.width, legend.height(picture.width), white)
    legend.draw(0, edit expected)
    expect cut_out(picture, 0, top, picture.width, picture.height - top) == expected
  })
}

test "a legend that doesn't fit is refused" with scenarios {
  too_narrow = refusal("the legend doesn't fit: it needs a wider map, or a smaller --width")
  with_tool(() => {
    expect run_command("wind map -o out --spray 1,4") == too_narrow
    write_file("map", encode(Picture.filled(320, 9, white)))
    expect run_command("wind map -o out --spray 1,4 --width 32767") == too_narrow
    too_high = run_command("wind map -o out --spray 1,4 --spacing 11000")
    expect too_high.exit_code == 2 and too_high.stderr.contains("can't be over 32,767")
    expect read_file_bytes("out") is none
  })
}

test "the legend's three streaks are outlined, and its marks have edges" with scenarios {
  with_tool(() => {
    picture = draw_on(dark_map, "time 06:00\n0/0", "--outline 2 --outline-color ff0000").picture
    bands = bands_of(picture, color => color == red)

    // After the streaks come the hatching, whose first row has no edge, and three rows of dots.
    expect bands[3..].map(((top, bottom)) => bottom - top) == [23, 1, 1, 1]

    // This column is just behind the samples' arrowheads.
    for (top, bottom) in bands[..3] {
      line = List.filled_by(bottom - top, y => (70, top + y))
      expect runs_of(picture, [red, navy], line).map(part => part.0) == [red, navy, red]
    }
  })
}

const gray: Color = [0x80, 0x80, 0x80]

// Cuts out the samples that are on gray, from the legend under a map that's 480 by 320.
fn samples_on_gray(options: Str) -> List<Picture> {
  picture = draw_on(dark_map, "time 06:00\n270/6 270/6 270/6 -", options).picture
  var samples = List<Picture>(), top = 352
  for y in 352..picture.height {
    if count_of(picture, gray, (12, y, 92, y + 1)) > 0 { continue }

    // Blank map's sample has a gray border, but nothing gray inside it.
    if y - top > 2 and count_of(picture, gray, (13, top + 1, 92, y - 1)) > 0 {
      samples.push(cut_out(picture, 12, top, 80, y - top))
    }

    top = y + 1
  }

  samples
}

test "a pale --color's samples go on gray, and other colors' don't" with scenarios {
  set_time_limit(120s)
  with_tool(() => {
    for color in ["ffffcc", "ffff00", "00ffff", "d0d0d0"] {
      expect samples_on_gray("--color {color}").size == 5
    }

    for color in ["173a6b", "ff0000", "b0b0b0"] { expect samples_on_gray("--color {color}") == [] }
  })
}

test "a pale outline puts the streaks' and the marks' samples on gray" with scenarios {
  with_tool(() => {
    samples = samples_on_gray("--outline 2 --outline-color ffe680")
    expect samples.size == 5
    for sample in samples { expect count_of(sample, straw) > 0 }
  })
}
