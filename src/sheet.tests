// The panels and their titles, as the command lays them out.
import server/scenarios { read_file_bytes, run_command, write_file }
import ./command {
  Drawn, Upto6, draw_on, missing_warning, no_streaks_warning, no_tint_warning, paper, refusal,
  titled, white_map, with_tool,
}
import ./forecasts { Forecast }
import ./pixels { cut_out }
import ./png/encode { encode }
import ./spray { tinted_columns }

type Upto20 = i32 where 1 <= it <= 20

test "four hours go in rows of three, and each warning has its hour's title" with scenarios {
  set_time_limit(120s)
  with_tool(() => {
    Drawn { picture, warnings } = draw_on(
      white_map,
      "time 06:00\n0/0\ntime 07:00\n270/3\ntime 08:00\n270/8\ntime 09:00\n-",
      "--spray 1,4.5",
    )
    expect picture.width == 2912
    for index, (left, top) in [(0, 32), (976, 32), (1952, 32), (0, 720)] {
      panel = cut_out(picture, left, top, 960, 640)
      expect panel == cut_out(
        draw_on(white_map, ["0/0", "270/3", "270/8", "-"][index], "--spray 1,4.5").picture,
        0,
        0,
        960,
        640,
      )
      expect tinted_columns(panel).size == if index == 1 { 960 } else { 0 }
    }

    expect cut_out(picture, 960, 672, 1952, 704) == Picture.filled(1952, 704, white)
    expect warnings
      == titled(no_streaks_warning, "06:00") + titled(missing_warning + no_streaks_warning, "09:00")
  })
}

test "the gaps are as wide as a larger --spacing" with scenarios {
  with_tool(() => {
    Drawn { picture, warnings } = draw_on(white_map, "time a\n270/3\ntime b\n0/8", "--spacing 20")
    expect picture.width == 1940 and warnings == ""
    expect cut_out(picture, 0, 32, 960, 640) == draw_on(white_map, "270/3", "--spacing 20").picture
    expect cut_out(picture, 980, 32, 960, 640) == draw_on(white_map, "0/8", "--spacing 20").picture
  })
}

test "each panel is its title over what its grid gives alone, and the rest is white" (
  winds: [Forecast; 6],
  count: Upto6,
  per_row: Upto6,
  spacing: Upto20,
) with scenarios {
  set_time_limit(120s)
  map = Picture.filled(320, 20, paper)
  grids = winds[..count].map(hour => Forecast { ..hour, columns: winds[0].columns, rows: 1 }.text())
  options = "--labels towns --spray 2,7 --spacing {spacing} --columns {per_row}"
  gap = max(Int(spacing), 16)
  var forecast = ""
  for index, grid in grids { forecast.add("time Tue {index}:00\n{grid}") }
  with_tool(() => {
    write_file("towns", "x,y,width,height\n300,5,60,40\n")
    Drawn { picture: sheet, warnings } = draw_on(map, forecast, options)
    expect sheet.width == min(count, per_row) * (320 + gap) - gap

    var expected = Picture.filled(sheet.width, count.ceil_div(per_row) * (52 + gap), white)
    var left = 0, top = 0, hours_warnings = "", last_warning = no_tint_warning
    for index, grid in grids {
      alone = draw_on(map, grid, options)
      font.write("Tue {index}:00", left + 8, top + 9, edit expected)
      expected.paste(cut_out(alone.picture, 0, 0, 320, 20), left, top + 32)
      hours_warnings.add(titled(alone.warnings.trim_suffix(no_tint_warning), "Tue {index}:00"))
      if not alone.warnings.ends_with(no_tint_warning) { last_warning = "" }
      left += 320 + gap
      if left > sheet.width { (left, top) = (0, top + 52 + gap) }
    }

    expect sheet.rgb.starts_with(expected.rgb)
    expect warnings == hours_warnings + last_warning
  })
}

test "a sheet that's too large is refused, and the old file stays" with scenarios {
  (count, per_row, size) = each((34, 34, "33,168 by "), (48, 1, "960 by 33,"))
  with_tool(() => {
    write_file("map", encode(white_map))
    write_file("out", "yesterday's picture")
    outcome = run_command(
      "- map -o out --spray 1,4.5 --columns {per_row}",
      input: "time a\n270/3\n".repeat(count),
    )
    expect outcome.exit_code == 2 and outcome.stderr.contains("the picture would be {size}")
    expect scenarios.read_file("out") == "yesterday's picture"
  })
}

test "a title has to fit its own map, and any fits one that's 320 wide" with scenarios {
  title = "W".repeat(24)
  forecast = "time {title}\n0/3\ntime b\n0/3"
  with_tool(() => {
    write_file("map", encode(Picture.filled(301, 20, white)))
    expect run_command("- map -o out", input: forecast)
      == refusal("the title \"{title}\" doesn't fit: it needs a map 302 pixels wide")
    expect read_file_bytes("out") is none
    expect draw_on(Picture.filled(320, 20, white), forecast, "--columns 1").picture.width == 320
  })
}
