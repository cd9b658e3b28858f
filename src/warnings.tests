// When the command warns, and in what words.
import server/scenarios { CommandResult, run_command, write_file }
import ./command {
  Drawn, MapSide, PointIndex, Upto6, dark_map, draw_on, missing_warning, no_streaks_warning,
  no_tint_warning, tinted_white, titled, with_tool,
}
import ./forecasts { Forecast }
import ./picture { Picture, white }
import ./pixels { count_of }

test "it warns when blank map may not be calm" with scenarios {
  with_tool(() => {
    expect run_command("wind map -o out") == CommandResult {}
    expect run_command("- map -o out", input: "0/5 0/5 -").stderr == missing_warning
    expect run_command("- map -o out", input: "0/0").stderr.contains("no streaks were drawn")
  })
}

test "a warning has its title just as it was written" with scenarios {
  title = each(`{"a": 1}`, `a\n  "b"`)
  with_tool(() => {
    expect draw_on(Picture.filled(320, 9, white), "time {title}\n0/0").warnings
      == titled(no_streaks_warning, title)
  })
}

test "the last warning is true of unknown wind, and of wind in range that's calm" with scenarios {
  (forecast, options, earlier) = each(
    ("-", "", missing_warning + no_streaks_warning),
    ("270/1.5", "--calm 2", no_streaks_warning),
    ("270/9", "", ""),
  )

  with_tool(() => {
    expect draw_on(dark_map, forecast, "--spray 1,4.5 {options}").warnings
      == earlier + no_tint_warning
  })
}

// The map is too low for streaks, and each column has one wind, so dots can't hide all of its tint.
test "the last warning says that no place is tinted just when none is, whatever the reason" (
  winds: Forecast,
  missing: PointIndex,
  calm: Upto6,
  low: Upto6,
  span: Upto6,
  labeled_width: MapSide,
) with scenarios {
  set_time_limit(120s)
  forecast = Forecast { ..winds, rows: 1, missing }.text()
  options = "--labels towns --calm {calm} --spray {low},{low + span}"
  with_tool(() => {
    write_file("towns", "x,y,width,height\n0,0,{5 * labeled_width},3\n")
    Drawn { picture, warnings } = draw_on(Picture.filled(320, 3, white), forecast, options)
    is_tinted = count_of(picture, tinted_white, (0, 0, 320, 3)) > 0
    expect warnings.lines().filter(line => line.contains("range"))
      == if is_tinted { [] } else { no_tint_warning.lines() }
    expect is_tinted or warnings.ends_with(no_tint_warning)
  })
}
