// What the options accept, and that each reaches the picture.
import server/scenarios { read_file_bytes, run_command, write_file }
import ./command { bad_map, blank_map, draw_on, noon, paper, refusal, with_tool }
import ./field { Field }
import ./fixed { one }
import ./marks { streaks_and_dots }
import ./picture { Picture, white }
import ./pixels { count_of }
import ./wind

test "the options change the picture" with scenarios {
  with_tool(() => {
    clear = count_of(draw_on(blank_map, "270/5").picture, paper)
    expect count_of(draw_on(blank_map, "270/5", "--spacing 25").picture, paper) > clear
    expect count_of(draw_on(blank_map, "270/5", "--top-speed 100").picture, paper) > clear
    expect draw_on(blank_map, "270/5", "--calm 5").picture == blank_map
    expect draw_on(blank_map, "270/5", "--color ff0080").picture.rgb.contains([0xff, 0x00, 0x80])
  })
}

// The model is built from plain numbers, so an option that's limited, swapped or dropped on its way
// to the layout gives another picture.
test "each option and each default reaches the layout as it is" with scenarios {
  usual = Pen { width: 6, length: 150, top_speed: 10 * one }
  (arguments, pen, spacing, padding, calm_speed) = each(
    ("", usual, 7, 4, one / 2),
    ("--length 1 --spacing 1", Pen { ..usual, length: 1 }, 1, 4, one / 2),
    ("--length 30 --padding 0 --calm 0", Pen { ..usual, length: 30 }, 7, 0, 0),
    ("--length 140 --width 1", Pen { ..usual, length: 140, width: 1 }, 7, 4, one / 2),
    (
      "--length 400 --top-speed 4",
      Pen { width: 6, length: 400, top_speed: 4 * one },
      7,
      4,
      one / 2,
    ),
    ("--width 14 --top-speed 30", Pen { ..usual, width: 14, top_speed: 30 * one }, 7, 4, one / 2),
    ("--spacing 20 --padding 13 --calm 2.25", usual, 20, 13, 9 * one / 4),
    ("--outline 3", Pen { ..usual, outline: 3 }, 7, 4, one / 2),
  )

  forecast = "9,1 7,0 1,0 0,0"
  blank = Picture.filled(400, 60, paper)
  field = Field { grid: wind.parse(forecast), width: 400, height: 60, calm_speed }
  var obstacles = field.gaps()
  obstacles.fill_box(40 - padding, 25 - padding, 52 + padding, 31 + padding)
  (expected, _) = streaks_and_dots(blank, field, obstacles, spacing, pen)
  expect expected != blank
  with_tool(() => {
    expect draw_on(blank, forecast, "--labels towns {arguments}").picture == expected
  })
}

test "of any other option that's given twice, the last counts" with scenarios {
  with_tool(() => {
    expect draw_on(blank_map, noon, "--labels towns --spacing 9 --spacing 12 -o towns").picture
      == draw_on(blank_map, noon, "--labels towns --spacing 12").picture
  })
}

// The claims take --calm as it has been rounded, and none of these is exact in fixed point.
test "a wind just at --calm is calm, and one just over it isn't" with scenarios {
  calm = each("0.1", "0.3", "2.7")
  with_tool(() => {
    expect draw_on(blank_map, "225/{calm}", "--calm {calm}").picture == blank_map
    expect draw_on(blank_map, "225/{calm}001", "--calm {calm}").picture != blank_map
  })
}

test "the options' speeds go up to 200 m/s, though a grid's don't" with scenarios {
  with_tool(() => {
    expect draw_on(blank_map, noon, "--calm 199 --top-speed 200").picture == blank_map
    expect run_command("wind map -o out --top-speed 200.1").exit_code == 2
  })
}

test "--top-speed has to be above --calm" with scenarios {
  with_tool(() => {
    outcome = run_command("wind map -o out --calm 10")
    expect outcome.exit_code == 2 and outcome.stderr.contains("--top-speed has to be above --calm")
  })
}

test "a bad range is refused" with scenarios {
  with_tool(() => {
    for range in ["4.5,4.5", "5,4", "-1,4", "1,90.01", "4", "1,", ",4", "1,2,3", "nan,4", "1,inf"] {
      outcome = run_command("wind map -o out --spray {range}")
      expect outcome.exit_code == 2 and outcome.stderr.contains("--spray")
    }

    expect read_file_bytes("out") is none
  })
}

test "--columns is 1 or more" with scenarios {
  with_tool(() => {
    expect run_command("wind map -o out --columns 0").exit_code == 2
    expect draw_on(
      Picture.filled(320, 9, white),
      "time a\n-\ntime b\n-",
      "--columns {Int.max_value()}",
    ).picture.width == 656
  })
}

test "an outline's options are accepted, or refused by name" with scenarios {
  with_tool(() => {
    write_file("map.png", "not a picture\n")
    for options in [
      "--outline 2",
      "--outline 0",
      "--outline 4 --outline-color #FFE680 --spray 1,4.5",
      "--outline-color 000000",
    ] {
      expect run_command("wind map.png -o out {options}") == refusal(bad_map)
    }

    for width in ["5", "1.5", "-1", "wide"] {
      outcome = run_command("wind map -o out --outline {width}")
      expect outcome.exit_code == 2 and outcome.stderr.starts_with("wind-streaks: --outline ")
    }

    outcome = run_command("wind map -o out --outline 2 --outline-color fff")
    expect outcome.exit_code == 2
    expect outcome.stderr.contains("--outline-color has to be six hex digits")
    expect read_file_bytes("out") is none
  })
}
