// Reading the inputs, refusing bad ones, and keeping --out off them.
import server/scenarios { read_file_bytes, run_command, write_file }
import ./command { bad_map, blank_map, draw_on, noon, outcome_of, refusal, with_tool }

test "a forecast gives the same picture from a file as from standard input" with scenarios {
  with_tool(() => {
    expect run_command("wind map -o named").exit_code == 0
    expect draw_on(blank_map, noon).picture != blank_map
    expect read_file_bytes("named") == read_file_bytes("out")
  })
}

test "a bad input is refused with its reason, and nothing is written" with scenarios {
  with_tool(() => {
    write_file("flat", "x,y,width,height\n1,1,5,0\n")
    expect run_command("x map -o out") == refusal(`"x": no such file or folder`)
    expect run_command("wind towns -o out") == refusal("towns: it isn't a PNG file")
    expect run_command("map map -o out") == refusal("map: it isn't UTF-8 text")
    expect run_command("- map -o out", input: "0/1\n0/9999") == refusal(
      "-: line 2, point 1: a speed has to be from 0 to 90 m/s (write - for missing data)"
    )
    expect run_command("- map -o out", input: "# Noon") == refusal("-: there's no wind in it")
    expect run_command("- map -o out", input: "0/1\n0/1 0/1")
      == refusal("-: line 2: it has a different number of points from the first row")
    expect run_command("wind map --labels flat -o out")
      == refusal("flat: height: has to be at least 1, on line 2")
    for option in ["--spacing 0", "--width 0", "--calm 10", "--calm -1", "--color red"] {
      expect run_command("wind map -o out {option}").exit_code == 2
    }

    expect read_file_bytes("out") is none
  })
}

test "a mistake in a grid is refused with its place" with scenarios {
  with_tool(() => {
    expect outcome_of("\u{feff}# 06:00\r270/3 270/4\r\r260/3\r")
      == refusal("wind.txt: line 4: it has a different number of points from the first row")
    expect run_command("- map.png -o out.png", input: "0/3 360/3\n270/3 360.5/3\n")
      == refusal("-: line 2, point 2: a direction has to be from 0 to 360")
    expect outcome_of("size +2 1\n270/3 270/4\n") == refusal(
      "wind.txt: line 1: expected size COLUMNS ROWS, with two whole numbers of 1 or more"
    )
    expect outcome_of("time Tue\t06:00\n270/3\n")
      == refusal("wind.txt: line 1: a title has to be 1 to 24 printable ASCII characters")
  })
}

test "a code for missing data isn't taken for a wind" with scenarios {
  too_fast = "a speed has to be from 0 to 90 m/s (write - for missing data)"
  with_tool(() => {
    expect outcome_of("270/3 -99,-99\n") == refusal("wind.txt: line 1, point 2: {too_fast}")
    expect outcome_of("270/3 0/99\n") == refusal("wind.txt: line 1, point 2: {too_fast}")
    expect outcome_of("270/3 270/3\n0/90.1 270/3\n")
      == refusal("wind.txt: line 2, point 1: {too_fast}")
    expect outcome_of("0/90 54,-72\n") == refusal(bad_map)
  })
}

test "a grid that disagrees with its size line is refused" with scenarios {
  with_tool(() => {
    expect outcome_of("size 2 3\n270/3 270/4\n260/3 260/4\n")
      == refusal("wind.txt: expected 2 by 3 points, found 2 by 2")
    expect outcome_of("size 2 3\n270/3 270/4 270/5\n260/3 260/4 260/5\n")
      == refusal("wind.txt: expected 2 by 3 points, found 3 by 2")
    expect outcome_of(
      "# 06:00\r\n\r\nsize 3 2 # columns, rows\r\n270/3 270/4 -\r\n260/3 260/4 1,2\r\n"
    ) == refusal(bad_map)
  })
}

test "a bad size line is refused with its line number" with scenarios {
  misplaced = "a grid can have only one size line, before its points"
  malformed = "expected size COLUMNS ROWS, with two whole numbers of 1 or more"
  with_tool(() => {
    expect outcome_of("270/3 270/4\nsize 2 1\n") == refusal("wind.txt: line 2: {misplaced}")
    expect outcome_of("size 1 1\nsize 1 1\n270/3\n") == refusal("wind.txt: line 2: {misplaced}")
    for numbers in [
      "0 1",
      "1 0",
      "",
      "1",
      "1 1 1",
      "-1 1",
      "+1 1",
      "1.0 1",
      "1 x",
      "1 # 1",
      "1 {"9".repeat(30)}",
    ] {
      expect outcome_of("# 06:00\nsize {numbers}\n270/3\n")
        == refusal("wind.txt: line 2: {malformed}")
    }
  })
}

test "a forecast's hours are accepted, or refused with a line number" with scenarios {
  with_tool(() => {
    expect outcome_of(
      "# Tuesday\r\n\r\ntime Tue 06:00\r\nsize 2 1\r\n270/3 -\r\n\r\ntime  Tuesday 12 January 07:00  # dawn\r\n260/4 1,2\r\n"
    ) == refusal(bad_map)
    expect run_command("wind.txt map.png -o out.png --spray 0,90 --spray-color ffcc00 --columns 1")
      == refusal(bad_map)
    expect outcome_of("time 06:00\n270/3 270/4\n\ntime 07:00\n270/3 0/99\n") == refusal(
      "wind.txt: line 5, point 2: a speed has to be from 0 to 90 m/s (write - for missing data)"
    )
    expect outcome_of("time 06:00\n270/3 270/4\n260/3 260/4\ntime 07:00\n270/5 270/6\n")
      == refusal("wind.txt: line 4: expected 2 by 2 points, found 2 by 1")
    expect outcome_of("time 06:00\n270/3 270/4\ntime 07:00\nsize 3 1\n270/5 270/6\n")
      == refusal("wind.txt: line 3: expected 3 by 1 points, found 2 by 1")
    expect outcome_of("time 06:00\n270/3 270/4\ntime 07:00\nsize 3 1\n270/5 270/6 270/7\n")
      == refusal("wind.txt: line 3: expected 2 by 1 points, found 3 by 1")
    expect outcome_of("time 06:00\n270/3\ntime 07:00\n# not in yet\ntime 08:00\n270/4\n")
      == refusal("wind.txt: line 3: there's no wind in it")
    expect outcome_of("270/3\ntime 07:00\n270/4\n") == refusal(
      "wind.txt: line 2: only blank lines and comments may come before the first time line"
    )
    expect outcome_of("# Thursday\n\ntime Thursday 14 January 06:00\n270/3\n")
      == refusal("wind.txt: line 3: a title has to be 1 to 24 printable ASCII characters")
    expect read_file_bytes("out.png") is none
  })
}

test "the output can't replace an input" with scenarios {
  with_tool(() => {
    for name in ["wind", "map", "towns"] {
      expect run_command("wind map --labels towns -o ./{name}")
        == refusal("--out would overwrite the input {name}")
    }
  })
}

test "which of two mistakes is reported" with scenarios {
  bad_wind = "west: line 1, point 2: expected FROM/SPEED, EAST,NORTH or -"
  no_width = "bad: width: has to be at least 1, on line 2"
  denied = `"locked": access is denied`
  (arguments, message) = each(
    ("west map.png -o ./map.png", "--out would overwrite the input map.png"),
    ("west map.png -o new --labels bad", bad_wind),
    ("wind map.png -o old --labels bad --labels wind/towns", no_width),
    ("wind map -o old --labels bad --labels old", "--out would overwrite the input old"),
    ("west map -o new --labels locked", bad_wind),
    ("west map -o old --labels locked", denied),
    ("west map -o old --labels bad --labels locked", no_width),
    ("wind map -o old --labels locked --labels old", denied),
    ("west locked -o old --labels bad", denied),
  )

  with_tool(() => {
    write_file("west", "270/3 W/3\n")
    write_file("map.png", "not a picture\n")
    write_file("bad", "x,y,width,height\n515,282,0,17\n")
    write_file("old", "yesterday's picture\n")
    write_file("locked", "x,y,width,height\n")
    scenarios.main_host().edit_disk(disk => { disk.denied = ["locked"] })
    expect run_command(arguments) == refusal(message)
    expect scenarios.read_file("old") == "yesterday's picture\n" and read_file_bytes("new") is none
  })
}
