// The streaks' outlines, as the command draws them.
import server/scenarios { read_file_bytes }
import ./command { dark_map, draw_on, navy, straw, with_tool, woods }
import ./picture { white }
import ./pixels { color_at, count_of, from_to, runs_of }

test "a streak has its outline on both sides, ahead of its tip and behind its tail" with scenarios {
  (forecast, options, color, band, body) = each(
    ("270/10", "--outline 2", white, 2, 6),
    ("270/2", "--outline 4 --outline-color ffe680", straw, 4, 2),
  )

  with_tool(() => {
    picture = draw_on(dark_map, forecast, "--spacing 600 {options}").picture
    tip = from_to(0, 479).find_last_where(x => count_of(picture, navy, (x, 0, x + 1, 320)) > 0)
      else panic("there's a streak")
    middle =
      from_to(0, 319).find_where(y => color_at(picture, tip, y) == navy) else panic("it has a tip")
    down = runs_of(picture, [woods, color, navy], List.filled_by(320, y => (tip - 18, y)))
    along = runs_of(picture, [woods, color, navy], List.filled_by(480, x => (x, middle)))
    for cut in [down, along] {
      expect cut.map(part => part.0) == [woods, color, navy, color, woods]
    }

    for index, width in [band, body, band] { expect (down[index + 1].1 - width).abs() <= 1 }
  })
}

test "a streak's own color never touches the map, even at a corner" with scenarios {
  (forecast, options) =
    each(("225/10", "--spacing 600 --outline 3"), ("9,3 2,-8 -4,1\n5,9 7,0 1,6", "--outline 1"))

  with_tool(() => {
    picture = draw_on(dark_map, forecast, options).picture
    expect count_of(picture, navy, (0, 0, 480, 320)) > 0
    for y in 0..320 {
      for x in 0..480 {
        if color_at(picture, x, y) == navy {
          expect count_of(picture, woods, (x - 1, y - 1, x + 2, y + 2)) == 0
        }
      }
    }
  })
}

test "an outline lies on top of the tint" with scenarios {
  with_tool(() => {
    plain = draw_on(dark_map, "270/3", "--spacing 600 --outline 2").picture
    picture = draw_on(dark_map, "270/3", "--spacing 600 --outline 2 --spray 1,4.5").picture
    expect count_of(picture, [0x0e, 0x7e, 0x38], (0, 0, 480, 320))
      == count_of(plain, woods, (0, 0, 480, 320))
    solid = count_of(picture, white, (0, 0, 480, 320))
    expect solid > 0 and solid == count_of(plain, white, (0, 0, 480, 320))
  })
}

test "without an outline, its color changes nothing" with scenarios {
  forecast = each("250/8", "time 06:00\n250/8")
  with_tool(() => {
    _ = draw_on(dark_map, forecast)
    plain = read_file_bytes("out")
    _ = draw_on(
      dark_map,
      forecast,
      each("--outline-color ff0000", "--outline 0 --outline-color ff0000"),
    )
    expect read_file_bytes("out") == plain
  })
}
