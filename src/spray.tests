import codec
import random
import server/scenarios { write_file }
import ./bitmap { Side }
import ./command {
  Drawn, draw_on, missing_warning, navy, no_streaks_warning, no_tint_warning, tinted_white,
  white_map, with_tool,
}
import ./forecasts { Forecast, field_of }
import ./picture { Color, white }
import ./pixels { color_at, count_of, cut_out, from_to }

fn outside(forecast: Str, low: F64, high: F64, width: Side = 1, height: Side = 1) -> Bitmap {
  Range { low, high }.pixels_outside(field_of(forecast, width, height))
}

test "a steady wind just at a limit is in range from every direction, and one past it isn't" {
  (low, high) = each((1.0, 4.5), (0.7, 3.3), (89.9, 89.99))
  for degrees in 0..360 {
    for speed in [low, high] { expect outside("{degrees}/{speed}", low, high).is_empty() }
    for speed in [low - 0.001, high + 0.001] {
      expect outside("{degrees}/{speed}", low, high).is_set(0, 0)
    }
  }
}

test "the widest range has the fastest wind, but no calm air or missing data" {
  expect outside(each("0/90", "54,-72", "270/0.501"), 0.0, 90.0).is_empty()
  expect outside(each("0/0", "270/0.5", "-"), 0.0, 90.0).is_set(0, 0)
}

test "strong winds that meet don't cancel into the range" {
  pixels = outside(each("240/5 300/5", "270/8 90/8"), 1.0, 4.5, 960)
  for x in 0..960 { expect pixels.is_set(x, 0) }
}

test "a gust or a lull that's far thinner than a pixel is out of range" {
  pixels = outside("{"3,0 ".repeat(40)}{each(4.6, 0.9)},0 {"3,0 ".repeat(50)}", 1.0, 4.5, 3)
  expect [0, 1, 2].filter(x => pixels.is_set(x, 0)) == [1]
}

// Here the speed changes by over 0.001 m/s in the smallest step that fixed point has across a cell.
test "even the steepest change in the wind stretches a limit by under 0.001 m/s" {
  for at in 1..97 {
    edge = 90.0 * F64(at + 1) / 97.0
    expect outside("0/0 0/90", 0.0, edge - 0.001, 97, 1).is_set(at, 0)
    expect outside("0/90\n0/0", 90.001 - edge, 90.0, 1, 97).is_set(0, at)
  }
}

type Small = Int where 1 <= it <= 24
type Tenths = Int where 0 <= it <= 120

// The least wind and the most strength at nine places in a pixel, or none if any is unknown.
fn extremes(forecast: Forecast, x: Int, y: Int, width: Int, height: Int) -> (F64, F64)? {
  var least = F64.infinity(), most = 0.0
  for i in [0.0, 0.5, 0.999999] {
    for j in [0.0, 0.5, 0.999999] {
      (across, down) = ((F64(x) + i) / F64(width), (F64(y) + j) / F64(height))
      (right, downward) = try forecast.wind_at(across, down)
      least = min(least, right.hypot(downward))
      most = max(most, try forecast.strength_at(across, down))
    }
  }

  (least, most)
}

test "a pixel is in range only if all of it is, and always if it's well inside" (
  forecast: Forecast,
  width: Small,
  height: Small,
  from: Tenths,
  span: Tenths,
) {
  set_time_limit(120s)
  (low, high) = (F64(from) / 20.0, F64(from) / 20.0 + F64(span + 1) / 10.0)
  pixels = outside(forecast.text(), low, high, 2 * width, 2 * height)

  // The wind changes by at most 34 m/s along a side of a cell.
  cells =
    F64(forecast.columns - 1) / F64(pixels.width) + F64(forecast.rows - 1) / F64(pixels.height)
  change = 34.0 * cells
  for y in 0..pixels.height {
    for x in 0..pixels.width {
      (least, most) = extremes(forecast, x, y, pixels.width, pixels.height) else {
        expect pixels.is_set(x, y)
        continue
      }

      if pixels.is_set(x, y) {
        expect least - change < max(low, 0.501) or most + change > high
      } else {
        expect least > max(low, 0.5) - 0.001 and most < high + 0.001
      }
    }
  }
}

// The rest of these tests run the whole command.

// Returns the columns of white_map that are tinted. Each has to be tinted all over or not at all.
pub fn tinted_columns(picture: Picture) -> List<Int> {
  from_to(0, 959).filter(x => {
    has_tint = count_of(picture, tinted_white, (x, 0, x + 1, 640)) > 0
    expect has_tint != (count_of(picture, white, (x, 0, x + 1, 640)) > 0)
    has_tint
  })
}

test "a steady wind just at a limit tints the whole map" with scenarios {
  with_tool(() => {
    Drawn { picture, warnings } =
      draw_on(white_map, each("225/4.5", "17/1", "2.7,-3.6"), "--spray 1,4.5")
    expect tinted_columns(picture) == from_to(0, 959) and warnings == ""
    expect picture.width == 960
      and cut_out(picture, 0, 640, 960, 16) == Picture.filled(960, 16, white)
    expect count_of(picture, tinted_white, (0, 656, 960, picture.height)) > 0
  })
}

test "wind that's out of range or calm gets no tint, and a last warning" with scenarios {
  (forecast, range, earlier) = each(
    ("225/4.51", "1,4.5", ""),
    ("17/0.99", "1,4.5", ""),
    ("270/0.4", "0,4.5", no_streaks_warning),
  )
  with_tool(() => {
    Drawn { picture, warnings } = draw_on(white_map, forecast, "--spray {range}")
    expect tinted_columns(picture) == [] and warnings == earlier + no_tint_warning
  })
}

test "the tint ends where the wind leaves the range" with scenarios {
  with_tool(() => {
    expect tinted_columns(draw_on(white_map, "270/0.2 270/9.8", "--spray 1.005,4.505").picture)
      == from_to(81, 429)
  })
}

test "winds that meet are tinted only where neither is strong and they don't cancel"
    with scenarios {
  with_tool(() => {
    expect tinted_columns(draw_on(white_map, "240/5 300/5", "--spray 1,4.5").picture) == []
    expect tinted_columns(draw_on(white_map, "270/8 90/8", "--spray 1,4.5").picture) == []

    // Columns 359 and 600 have exactly 1 m/s at an edge, so they're very nearly out of range.
    expect tinted_columns(draw_on(white_map, "270/4 90/4", "--spray 1,4.5").picture)
        .filter(x => x != 359 and x != 600)
      == from_to(0, 358) + from_to(601, 959)
  })
}

test "labels and missing data aren't tinted, and the tint moves no streak or mark" with scenarios {
  with_tool(() => {
    write_file("towns", "x,y,width,height\n200,300,60,20\n")
    plain = draw_on(white_map, "270/3 270/3 -", "--labels towns").picture
    Drawn { picture, warnings } =
      draw_on(white_map, "270/3 270/3 -", "--labels towns --spray 1,4.5")
    expect warnings == missing_warning
    for y in 0..640 {
      for x in 0..960 {
        (was, now) = (color_at(plain, x, y), color_at(picture, x, y))
        if 196 <= x <= 263 and 296 <= y <= 323 {
          expect now == white
        } else if x >= 480 or was == navy {
          expect now == was
        } else if was == white {
          expect now == tinted_white
        }
      }
    }
  })
}

test "the streaks go on a map that's averaged with --spray-color" (seed: u16, color: Color)
    with scenarios {
  set_time_limit(120s)
  var rng = random.new(seed)
  map = Picture {
    width: 320,
    height: 16,
    rgb: List.filled_by(3 * 320 * 16, _ => u8(rng.below(256))),
  }

  averaged = List.filled_by(map.rgb.size, at => u8((Int(map.rgb[at]) + color[at % 3]) >> 1))
  with_tool(() => {
    expected = draw_on(Picture { ..map, rgb: averaged }, "270/3").picture
    picture = draw_on(map, "270/3", "--spray 1,4.5 --spray-color {codec.hex(color)}").picture
    expect picture.rgb.starts_with(expected.rgb)
  })
}
