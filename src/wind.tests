import ./forecasts { Count, Forecast }

fn only_point(text: Str) -> Vector? { parse(text).points[0] }

test "a direction is where the wind comes from, and north is up" {
  expect only_point("0/2") == Vector { x: 0, y: 2 * one }
  expect only_point("90/2") == Vector { x: -2 * one, y: 0 }
  expect only_point("180/2") == Vector { x: 0, y: -2 * one }
  expect only_point("270/2") == Vector { x: 2 * one, y: 0 }
  expect only_point("360/2") == only_point("0/2")
}

test "components say where the wind goes" {
  expect only_point("1.5,-2") == Vector { x: 3 * one / 2, y: 2 * one }
}

test "comments, blank lines, tabs, CR LF and a byte-order mark are passed over" {
  grid = parse("\u{feff}# Tuesday\r\n1,0\t-  2,0 # the coast\r\n\r\n- 0/0 3,0")
  expect grid.columns == 3 and grid.rows == 2 and grid.missing_count() == 2
}

test "a CR by itself ends a row" { expect parse("270/5 270/5\r180/5 180/5\r").rows == 2 }

test "a grid is the same however its lines end" (forecast: Forecast) {
  text = forecast.text().replace("\n", each("", "# noon") + each("\n", "\r\n", "\r"))
  grid = parse(text)
  expect (grid.columns, grid.rows) == (forecast.columns, forecast.rows)
  expect grid == parse(forecast.text())
}

test "a mistake is reported with its place" {
  expect parse("# nothing\n") fails Invalid { problem: :empty, .. }
  expect parse("- -{each("\n", "\r\n", "\r").repeat(2)}-") fails Invalid {
    problem: :ragged,
    line: some(3),
    ..,
  }

  expect parse("- 361/1") fails Invalid { problem: :bad_direction, line: some(1), point: some(2) }
  expect parse("-1/1") fails Invalid { problem: :bad_direction, .. }
  expect parse(each("0/-1", "0/200.1", "9999,9999", "150,150")) fails Invalid {
    problem: :bad_speed,
    ..,
  }

  expect parse(each("5", "N/5", "0/5,5", "1,2,3", "nan,nan", "0/")) fails Invalid {
    problem: :malformed,
    ..,
  }
}

test "winds between the points are interpolated" {
  cell = parse("0,0 4,0\n0,-8 4,-16").cell(0, 0) else panic("nothing is missing")
  expect cell.at(0, 0) == Vector { x: 0, y: 0 }
  expect cell.at(one, one) == Vector { x: 4 * one, y: 16 * one }
  expect cell.at(one / 4, one / 2) == Vector { x: one, y: 5 * one }
}

test "a missing point takes out just the four cells around it" {
  grid = parse("1,0 1,0 1,0 1,0\n1,0 - 1,0 1,0\n1,0 1,0 1,0 1,0\n1,0 1,0 1,0 1,0")
  column = each(0..3)
  row = each(0..3)
  expect (grid.cell(column, row) is none) == (column < 2 and row < 2)
}

test "one point is a steady wind" {
  cell = parse("3,0").cell(0, 0) else panic("nothing is missing")
  expect cell.at(each(0, one), each(0, one)) == Vector { x: 3 * one, y: 0 }
}

type Tenths = Int where -1100 <= it <= 1100
type Degrees = Int where 0 <= it <= 360

test "a point is accepted just if it's at most 90 m/s, in either form" (
  a: Tenths,
  b: Tenths,
  degrees: Degrees,
) {
  (point, is_wind) =
    each(("{degrees}/{a}e-1", 0 <= a <= 900), ("{a}e-1,{b}e-1", a * a + b * b <= 900 * 900))
  if is_wind {
    expect parse("- -\n{point} -").missing_count() == 3
  } else {
    expect parse("- -\n{point} -") fails Invalid {
      problem: :bad_speed,
      line: some(2),
      point: some(1),
    }
  }
}

// Turning by the angle of a 3-4-5 triangle gives each pair of decimals whose speed is exactly 90.
test "exactly 90 m/s is accepted, however its components round" {
  var east = 90, north = 0
  for places in 1..=16 {
    (east, north) = (6 * east - 8 * north, 8 * east + 6 * north)
    expect parse("{east}e-{places},{north}e-{places} {north}e-{places},{east}e-{places}").columns
      == 2
  }

  expect parse(each("0/90.000001", "54,72.000001")) fails Invalid { problem: :bad_speed, .. }
}

test "a grid is accepted just if its size line is right, and is then read as without one" (
  forecast: Forecast,
  columns: Count,
  rows: Count,
) {
  text = "{each("", "\u{feff}# noon\n\n  ")}size {columns}\t{rows}{each("", "# both")}\n{forecast.text()}"
  if (columns, rows) == (forecast.columns, forecast.rows) {
    expect parse(text) == parse(forecast.text())
  } else {
    expect complaint_about(text)
      == "expected {columns} by {rows} points, found {forecast.columns} by {forecast.rows}"
  }
}

fn complaint_about(text: Str) -> Text {
  _ = parse(text) catch e { return "{e}" }
  "it was accepted"
}

test "wherever a grid with a size line is cut off, it's refused or has all of its points" (
  forecast: Forecast,
) {
  text = "size {forecast.columns} {forecast.rows}\n{forecast.text()}"
  for end in 0..=text.size {
    grid = parse(text[..end]) catch _ {
      expect end < text.trim().size
      continue
    }

    expect (grid.columns, grid.rows) == (forecast.columns, forecast.rows)
  }
}

test "a bad point, a ragged row and no wind are reported before a wrong size" {
  expect parse("size 5 5\n- x") fails Invalid { problem: :malformed, line: some(2), .. }
  expect parse("size 1 1\n- -\n-") fails Invalid { problem: :ragged, line: some(3), .. }
  expect parse("size 5 5\n") fails Invalid { problem: :empty, .. }
}
