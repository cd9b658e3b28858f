import ./forecasts { Forecast }

fn complaint_about(text: Str) -> Text {
  _ = parse(text) catch e { return "{e}" }
  "it was accepted"
}

test "a forecast without time lines is one untitled grid" (forecast: Forecast) {
  expect parse("# time 06:00\n{forecast.text()}")
    == [Hour { title: none, grid: wind.parse(forecast.text()) }]
}

test "each hour's grid is read as it is alone, if it has the first one's size" (
  first: Forecast,
  other: Forecast,
) {
  second = each(other, Forecast { ..other, columns: first.columns, rows: first.rows })
  size_line = each("", "size {second.columns} {second.rows}\n")
  text = "\u{feff}# Tue\n\ntime b\n{first.text()}time a\n{size_line}{second.text()}".replace(
    "\n",
    each("\n", "\r\n", "\r"),
  )
  if (second.columns, second.rows) == (first.columns, first.rows) {
    expect parse(text) == [
      Hour { title: "b", grid: wind.parse(first.text()) },
      Hour { title: "a", grid: wind.parse(second.text()) },
    ]
  } else {
    expect complaint_about(text)
      == "line {4 + first.rows}: expected {first.columns} by {first.rows} points, found {second.columns} by {second.rows}"
  }
}

test "a title is the rest of its line, without a comment or outer blanks" {
  title = each("x", "Tuesday 12 January 07:00", "time  time", "size 1 1", `~"{\!`)
  expect parse(" \ttime\t {title} \t{each("", "# dawn, 6 °C")}\n-")[0].title == title
}

test "a bad title is refused" {
  rest = each("", "  ", "# 06:00", " Thursday 14 January 06:00", " a\tb", " 6°", " \u{7f}")
  expect complaint_about("time a\n-\ntime{rest}\n-")
    == "line 3: a title has to be 1 to 24 printable ASCII characters"
}

test "anything before the first time line is refused with that line's number" {
  expect complaint_about("{each("270/3", "size 1 1", "nonsense", "-")}\n\ntime a\n-")
    == "line 3: only blank lines and comments may come before the first time line"
}

test "an hour without points is refused with its time line's number" {
  rest = each("", "\n# not in yet\ntime c\n-", "\nsize 1 1\n")
  expect complaint_about("time a\n-\ntime b{rest}") == "line 3: there's no wind in it"
}

test "an hour is held to its size line before the first hour's size" {
  expect complaint_about("time a\nsize 2 1\n-") == "line 1: expected 2 by 1 points, found 1 by 1"
  expect complaint_about("time a\n-\ntime b\nsize 3 1\n- -")
    == "line 3: expected 3 by 1 points, found 2 by 1"
}

test "a mistake inside a grid keeps its own line, counted through the whole forecast" {
  grid = each("-\n- -", "-\nsize 1 1", "\nsize 0 1", "\n0/99", "\ntime06:00", "\n\u{feff}-")
  expect parse("time a\n-\ntime b\n{grid}") fails Invalid { line: some(5), .. }
}
