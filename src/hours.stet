// A forecast's hours: a grid after each time line, or else just one grid.
import ./wind { Grid, Invalid, WrongSize }

pub type Title = Text where 1 <= it.size <= 24, it.bytes.all(c => c is ' '..='~')

// It has no title only if the forecast has no time lines, and so no other hour.
pub data Hour { title: Title?, grid: Grid }

// The line is that hour's time line, counted from 1.
pub data BadHour { line: Int, reason: Text }

pub BadHour is Shown {
  fn text(self) -> Text { "line {@line}: {@reason}" }
}

// README.md describes the format.
pub fn parse(text: Str) -> List<Hour> fails Invalid | WrongSize | BadHour {
  // All of the hours have the first one's size.
  claim if succeeds {
    result.size >= 1 and every hour in result { hour.grid.shape() == result[0].grid.shape() }
  }

  // Each grid is one that was checked against its size line.
  claim if succeeds {
    every hour in result {
      any wind.parse_lines(_, _) returned grid { grid == hour.grid }
    }
  }

  // One bad grid spoils the whole forecast.
  claim if succeeds { wind.parse_lines never failed }

  lines = wind.lines_of(text)
  var starts = List<Int>()
  for index, line in lines {
    if line.words().first() == "time" { starts.push(index) }
  }

  first = starts.first() else return [Hour { title: none, grid: wind.parse(text) }]
  if not lines[..first].all(line => line.trim().is_empty()) {
    reason = "only blank lines and comments may come before the first time line"
    fail BadHour { line: first + 1, reason }
  }

  var hours = List<Hour>()
  for index, start in starts {
    end = starts.get(index + 1) else lines.size
    hours.push(parse_hour(lines[start..end], start + 1))
    (expected, found) = (hours[0].grid.shape(), hours[index].grid.shape())
    if found != expected {
      fail BadHour { line: start + 1, reason: "{WrongSize { expected, found }}" }
    }
  }

  hours
}

// The lines begin with a time line, whose number is given.
fn parse_hour(lines: [Str], line: Int) -> Hour fails Invalid | BadHour {
  title = Title.of(lines[0].trim().trim_prefix("time").trim())
    else fail BadHour { line, reason: "a title has to be 1 to 24 printable ASCII characters" }

  // A mistake that has no line of its own is given the time line's.
  grid = wind.parse_lines(lines[1..], line + 1) catch e {
    if e is Invalid(mistake) and mistake.line is not none { fail mistake }
    fail BadHour { line, reason: "{e}" }
  }

  Hour { title, grid }
}
