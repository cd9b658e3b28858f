// Lays out a panel for each hour, in rows from the top left. A panel is a map under its title.
import ./bitmap { Side }
import ./font
import ./hours { Hour }
import ./picture { Picture, white }

pub type Count = Int where it >= 1, "has to be at least 1"

const title_strip = 32
const title_margin = 8

// The strip is the height above each map.
pub data Sheet {
  map_width: Side,
  map_height: Side,
  columns: Count,
  rows: Count,
  gap: Side,
  strip: Size,
}

pub data NoRoom { reason: Text }

// The gaps keep the streaks of neighboring panels at their spacing.
pub fn Sheet.new(hours: [Hour], map: Picture, columns: Count, spacing: Side) -> Sheet {
  Sheet {
    map_width: map.width,
    map_height: map.height,
    columns: min(columns, hours.size),
    rows: hours.size.ceil_div(columns),
    gap: max(16, spacing),
    strip: if hours[0].title is none { 0 } else { title_strip },
  }
}

pub fn Sheet.width(self) -> Int { @columns * (@map_width + @gap) - @gap }

pub fn Sheet.legend_top(self) -> Int { @rows * (@strip + @map_height + @gap) }

// These two give the top left corner of an hour's map.
pub fn Sheet.left(self, hour: Size) -> Int { hour % @columns * (@map_width + @gap) }

pub fn Sheet.top(self, hour: Size) -> Int {
  hour / @columns * (@strip + @map_height + @gap) + @strip
}

// A later hour's map is a gap to the right of an earlier one's, or else a gap and a strip below it.
pub proof fn maps_are_apart(sheet: Sheet, earlier: Size, later: Size) {
  require earlier < later
  claim sheet.left(later) >= sheet.left(earlier) + sheet.map_width + sheet.gap
    or sheet.top(later) >= sheet.top(earlier) + sheet.map_height + sheet.gap + sheet.strip
}

// Returns a white picture that has the titles, and room for the maps and the legend.
pub fn Sheet.with_titles(self, hours: [Hour], legend_height: Size) -> Picture fails NoRoom {
  (across, down) = (@width(), @legend_top() + legend_height)
  (some(width), some(height)) = (Side.of(across), Side.of(down)) else fail NoRoom {
    reason: "the picture would be {across.with_commas()} by {down.with_commas()} pixels, and can't be over 32,767 either way",
  }

  var picture = Picture.filled(width, height, white)
  for index, hour in hours {
    title = hour.title else continue
    needed = font.width_of(title) + 2 * title_margin
    if needed > @map_width {
      fail NoRoom {
        reason: "the title \"{title}\" doesn't fit: it needs a map {needed} pixels wide",
      }
    }

    top = @top(index) - (title_strip + font.letter_height) / 2
    font.write(title, @left(index) + title_margin, top, edit picture)
  }

  picture
}
