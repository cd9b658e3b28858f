// The legend under a sheet's panels: a column of samples, each with its words beside it.
import ./bitmap { Bitmap, Side }
import ./field { Flow }
import ./fixed { Vector, one }
import ./font { letter_height }
import ./marks
import ./pen { Outline, Pen, tip_lead }
import ./picture { Color, Palette, Picture, tinted, white }
import ./sheet { NoRoom }
import ./speed { MetersPerSecond, to_fixed_rounding_up }
import ./spray { Range }
import ./stroke { Brush }
import ./trace { Point, Streak }

const margin = 12
const line_height = letter_height + 4
const gray: Color = [0x80, 0x80, 0x80]

// It keeps the speeds as they were given, since rounding them would show in its words.
pub data Legend {
  streak_width: Side,
  outline: Outline,
  spacing: Side,
  palette: Palette,
  top_speed: MetersPerSecond,
  calm: MetersPerSecond,
  tint: Tint?,
}

pub data Tint { range: Range, color: Color }

// The samples aren't traced, so this pen's length is never used.
fn Legend.pen(self) -> Pen {
  Pen {
    width: @streak_width,
    length: 1,
    top_speed: to_fixed_rounding_up(@top_speed),
    outline: @outline,
  }
}

// A streak's speed is in fixed point.
type Sample = streak(Size) | hatching | dots | blank | tint(Color)

// Its top is measured from the legend's.
data Row { sample: Sample, lines: List<Text>, top: Int, height: Int }

fn Legend.entries(self) -> List<(Sample, Text)> {
  var entries: List<(Sample, Text)> = [
    (:streak(@pen().top_speed / 4), "{number(@top_speed / 4.0)} m/s"),
    (:streak(@pen().top_speed / 2), "{number(@top_speed / 2.0)} m/s"),
    (:streak(@pen().top_speed), "{number(@top_speed)} m/s or more"),
    (:hatching, "Wind unknown"),
    (:dots, "Wind that couldn't be drawn as streaks"),
    (:blank, "Calm, up to {number(@calm)} m/s (away from streaks and names)"),
  ]

  if @tint is some(tint) {
    entries.push(
      (
        :tint(tint.color),
        "Wind in range: {number(tint.range.low)} to {number(tint.range.high)} m/s",
      )
    )
  }

  entries
}

// Fixed point can't tell speeds apart beyond five places.
fn number(speed: F64) -> Text { speed.to_fixed(5).without_trailing_zeros() }

// Returns its height on a sheet of this width.
pub fn Legend.height(self, width: Int) -> Int fails NoRoom {
  last = @rows(width).last() else panic("a legend has entries")
  last.top + last.height + margin
}

// The picture has to be white, and have room for it.
pub fn Legend.draw(self, top: Int, edit picture: Picture) fails NoRoom {
  for row in @rows(picture.width) {
    middle = top + row.top + row.height / 2
    sample = @picture_of(row.sample)
    picture.paste(sample, margin, middle - sample.height / 2)
    for index, line in row.lines {
      y = middle - height_of(row.lines) / 2 + index * line_height
      font.write(line, @words_left(), y, edit picture)
    }
  }
}

fn Legend.rows(self, width: Int) -> List<Row> fails NoRoom {
  var rows = List<Row>(), top = 0
  for (sample, words) in @entries() {
    lines = wrapped(words, width - @words_left() - margin) else fail NoRoom {
      reason: "the legend doesn't fit: it needs a wider map, or a smaller --width",
    }

    // The samples are streaks like any others, so they keep the spacing.
    if not rows.is_empty() {
      top += if sample is :streak(_) { max(margin, @spacing) } else { margin }
    }

    height = max(@sample_height(sample), height_of(lines))
    rows.push(Row { sample, lines, top, height })
    top += height
  }

  rows
}

// Breaks a text into lines of at most this width. Returns none if a word is wider.
fn wrapped(text: Str, width: Int) -> List<Text>? {
  var lines = List<Text>()
  for word in text.words() {
    if font.width_of(word) > width { return none }
    if edit lines.last() is some(line) and font.width_of("{line} {word}") <= width {
      line.add(" {word}")
    } else {
      lines.push(word)
    }
  }

  lines
}

fn height_of(lines: [Text]) -> Int { (lines.size - 1) * line_height + letter_height }

fn Legend.words_left(self) -> Int { margin + @sample_width() + margin }

// A sample streak's ink stays this many pixels inside its box, but for its smoothed edge.
fn Legend.inset(self) -> Int { 3 + @outline }

// The pixels from a sample streak's tail to its arrowhead's base.
fn Legend.body_length(self) -> Int { max(64, 3 * @streak_width) }

fn Legend.sample_width(self) -> Int {
  @body_length() + (@pen().barb(@pen().top_speed) * tip_lead / one).ceil_div(one) + 2 * @inset()
}

fn Legend.sample_height(self, sample: Sample) -> Int {
  if sample is :streak(speed) { 2 * (@pen().barb(speed).ceil_div(one) + @inset()) } else { 24 }
}

fn Legend.picture_of(self, sample: Sample) -> Picture {
  (width, height) = (@sample_width(), @sample_height(sample))
  var picture = Picture.filled(width, height, @color_behind())
  nowhere = Bitmap(width, height)
  match sample {
    :streak(speed) => {
      var brush = Brush()
      picture.paint(brush.ink(@sample_streak(speed, height / 2), @pen()), @palette)
    }
    :hatching => {
      var everywhere = Bitmap(width, height)
      everywhere.fill_box(0, 0, width, height)
      @draw_marks(marks.hatching(everywhere, nowhere), edit picture)
    }
    :dots => @draw_marks(marks.dots(nowhere, [], 0), edit picture)
    :blank => fill_with_border(white, edit picture)
    :tint(color) => fill_with_border(tinted(white, color), edit picture)
  }

  picture
}

fn Legend.draw_marks(self, marked: Bitmap, edit picture: Picture) {
  marks.draw(marked, @outline, @palette, edit picture, (_, _) => true)
}

fn Legend.color_behind(self) -> Color {
  has_pale_outline = @outline > 0 and is_pale(@palette.outline)
  if is_pale(@palette.fill) or has_pale_outline { gray } else { white }
}

// Whether a color's contrast with white is under 2 to 1, as WCAG measures it.
fn is_pale(color: Color) -> Bool {
  luminance =
    0.2126 * light_of(color[0]) + 0.7152 * light_of(color[1]) + 0.0722 * light_of(color[2])
  1.05 / (luminance + 0.05) < 2.0
}

// Turns an sRGB level into linear light, from 0 to 1.
fn light_of(level: u8) -> F64 {
  share = F64(level) / 255.0
  if share <= 0.04045 { share / 12.92 } else { ((share + 0.055) / 1.055).pow(2.4) }
}

fn fill_with_border(color: Color, edit picture: Picture) {
  picture.fill_box(0, 0, picture.width, picture.height, gray)
  picture.fill_box(1, 1, picture.width - 1, picture.height - 1, color)
}

fn Legend.sample_streak(self, speed: Size, y: Int) -> Streak {
  flow = Flow { heading: Vector { x: one, y: 0 }, speed }
  step = @pen().step()
  points = List.filled_by(@body_length() * one / step + 1, index => {
    Point { position: Vector { x: @inset() * one + index * step, y: y * one }, flow }
  })

  Streak { points }
}
