// These tests check the rules in NOTES.md on the ink itself, without using the occupancy bitmap.
import ./forecasts { Forecast, field_of }
import ./inked { pixels_of }
import ./labels { Label }
import ./pen { Outline }

const width = 120
const height = 90

type Spacing = Int where 1 <= it <= 9
type Width = Int where 1 <= it <= 12
type Length = Int where 1 <= it <= 150
type Corner = i32 where -5 <= it <= 100
type Extent = i32 where 1 <= it <= 30

data Placed { streak: Streak, pixels: Map<(Int, Int), u8> }

fn placed(
  forecast: Str,
  spacing: Spacing,
  pen: Pen,
  names: [Label] = [],
  padding: u16 = 2,
) -> List<Placed> {
  field = field_of(forecast, width, height)
  var obstacles = field.gaps(), all = List<Placed>()
  labels.add_to(names, padding, edit obstacles)
  var occupancy = Occupancy(obstacles, spacing)
  var picture = Picture { width, height, rgb: List.filled(3 * width * height, u8(255)) }
  palette = Palette { fill: [0, 0, 0], outline: [255, 0, 0] }
  place_streaks(field, edit occupancy, pen, palette, edit picture, (streak, ink) => {
    var pixels = pixels_of(ink.fill)
    for pixel, coverage in pixels_of(ink.outline) { pixels[pixel] = coverage }
    all.push(Placed { streak, pixels })
  })

  all
}

fn pen_of(stroke_width: Width, length: Length, outline: Outline = 0) -> Pen {
  Pen { width: stroke_width, length, top_speed: 10 * one, outline }
}

// Returns which streak is on each pixel, or -1.
fn owners_of(all: [Placed]) -> List<Int> {
  var owners = List.filled(width * height, -1)
  for index, each_placed in all {
    for (x, y), _ in each_placed.pixels {
      expect 0 <= x < width and 0 <= y < height and owners[y * width + x] == -1
      owners[y * width + x] = index
    }
  }

  owners
}

test "separate streaks never come closer than the spacing" (
  forecast: Forecast,
  spacing: Spacing,
  stroke_width: Width,
  length: Length,
  outline: Outline,
) {
  set_time_limit(120s)
  owners = owners_of(placed(forecast.text(), spacing, pen_of(stroke_width, length, outline)))
  for at, owner in owners {
    if owner < 0 { continue }
    (x, y) = (at % width, at / width)
    for other_y in y..min(y + spacing + 2, height) {
      for other_x in max(x - spacing - 1, 0)..min(x + spacing + 2, width) {
        other = owners[other_y * width + other_x]
        if other < 0 or other == owner { continue }
        (across, down) = (max((other_x - x).abs() - 1, 0), max(other_y - y - 1, 0))
        expect across * across + down * down >= spacing * spacing
      }
    }
  }
}

test "no ink is on calm air, missing data, a label or its padding" (
  forecast: Forecast,
  spacing: Spacing,
  stroke_width: Width,
  town: (Corner, Corner, Extent, Extent),
  outline: Outline,
) {
  set_time_limit(120s)
  label = Label { x: town.0, y: town.1, width: town.2, height: town.3 }
  for each_placed in placed(forecast.text(), spacing, pen_of(stroke_width, 80, outline), [label]) {
    for (x, y), _ in each_placed.pixels {
      expect not forecast.has_gap_in(x, y, width, height)
      expect not (-2 <= x - label.x < label.width + 2 and -2 <= y - label.y < label.height + 2)
    }
  }
}

// The wall is one pixel thin. Where it slopes, its pixels touch only at their corners.
test "no streak has ink on both sides of a thin wall" {
  set_time_limit(120s)
  slope = each(0, 1, -1)
  wall = List.filled_by(height, y => Label {
    x: i32(60 + slope * (y - 45)),
    y: i32(y),
    width: 1,
    height: 1,
  })

  // The widest of these only just has room on each side.
  (stroke_width, outline) = each((1, 0), (12, 0), (1, 4), (10, 2))
  pen = pen_of(stroke_width, 150, outline)
  var reached = Set<Int>()
  for each_placed in placed(each("270/1", "225/1", "135/1", "80/9"), 1, pen, wall, padding: 0) {
    sides = Set.of(each_placed.pixels.keys().map(((x, y)) => (x - wall[y].x).sign()))
    expect sides.size == 1
    reached.add_all(sides)
  }

  expect reached == Set.of([-1, 1])
}

test "every arrowhead points downwind" (forecast: Forecast, stroke_width: Width, length: Length) {
  set_time_limit(120s)
  for each_placed in placed(forecast.text(), 3, pen_of(stroke_width, length)) {
    head = each_placed.streak.head()
    (x, y) = (F64(head.position.x) / F64(one), F64(head.position.y) / F64(one))
    (right, down) = forecast.wind_at(x / F64(width), y / F64(height)) else panic("it's on a gap")
    speed = right.hypot(down)

    // Going the way that the model's wind blows, there's ink all the way to a tip.
    arrow_length = 4.0 + 1.25 * (1.0 + F64(stroke_width - 1) * min(speed, 10.0) / 10.0)
    for share in [0.2, 0.5, 0.7] {
      column = (x + right / speed * arrow_length * share).floor().to_int_clamped()
      row = (y + down / speed * arrow_length * share).floor().to_int_clamped()
      expect each_placed.pixels.has((column, row))
    }

    // And the body comes from behind it.
    tail = each_placed.streak.points[each_placed.streak.points.size - 2].position
    expect F64(head.position.x - tail.x) * right + F64(head.position.y - tail.y) * down > 0.0
  }
}

// The way that the model's wind blows at a place, in radians.
fn bearing_at(forecast: Forecast, x: F64, y: F64) -> F64 {
  (right, down) = forecast.wind_at(x / F64(width), y / F64(height)) else panic("it's on a gap")
  down.atan2(right)
}

fn are_within(degrees: F64, a: F64, b: F64) -> Bool { (a - b).cos() >= degrees.to_radians().cos() }

fn in_pixels(position: Vector) -> (F64, F64) {
  (F64(position.x) / F64(one), F64(position.y) / F64(one))
}

// The extra tenths of a degree allow for fixed point, in the slowest wind.
test "the wind turns at most 10 degrees in a step, and 15 from an arrowhead's base to its tip" (
  forecast: Forecast,
  stroke_width: Width,
  length: Length,
) {
  set_time_limit(120s)
  pen = pen_of(stroke_width, length)
  for each_placed in placed(forecast.text(), 1, pen) {
    places = each_placed.streak.points.map(point => in_pixels(point.position))
    bearings = places.map(((x, y)) => bearing_at(forecast, x, y))
    for i in 1..bearings.size { expect are_within(10.2, bearings[i - 1], bearings[i]) }

    (x, y) = places[places.size - 1]
    bearing = bearings[bearings.size - 1]
    reach = 2.0 * F64(pen.barb(each_placed.streak.head().flow.speed)) / F64(one)
    at_tip = bearing_at(forecast, x + reach * bearing.cos(), y + reach * bearing.sin())
    expect are_within(15.2, bearing, at_tip)
  }
}

// A layout that drew nothing would pass every test above.
test "a steady wind fills the map evenly" {
  degrees = each(0, 30, 90, 135, 200, 270)
  owners = owners_of(placed("{degrees}/4", 4, pen_of(3, 40)))
  for top in 0..=height - 20 by 5 {
    for left in 0..=width - 20 by 5 {
      expect (20 * 20).any_below(i => owners[(top + i / 20) * width + left + i % 20] >= 0)
    }
  }
}

// Each row of streaks is seeded beside the last: 3.1 pixels out to a barb, then the spacing and 2
// more, then the 4 that a seed needs. Both rows' outlines come on top of that.
test "in a steady wind, rows of streaks are evenly spaced, and no further apart than they need be" {
  (spacing, outline) = each((1, 0), (4, 0), (9, 0), (1, 3), (4, 1))

  // A row runs right across the map. At a small spacing, short streaks also fit between their
  // tails.
  heads = placed("270/4", spacing, Pen { ..pen_of(3, 150), length: 1000, outline })
    .map(each_placed => in_pixels(each_placed.streak.head().position))
  var rows = heads.filter(((x, _)) => x > 108.0).map(((_, y)) => y)
  rows.sort()
  expect rows.size >= 5
  for i in 1..rows.size {
    expect (rows[i] - rows[i - 1] - F64(spacing + 2 * outline) - 9.1).abs() < 0.1
  }
}

test "lengths vary from half of the chosen one up to all of it" {
  var lengths = random.new(1), seen = Set<Int>()
  for _ in 0..500 { seen.add(varied(pen_of(3, 20), edit lengths).length) }
  expect seen == Set.of(List.filled_by(11, i => 10 + i))
}

test "air that's cut off by missing data still gets its streaks" {
  all = placed("0/5 0/5 0/5 - 0/5 0/5 0/5", 4, pen_of(3, 40))
  expect all.any(each_placed => each_placed.streak.head().position.x < 40 * one)
  expect all.any(each_placed => each_placed.streak.head().position.x > 80 * one)
}

test "calm air and missing data get no streaks" {
  expect placed(each("0/0", "123/0.5", "-", "9,0 -"), 4, pen_of(3, 40)).is_empty()
}

// How many pixels' worth of ink a streak has in each column of the map.
fn Placed.thicknesses(self) -> List<F64> {
  var totals = List.filled(width, 0.0)
  for (x, _), coverage in @pixels { totals[x] += F64(coverage) / 255.0 }
  totals
}

test "where a strong wind drops to a breath, an arrowhead's barbs still stand out" {
  all = placed("{"270/10 ".repeat(40)} {"270/0.6 ".repeat(4)} 0/0", 4, pen_of(each(6, 12), 150))
  expect not all.is_empty()
  for each_placed in all {
    base = each_placed.streak.head().position.x / one
    thicknesses = each_placed.thicknesses()
    expect thicknesses[base] > thicknesses[base - 4] + 1.0
  }
}

// A row of points, in bands that each have one of these winds. They're a few pixels wide.
fn bands_of(winds: [Text], seed: u16) -> Text {
  var rng = random.new(seed), row = ""
  for _ in 0..12 {
    row.add("{winds[rng.below(winds.size)]} ".repeat(1 + rng.below(12)))
  }

  row
}

test "in any gusts, an arrowhead is wider than the body behind it" (
  seed: u16,
  degrees: u16,
  stroke_width: Width,
  length: Length,
) {
  set_time_limit(120s)
  pen = Pen { ..pen_of(1, length), width: stroke_width * each(1, 3) }
  forecast = bands_of([0.6, 3.0, 6.0, 12.0].map(speed => "{degrees % 360}/{speed}"), seed)
  for each_placed in placed(forecast, 1, pen) {
    head = each_placed.streak.head()
    barb = pen.barb(head.flow.speed)

    // Just behind the barbs, there's no solid ink as far out as they reach.
    neck = head.position.plus(head.flow.heading.times(-barb))
    for side in [barb, -barb] {
      beside = neck.plus(head.flow.heading.sideways().times(side))
      expect each_placed.pixels.get((beside.x / one, beside.y / one)) != 255
    }
  }
}
