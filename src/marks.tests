// Hatching and dots, as the command draws them.
import random
import server/scenarios { write_file }
import ./command {
  Drawn, MapSide, Place, PointIndex, Upto6, dark_map, dots_warning, draw_on, missing_warning, navy,
  no_streaks_warning, paper, red, straw, usual_palette, white_map, with_tool, woods,
}
import ./field { Field }
import ./fixed { one }
import ./forecasts { Forecast, field_of }
import ./inked { pixels_of }
import ./labels { Label }
import ./layout
import ./pen { Pen }
import ./picture { white }
import ./pixels { color_at, count_of, cut_out }

fn is_padded(town: Label, x: Int, y: Int) -> Bool {
  -4 <= x - town.x < town.width + 4 and -4 <= y - town.y < town.height + 4
}

fn is_on_line(x: Int, y: Int) -> Bool { x % 12 == y % 12 or x % 12 + y % 12 == 12 }

// A plain model of a picture that has no missing data. It also returns whether it has any dots.
pub fn streaks_and_dots(
  take map: Picture,
  field: Field,
  obstacles: Bitmap,
  spacing: Side,
  pen: Pen,
) -> (Picture, Bool) {
  var picture = map, occupancy = Occupancy(obstacles, spacing), inked = List<(Int, Int)>()
  layout.place_streaks(field, edit occupancy, pen, usual_palette, edit picture, (_, ink) => {
    inked.append(pixels_of(ink.outline).keys() + pixels_of(ink.fill).keys())
  })

  reach = 2 * (spacing + pen.width) + 8
  var has_dots = false
  for y in 0..picture.height {
    if y % 8 > 1 { continue }
    nearby = inked.filter(((_, ink_y)) => (ink_y - y).abs() <= reach)
    for x in 0..picture.width {
      if x % 8 > 1 or obstacles.is_set(x, y) { continue }
      if nearby.any(((ink_x, _)) => (ink_x - x).abs() <= reach) { continue }
      picture.fill_box(x, y, x + 1, y + 1, navy)

      // If the pixel below is dotted too, the next row covers this.
      if pen.outline > 0 and not obstacles.is_set(x, y + 1) {
        picture.fill_box(x, y + 1, x + 1, y + 2, white)
      }

      has_dots = true
    }
  }

  (picture, has_dots)
}

// 40 by 30 points, in blocks of 10 by 10 that are each steady, calm or too rough for a streak.
fn patchwork(seed: u16) -> Text {
  var rng = random.new(seed), text = ""
  for _ in 0..3 {
    var row = ""
    for _ in 0..4 {
      steady = "{rng.below(360)}/{1 + rng.below(12)} "
      row.add(match rng.below(4) {
        0 => steady.repeat(10)
        1 => "0/0 ".repeat(10)
        else => "220/8 320/8 ".repeat(5)
      })
    }

    text.add("{row}\n".repeat(10))
  }

  text
}

test "missing data is cross-hatched" with scenarios {
  with_tool(() => {
    Drawn { picture, warnings } = draw_on(white_map, "270/5 270/5 -")
    expect [(480, 0), (481, 1), (486, 6)].all(((x, y)) => color_at(picture, x, y) == navy)
    expect color_at(picture, 481, 0) == white
    expect count_of(picture, navy, (480, 0, 960, 640)) == 46_920
    expect count_of(picture, white, (480, 0, 960, 640)) == 480 * 640 - 46_920
    expect warnings == missing_warning
  })
}

test "hatching leaves a label and its padding clear" with scenarios {
  with_tool(() => {
    write_file("towns", "x,y,width,height\n600,300,60,20\n")
    picture = draw_on(white_map, "270/5 270/5 -", "--labels towns").picture
    expect count_of(picture, white, (596, 296, 664, 324)) == 68 * 28
    expect color_at(picture, 588, 300) == navy
  })
}

test "with an outline, hatching has an edge that shows on a dark map" with scenarios {
  with_tool(() => {
    picture = draw_on(dark_map, "270/6 270/6 270/6 - 270/6", "--outline 2").picture
    for index, color in [navy, white, woods] { expect color_at(picture, 242, 2 + index) == color }
    expect [navy, white, woods].map(color => count_of(picture, color, (240, 0, 480, 320)))
      == [11_720, 11_680, 240 * 320 - 11_720 - 11_680]

    wider = draw_on(dark_map, "270/6 270/6 270/6 - 270/6", "--outline 4").picture
    expect cut_out(wider, 240, 0, 240, 320) == cut_out(picture, 240, 0, 240, 320)
  })
}

test "all missing data is hatched, and calm air and labels never are" (
  winds: Forecast,
  missing: PointIndex,
  width: MapSide,
  height: MapSide,
  outline: Outline,
  place: Place,
) with scenarios {
  set_time_limit(120s)
  forecast = Forecast { ..winds, missing }
  town = Label { x: place.0, y: place.1, width: place.2, height: place.3 }
  options = "--labels towns --outline {outline} --outline-color ff0000"
  with_tool(() => {
    write_file("towns", "x,y,width,height\n{town.x},{town.y},{town.width},{town.height}\n")
    picture = draw_on(Picture.filled(width, height, white), forecast.text(), options).picture
    for y in 0..height {
      for x in 0..width {
        if is_padded(town, x, y) {
          expect color_at(picture, x, y) == white
        } else if forecast.has_missing_in(x, y, width, height) {
          is_edge = outline > 0
            and y > 0
            and is_on_line(x, y - 1)
            and forecast.has_missing_in(x, y - 1, width, height)
            and not is_padded(town, x, y - 1)
          expect color_at(picture, x, y)
            == if is_on_line(x, y) { navy } else if is_edge { red } else { white }
        } else if forecast.has_gap_in(x, y, width, height) {
          expect color_at(picture, x, y) == white
        }
      }
    }
  })
}

test "wind that's too rough for streaks is dotted" with scenarios {
  with_tool(() => {
    forecast = "270/8 ".repeat(121) + "240/8 300/8 ".repeat(60)
    Drawn { picture, warnings } = draw_on(white_map, forecast)
    expect color_at(picture, 800, 320) == navy and color_at(picture, 801, 321) == navy
    expect color_at(picture, 802, 320) == white
    expect warnings == dots_warning

    // The west half has no dot, which is a square of four pixels with white all round it.
    for y in 8..640 by 8 {
      for x in 8..480 by 8 {
        expect not (color_at(picture, x, y) == navy
          and count_of(picture, white, (x - 1, y - 1, x + 3, y + 3)) == 12)
      }
    }
  })
}

test "wind that has no room for a streak is dotted" with scenarios {
  with_tool(() => {
    Drawn { picture, warnings } = draw_on(Picture.filled(3, 3, white), "270/5")
    expect count_of(picture, navy, (0, 0, 2, 2)) == 4
      and count_of(picture, white, (0, 0, 3, 3)) == 5
    expect warnings == dots_warning + no_streaks_warning
  })
}

test "calm air isn't dotted" with scenarios {
  with_tool(() => {
    expect draw_on(white_map, "0/0") == Drawn { picture: white_map, warnings: no_streaks_warning }
  })
}

test "with an outline, dots have an edge that shows on a dark map" with scenarios {
  with_tool(() => {
    picture = draw_on(dark_map, "270/5", "--width 400 --outline 1 --outline-color ffe680").picture
    expect [navy, straw].map(color => count_of(picture, color, (0, 0, 480, 320))) == [9_600, 4_800]
    for y in 2..320 by 8 { expect count_of(picture, straw, (0, y, 480, y + 1)) == 120 }
  })
}

test "all wind that's out of every streak's reach is dotted, and nothing else is" (
  seed: u16,
  extra_width: MapSide,
  extra_height: MapSide,
  spacing: Upto6,
  stroke_width: Upto6,
  outline: Outline,
  place: Place,
) with scenarios {
  set_time_limit(120s)
  map = Picture.filled(60 + extra_width, 40 + extra_height, paper)
  field = field_of(patchwork(seed), map.width, map.height)
  (x, y, width, height) = place
  var obstacles = field.gaps()
  obstacles.fill_box(x - 4, y - 4, x + width + 4, y + height + 4)
  pen = Pen { width: stroke_width, length: 150, top_speed: 10 * one, outline }
  (expected, has_dots) = streaks_and_dots(map, field, obstacles, spacing, pen)
  with_tool(() => {
    write_file("towns", "x,y,width,height\n{x},{y},{width},{height}\n")
    options = "--labels towns --spacing {spacing} --width {stroke_width} --outline {outline}"
    Drawn { picture, warnings } = draw_on(map, patchwork(seed), options)
    expect picture == expected
    expect warnings.contains(dots_warning) == has_dots
  })
}
