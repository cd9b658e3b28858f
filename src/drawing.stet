// Puts the whole picture together: each hour's tint, streaks and marks, and any sheet around them.
import ./field { Field }
import ./hours { Hour }
import ./labels { Label }
import ./layout { is_inked, shows_all_ink }
import ./marks { draw_dots, draw_hatching, is_dot_edge, is_dotted, is_hatch_edge, is_hatched }
import ./options { Options }
import ./picture { Palette, Picture, is_changed, untouched_ink_still_shows }
import ./scene { Scene }
import ./sheet { NoRoom, Sheet, maps_are_apart }
import ./speed { to_fixed_rounding_up }
import ./spray { draw_tint, may_be_tinted }
import ./streaks { draw_streaks }
import ./stroke { Ink }
import ./wind { Grid }

// A picture, and a summary for each hour that's in it.
pub data Drawing { picture: Picture, summaries: List<Summary> }

pub data Summary { has_streaks: Bool, has_dots: Bool, has_tint: Bool }

// Draws all of the hours, on a sheet with a legend unless there's only a bare grid to show.
pub fn draw_forecast(
  forecast: [Hour],
  towns: [Label],
  options: Options,
  take map: Picture,
) -> Drawing fails NoRoom {
  require forecast.size >= 1

  spec is_plain = forecast[0].title is none and options.spray is none
  spec plan = Sheet(forecast, old map, options.columns, options.spacing)

  // Without time lines or --spray, the picture is just the map with its wind.
  claim if is_plain {
    succeeds and result.picture == draw_hour(forecast[0].grid, towns, options, old map).picture
  }

  // Otherwise each panel's map is exactly what that hour's grid gives alone.
  claim if succeeds and not is_plain {
    every index, hour in forecast {
      if draw_hour(hour.grid, towns, options, old map) returns alone {
        result.picture.shows(alone.picture, plan.left(index), plan.top(index))
      }
    }
  }

  if forecast[0].title is none and options.spray is none {
    return draw_hour(forecast[0].grid, towns, options, map)
  }

  sheet = Sheet(forecast, map, options.columns, options.spacing)
  legend = options.legend()
  var picture = sheet.with_titles(forecast, legend.height(sheet.width()))
  legend.draw(sheet.legend_top(), edit picture)

  var summaries = List<Summary>()
  for index, hour in forecast {
    invariant every earlier in 0..index {
      if draw_hour(forecast[earlier].grid, towns, options, map) returns alone {
        picture.shows(alone.picture, sheet.left(earlier), sheet.top(earlier))
      }
    }

    prove every earlier in 0..index {
      sheet.left(index) >= sheet.left(earlier) + map.width
        or sheet.top(index) >= sheet.top(earlier) + map.height
    } by {
      maps_are_apart(sheet, earlier, index)
    }

    panel = draw_hour(hour.grid, towns, options, copy map)
    picture.paste(panel.picture, sheet.left(index), sheet.top(index))
    summaries.append(panel.summaries)
  }

  Drawing { picture, summaries }
}

// Dots go where the streaks don't reach, so these two ask about the streaks that were drawn.
spec fn gets_dot(scene: Scene, x: Int, y: Int) -> Bool {
  last draw_streaks returned occupancy and is_dotted(scene, occupancy, x, y)
}

spec fn gets_dot_edge(scene: Scene, x: Int, y: Int) -> Bool {
  last draw_streaks returned occupancy and is_dot_edge(scene, occupancy, x, y)
}

// Draws one hour on the map: the tint, the streaks and then the marks.
pub fn draw_hour(grid: Grid, towns: [Label], options: Options, take map: Picture) -> Drawing {
  spec forecast = Field {
    grid,
    width: old map.width,
    height: old map.height,
    calm_speed: to_fixed_rounding_up(options.calm),
  }

  spec expected = Scene { field: forecast, towns, options }

  claim result.picture.width == old map.width and result.picture.height == old map.height

  // The streaks are all drawn in one go, from what was given.
  claim draw_streaks.calls.size <= 1 and draw_streaks returned _
  claim never uses Picture.paint except [draw_streaks]
  claim before draw_streaks(given, _) { identical(given, expected) }

  // Calm air, missing data and town names are left as they were, but for the hatching and its edge.
  claim every x: Int, y: Int {
    if is_changed(old map, result.picture, x, y) {
      is_hatched(expected, x, y) or is_hatch_edge(expected, x, y) or not expected.is_reserved(x, y)
    }
  }

  // So is every other pixel that has no streak, dot or edge on it, and isn't in the spraying range.
  claim every x: Int, y: Int {
    if is_changed(old map, result.picture, x, y) {
      is_hatched(expected, x, y)
        or is_hatch_edge(expected, x, y)
        or is_inked(x, y)
        or gets_dot(expected, x, y)
        or gets_dot_edge(expected, x, y)
        or may_be_tinted(expected, x, y)
    }
  }

  // No outline hides a streak's own color, and no tint, mark or other streak hides either of them.
  claim shows_all_ink(result.picture, Palette {
    fill: options.color.color,
    outline: options.outline_color.color,
  })

  // Missing data never passes for still air.
  claim every x: Int, y: Int {
    if is_hatched(expected, x, y) { result.picture.has_color(x, y, options.color.color) }
  }

  // Nor does wind that got no streaks.
  claim every x: Int, y: Int {
    if gets_dot(expected, x, y) { result.picture.has_color(x, y, options.color.color) }
  }

  // With an outline, the marks have an edge in its color, so that they show on a dark map too.
  claim every x: Int, y: Int {
    if is_hatch_edge(expected, x, y) or gets_dot_edge(expected, x, y) {
      result.picture.has_color(x, y, options.outline_color.color)
    }
  }

  claim result.summaries.size == 1
    and result.summaries[0].has_dots == any x: Int, y: Int { gets_dot(expected, x, y) }

  var picture = map
  calm_speed = to_fixed_rounding_up(options.calm)
  field = Field { grid, width: picture.width, height: picture.height, calm_speed }
  scene = Scene { field, towns, options }
  has_tint = draw_tint(scene, edit picture)
  occupancy = draw_streaks(scene, edit picture)
  spec unmarked = picture

  draw_hatching(scene, edit picture)
  has_dots = draw_dots(scene, occupancy, edit picture)

  // The dots keep off missing data, so they leave the hatching's edge as it was.
  prove every x: Int, y: Int {
    if is_hatch_edge(scene, x, y) { picture.has_color(x, y, options.outline_color.color) }
  }

  prove every x: Int, y: Int {
    if is_changed(unmarked, picture, x, y) { not is_inked(x, y) }
  }

  prove every ink: Ink {
    if any Picture.paint(_, painted, _) returned _ { painted == ink } {
      picture.shows_ink(ink, options.palette())
    }
  } by {
    untouched_ink_still_shows(unmarked, picture, ink, options.palette())
  }

  has_streaks = not occupancy.inked.is_empty()
  Drawing { picture, summaries: [Summary { has_streaks, has_dots, has_tint }] }
}
