// Blank map reads as still air. These marks go where there are no streaks for some other reason.
import ./bitmap { Bitmap, Side, is_before }
import ./labels
import ./occupancy { Occupancy, Span, has_pixel }
import ./pen { Outline }
import ./picture { Palette, Picture, is_changed }
import ./scene { Scene }

// Hatching's lines are this many pixels apart, both across and down.
const hatch_period = 12

// Dots are squares of this size, and one starts at each multiple of the period, across and down.
const dot_size = 2
const dot_period = 8

// The rules give their own numbers, so that changing one of those above breaks a proof.
spec fn is_on_hatch(x: Int, y: Int) -> Bool { (x + y) % 12 == 0 or (x - y) % 12 == 0 }

spec fn is_on_dot(x: Int, y: Int) -> Bool { x % 8 < 2 and y % 8 < 2 }

pub spec fn is_hatched(scene: Scene, x: Int, y: Int) -> Bool {
  is_on_hatch(x, y) and scene.field.has_missing_in(x, y) and not scene.is_labeled(x, y)
}

// The occupancy is what draw_streaks left. Its obstacles are the labels with their padding, the
// pixels that are taken for calm or missing, and all of those off the map.
pub spec fn is_dotted(scene: Scene, occupancy: Occupancy, x: Int, y: Int) -> Bool {
  opaque
  reach = 2 * (scene.options.spacing + scene.options.width) + 8
  is_on_dot(x, y)
    and not occupancy.obstacles.is_set(x, y)
    and not is_near(occupancy.inked, reach, x, y)
}

// With an outline, a mark has an edge just below it, wherever that kind of mark is allowed.
pub spec fn is_hatch_edge(scene: Scene, x: Int, y: Int) -> Bool {
  opaque
  scene.options.outline > 0
    and is_hatched(scene, x, y - 1)
    and not is_hatched(scene, x, y)
    and scene.field.has_missing_in(x, y)
    and not scene.is_labeled(x, y)
}

pub spec fn is_dot_edge(scene: Scene, occupancy: Occupancy, x: Int, y: Int) -> Bool {
  opaque
  scene.options.outline > 0
    and 0 < y < occupancy.obstacles.height
    and is_dotted(scene, occupancy, x, y - 1)
    and not is_dotted(scene, occupancy, x, y)
    and not occupancy.obstacles.is_set(x, y)
}

pub fn draw_hatching(scene: Scene, edit picture: Picture) {
  require picture.width == scene.field.width, picture.height == scene.field.height
  claim picture.width == old picture.width and picture.height == old picture.height
  claim every x: Int, y: Int {
    if is_hatched(scene, x, y) {
      picture.has_color(x, y, scene.options.color.color)
    } else if is_hatch_edge(scene, x, y) {
      picture.has_color(x, y, scene.options.outline_color.color)
    } else {
      not is_changed(old picture, picture, x, y)
    }
  }

  var labeled = Bitmap(scene.field.width, scene.field.height)
  labels.add_to(scene.towns, scene.options.padding, edit labeled)
  missing = scene.field.missing()
  hatched = hatching(missing, labeled)
  draw(hatched, scene.options.outline, scene.options.palette(), edit picture, (x, y) => {
    missing.is_set(x, y) and not labeled.is_set(x, y)
  })
}

// Returns whether there were any.
pub fn draw_dots(scene: Scene, occupancy: Occupancy, edit picture: Picture) -> Bool {
  claim picture.width == old picture.width and picture.height == old picture.height
  claim every x: Int, y: Int {
    if is_dotted(scene, occupancy, x, y) {
      picture.has_color(x, y, scene.options.color.color)
    } else if is_dot_edge(scene, occupancy, x, y) {
      picture.has_color(x, y, scene.options.outline_color.color)
    } else {
      not is_changed(old picture, picture, x, y)
    }
  }

  claim every x: Int, y: Int {
    if is_changed(old picture, picture, x, y) {
      not occupancy.obstacles.is_set(x, y) and not has_pixel(occupancy.inked, x, y)
    }
  }

  claim result == any x: Int, y: Int { is_dotted(scene, occupancy, x, y) }

  reach = dot_reach(scene.options.spacing, scene.options.width)
  dotted = dots(occupancy.obstacles, occupancy.inked, reach)
  draw(dotted, scene.options.outline, scene.options.palette(), edit picture, (x, y) => {
    not occupancy.obstacles.is_set(x, y)
  })

  not dotted.is_empty()
}

spec fn needs_hatch(missing: Bitmap, labeled: Bitmap, x: Int, y: Int) -> Bool {
  is_on_hatch(x, y) and missing.has(x, y) and not labeled.is_set(x, y)
}

// Returns the pixels of the cross-hatching.
pub fn hatching(missing: Bitmap, labeled: Bitmap) -> Bitmap {
  claim result.width == missing.width and result.height == missing.height
  claim every x: Int, y: Int { result.has(x, y) == needs_hatch(missing, labeled, x, y) }

  var hatched = Bitmap(missing.width, missing.height)
  for y in 0..missing.height {
    if missing.is_clear(y, 0, missing.width) { continue }
    for x in 0..missing.width {
      invariant every column: Int, row: Int {
        hatched.has(column, row)
          == (is_before(column, row, x, y) and needs_hatch(missing, labeled, column, row))
      }

      is_on_line = (x + y) % hatch_period == 0 or (x - y) % hatch_period == 0
      if is_on_line and missing.is_set(x, y) and not labeled.is_set(x, y) {
        hatched.fill(y, x, x + 1)
      }
    }
  }

  hatched
}

// Whether there's ink within reach of a pixel, both across and down.
spec fn is_near(ink: [Span], reach: Int, x: Int, y: Int) -> Bool {
  any ink_x: Int, ink_y: Int {
    has_pixel(ink, ink_x, ink_y) and -reach <= ink_x - x <= reach and -reach <= ink_y - y <= reach
  }
}

// Wind that's this near to a streak's ink isn't dotted, since that streak shows it. The reach has
// to span the blank map that's usual between neighboring streaks, which grows with the spacing, and
// with the room that their arrowheads need.
fn dot_reach(spacing: Side, streak_width: Side) -> Size { 2 * (spacing + streak_width) + 8 }

// Whether the pattern has dots in this column, or in this row.
fn has_dots_at(line: Int) -> Bool { line % dot_period < dot_size }

// Returns the pixels of the dots. It spreads the ink across and then down, so that a long reach
// takes hardly longer than a short one.
pub fn dots(obstacles: Bitmap, ink: [Span], reach: Size) -> Bitmap {
  proved require every x: Int, y: Int {
    if has_pixel(ink, x, y) { 0 <= y < obstacles.height }
  }

  claim result.width == obstacles.width and result.height == obstacles.height
  claim every x: Int, y: Int {
    result.has(x, y)
      == (is_on_dot(x, y) and not obstacles.is_set(x, y) and not is_near(ink, reach, x, y))
  }

  beside = spread_across(ink, reach, obstacles.width, obstacles.height)
  prove every x: Int, y: Int, row: Int {
    if beside.has(x, row) and -reach <= row - y <= reach { is_near(ink, reach, x, y) }
  } by {
    beside_is_near(ink, reach, x, y, row)
  }

  var dotted = Bitmap(obstacles.width, obstacles.height)
  for x in 0..obstacles.width {
    invariant dotted.width == obstacles.width and dotted.height == obstacles.height
    invariant every column: Int, row: Int {
      dotted.has(column, row) == (column < x and needs_dot(obstacles, beside, reach, column, row))
    }

    if has_dots_at(x) { dot_column(x, obstacles, beside, reach, edit dotted) }
  }

  dotted
}

// Returns the pixels that have ink within reach in their own row.
fn spread_across(ink: [Span], reach: Size, width: Side, height: Side) -> Bitmap {
  claim result.width == width and result.height == height
  claim every x in 0..width {
    every y in 0..height { result.is_set(x, y) == is_beside(ink, reach, x, y) }
  }

  var beside = Bitmap(width, height)
  for span in ink {
    if span.left < span.right { beside.fill(span.y, span.left - reach, span.right + reach) }
  }

  beside
}

spec fn is_beside(ink: [Span], reach: Int, x: Int, y: Int) -> Bool {
  any span in ink {
    span.y == y and span.left < span.right and span.left - reach <= x < span.right + reach
  }
}

proof fn beside_is_near(ink: [Span], reach: Size, x: Int, y: Int, row: Int) {
  require is_beside(ink, reach, x, row), -reach <= row - y <= reach
  claim is_near(ink, reach, x, y)

  prove every span in ink {
    if span.left < span.right {
      has_pixel(ink, min(max(x, span.left), span.right - 1), span.y)
    }
  }
}

spec fn needs_dot(obstacles: Bitmap, beside: Bitmap, reach: Int, x: Int, y: Int) -> Bool {
  is_on_dot(x, y)
    and not obstacles.is_set(x, y)
    and not any row: Int { beside.has(x, row) and -reach <= row - y <= reach }
}

fn dot_column(x: Int, obstacles: Bitmap, beside: Bitmap, reach: Size, edit dotted: Bitmap) {
  proved require 0 <= x < obstacles.width, has_dots_at(x)
  proved require beside.width == obstacles.width, beside.height == obstacles.height
  proved require dotted.width == obstacles.width, dotted.height == obstacles.height
  claim dotted.width == obstacles.width and dotted.height == obstacles.height
  claim every column: Int, row: Int {
    dotted.has(column, row)
      == ((old dotted).has(column, row)
        or (column == x and needs_dot(obstacles, beside, reach, x, row)))
  }

  // This moves down to the first row that's set in beside, and isn't out of reach above y.
  var next = 0
  for y in 0..obstacles.height {
    invariant every column: Int, row: Int {
      dotted.has(column, row)
        == ((old dotted).has(column, row)
          or (column == x and row < y and needs_dot(obstacles, beside, reach, x, row)))
    }

    if not has_dots_at(y) or obstacles.is_set(x, y) { continue }
    next = max(next, y - reach)
    while next < beside.height and not beside.is_set(x, next) {
      invariant every row in y - reach..next { not beside.has(x, row) }

      next += 1
    }

    is_out_of_reach = next >= beside.height or next > y + reach
    prove if not is_out_of_reach { beside.has(x, next) }
    if is_out_of_reach { dotted.fill(y, x, x + 1) }
  }
}

// Draws marks. With an outline they get an edge, on the pixels where their kind is allowed.
pub fn draw(
  marked: Bitmap,
  outline: Outline,
  palette: Palette,
  edit picture: Picture,
  is_allowed: fn(Int, Int) -> Bool,
) {
  require marked.width == picture.width, marked.height == picture.height
  claim picture.width == old picture.width and picture.height == old picture.height
  claim every x: Int, y: Int {
    if marked.has(x, y) {
      picture.has_color(x, y, palette.fill)
    } else if outline > 0 and is_just_below(marked, x, y) and is_allowed(x, y) {
      picture.has_color(x, y, palette.outline)
    } else {
      not is_changed(old picture, picture, x, y)
    }
  }

  if outline > 0 { picture.mark(edge_of(marked, is_allowed), palette.outline) }
  picture.mark(marked, palette.fill)
}

pub spec fn is_just_below(marked: Bitmap, x: Int, y: Int) -> Bool {
  opaque
  marked.has(x, y - 1) and not marked.is_set(x, y)
}

fn edge_of(marked: Bitmap, is_allowed: fn(Int, Int) -> Bool) -> Bitmap {
  claim result.width == marked.width and result.height == marked.height
  claim every x: Int, y: Int {
    result.has(x, y) == (is_just_below(marked, x, y) and is_allowed(x, y))
  }

  var edge = Bitmap(marked.width, marked.height)
  for y in 1..marked.height {
    if marked.is_clear(y - 1, 0, marked.width) { continue }
    for x in 0..marked.width {
      invariant every column: Int, row: Int {
        edge.has(column, row)
          == (is_before(column, row, x, y)
            and is_just_below(marked, column, row)
            and is_allowed(column, row))
      }

      if marked.is_set(x, y - 1) and not marked.is_set(x, y) and is_allowed(x, y) {
        edge.fill(y, x, x + 1)
      }
    }
  }

  edge
}
