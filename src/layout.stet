// Fills the map with evenly spaced streaks. Each one offers seeds just outside its margin, so that
// its neighbors run beside it, and a sweep of the map starts again wherever those don't reach.
import random
import ./crossing
import ./field { Field }
import ./fixed { Vector, half, one }
import ./occupancy { Occupancy, are_spaced, has_pixel }
import ./pen { Pen }
import ./picture { Palette, Picture, changes_add_up, is_changed, untouched_ink_still_shows }
import ./stroke { Brush, Ink }
import ./trace { Streak, Tracer, room_ignores_length, seed_radius }

// Paints each streak, and passes it and its ink to on_painted, which lets a test look at them.
pub fn place_streaks(
  field: Field,
  edit occupancy: Occupancy,
  pen: Pen,
  palette: Palette,
  edit picture: Picture,
  on_painted: fn(Streak, Ink),
) {
  // A traced streak's ink always fits.
  claim every Occupancy.reserve(_, _) returned is_accepted { is_accepted }
  claim has_kept_track(old occupancy, occupancy), has_only_ink(old picture, picture, occupancy)
  claim shows_all_ink(picture, palette)

  var brush = Brush(), seeds = Deque<Vector>(), lengths = random.new(1)
  spacing = occupancy.spacing
  stride = max(min(spacing / 2, 4 * pen.width), pen.step() / one)
  for down in 0..field.height.ceil_div(stride) {
    invariant has_kept_track(old occupancy, occupancy)
    invariant has_only_ink(old picture, picture, occupancy)
    invariant shows_all_ink(picture, palette)

    for across in 0..field.width.ceil_div(stride) {
      invariant has_kept_track(old occupancy, occupancy)
      invariant has_only_ink(old picture, picture, occupancy)
      invariant shows_all_ink(picture, palette)

      seeds.push_back(Vector { x: across * stride * one + half, y: down * stride * one + half })
      while seeds.pop_front() is some(seed) {
        invariant has_kept_track(old occupancy, occupancy)
        invariant has_only_ink(old picture, picture, occupancy)
        invariant shows_all_ink(picture, palette)

        shortened = varied(pen, edit lengths)
        streak = Tracer { field, occupancy, pen: shortened }.trace(seed) else continue
        proof room_ignores_length(streak, pen, shortened)
        ink = brush.ink(streak, pen)
        spans = ink.outline.spans + ink.fill.spans
        proof crossing.nothing_is_crossed(streak, pen, spans, occupancy.obstacles)
        prove every column: Int, row: Int {
          if has_pixel(spans, column, row) { occupancy.is_free(column, row) }
        }

        prove every span in spans {
          every column in span.left..span.right {
            has_pixel(spans, column, span.y) and occupancy.is_free(column, span.y)
          }
        }

        if not occupancy.reserve(spans) { panic("a streak's ink left the room that it found") }
        prove every Picture.paint(_, earlier, _) returned _ {
          are_spaced(earlier.spans(), spans, spacing)
        }

        spec unpainted = picture
        picture.paint(ink, palette)
        prove every x: Int, y: Int {
          if is_changed(old picture, picture, x, y) {
            is_changed(old picture, unpainted, x, y) or has_pixel(spans, x, y)
          }
        } by {
          changes_add_up(old picture, unpainted, picture, x, y)
        }

        prove every earlier: Ink {
          if unpainted.shows_ink(earlier, palette) and are_spaced(earlier.spans(), spans, spacing) {
            picture.shows_ink(earlier, palette)
          }
        } by {
          untouched_ink_still_shows(unpainted, picture, earlier, palette)
        }

        on_painted(streak, ink)
        add_seeds_beside(streak, pen, spacing, edit seeds)
      }
    }
  }
}

// The obstacles and the spacing are as they were given, and it has gained just the painted ink.
spec fn has_kept_track(first: Occupancy, now: Occupancy) -> Bool {
  now.obstacles == first.obstacles and now.spacing == first.spacing and every x: Int, y: Int {
    has_pixel(now.inked, x, y) == (has_pixel(first.inked, x, y) or is_inked(x, y))
  }
}

// The picture has changed only under ink, and never on an obstacle.
spec fn has_only_ink(first: Picture, now: Picture, occupancy: Occupancy) -> Bool {
  now.width == first.width and now.height == first.height and every x: Int, y: Int {
    if is_changed(first, now, x, y) {
      has_pixel(occupancy.inked, x, y) and not occupancy.obstacles.is_set(x, y)
    }
  }
}

// Nothing has covered the color or the outline of any streak that's been painted.
pub spec fn shows_all_ink(picture: Picture, palette: Palette) -> Bool {
  every Picture.paint(_, ink, _) returned _ { picture.shows_ink(ink, palette) }
}

// Whether a streak that's been painted has ink on a pixel.
pub spec fn is_inked(x: Int, y: Int) -> Bool {
  any Picture.paint(_, ink, _) returned _ { has_pixel(ink.spans(), x, y) }
}

// Streaks of one length line up in bands, which look like weather fronts. The numbers are the same
// in every run, so the same forecast always gives the same picture.
fn varied(pen: Pen, edit lengths: random.Rng) -> Pen {
  Pen { ..pen, length: pen.length - lengths.below(pen.length / 2 + 1) }
}

// The seeds nearest the head come first, so that a neighbor is centered there and not side by side.
fn add_seeds_beside(streak: Streak, pen: Pen, spacing: Int, edit seeds: Deque<Vector>) {
  for index, point in reverse streak.points {
    if (streak.points.size - 1 - index) % 4 != 0 { continue }

    // The extra pixels allow for the smoothed edge, and for measuring from the edges of pixels.
    speed = point.flow.speed
    distance = pen.barb(speed) + (pen.outline + spacing + 2) * one + seed_radius(pen, speed)
    for side in [distance, -distance] {
      seeds.push_back(point.position.plus(point.flow.heading.sideways().times(side)))
    }
  }
}
