// Draws one hour's streaks, and states the rules that they keep. layout.stet chooses where they go.
import ./bitmap { Bitmap }
import ./crossing { is_border, is_on_both_sides, is_on_path }
import ./labels
import ./layout { is_inked, shows_all_ink }
import ./occupancy { Occupancy, are_spaced, has_pixel }
import ./picture { Picture, is_changed }
import ./scene { Scene }
import ./stroke { Brush }
import ./trace { follows_wind, points_downwind }

// Whether reserved pixels lie all along the border between two sides, even in a line one pixel
// thin.
spec fn is_walled_off(scene: Scene, side: Bitmap) -> Bool {
  every x: Int, y: Int, next_x: Int, next_y: Int {
    if is_border(side, x, y, next_x, next_y) {
      scene.is_reserved(x, y) or scene.is_reserved(next_x, next_y)
    }
  }
}

// Returns where the streaks and the obstacles are.
pub fn draw_streaks(scene: Scene, edit picture: Picture) -> Occupancy {
  claim picture.width == old picture.width and picture.height == old picture.height
  claim result.obstacles.width == scene.field.width
    and result.obstacles.height == scene.field.height
  claim every x: Int, y: Int { has_pixel(result.inked, x, y) == is_inked(x, y) }
  claim every x: Int, y: Int {
    result.obstacles.is_set(x, y) == (scene.field.gaps().is_set(x, y) or scene.is_labeled(x, y))
  }

  // Only ink that the occupancy bitmap has just accepted goes on the map.
  claim before Picture.paint(_, ink, _) { last Occupancy.reserve(spans: ink.spans()) returned true }

  // Calm air, missing data and town names are left as they were.
  claim every x: Int, y: Int {
    if is_changed(old picture, picture, x, y) { not scene.is_reserved(x, y) }
  }

  // So is every other pixel that has no streak on it.
  claim every x: Int, y: Int {
    if is_changed(old picture, picture, x, y) { is_inked(x, y) }
  }

  claim shows_all_ink(picture, scene.options.palette())

  // Each streak keeps the chosen spacing from all those before it.
  claim before Picture.paint(_, ink, _) {
    every Picture.paint(_, earlier, _) returned _ {
      are_spaced(earlier.spans(), ink.spans(), scene.options.spacing)
    }
  }

  // Each is drawn with the chosen outline, from a path that follows the forecast, and whose
  // arrowhead points downwind.
  claim before Picture.paint(_, ink, _) {
    last Brush.ink(_, streak, used) returned drawn
      and drawn == ink
      and used.outline == scene.options.outline
      and follows_wind(streak.points, scene.field)
      and points_downwind(streak.head(), scene.field, used)
  }

  // No streak has ink on both sides of a wall of calm air, missing data or town names.
  claim before Picture.paint(_, ink, _) {
    every side: Bitmap {
      if is_walled_off(scene, side) { not is_on_both_sides(ink.spans(), side) }
    }
  }

  // Nor does its path hop over a patch that's too small to be a wall.
  claim before Picture.paint(_, _, _) {
    last Brush.ink(_, streak, _) returned _ and every x: Int, y: Int {
      if is_on_path(streak, x, y) { not scene.is_reserved(x, y) }
    }
  }

  pen = scene.options.pen()
  var obstacles = scene.field.gaps()
  labels.add_to(scene.towns, scene.options.padding, edit obstacles)
  spec blocked = obstacles
  prove every x: Int, y: Int {
    if scene.is_reserved(x, y) { blocked.is_set(x, y) }
  }

  prove every side: Bitmap {
    if is_walled_off(scene, side) { crossing.is_blocked(side, blocked) }
  }

  var occupancy = Occupancy(obstacles, scene.options.spacing)
  layout.place_streaks(
    scene.field,
    edit occupancy,
    pen,
    scene.options.palette(),
    edit picture,
    (_, _) => {},
  )

  prove every x: Int, y: Int {
    if is_changed(old picture, picture, x, y) { not blocked.is_set(x, y) }
  }

  occupancy
}
