// Why the wind is in range wherever neither it nor its headroom is too slow.
part of spray

proof fn enough_of_both_is_in_range(
  range: Range,
  field: Field,
  winds: Field,
  headroom: Field,
  position: Vector,
) {
  require winds == Field { ..field, calm_speed: max(field.calm_speed, range.low_limit() - slack) }
  require headroom.width == field.width, headroom.height == field.height
  require headroom.grid.is_headroom_of(field.grid),
    headroom.calm_speed == ceiling - range.high_limit() - slack
  require field.calm_speed >= 0, winds.is_windy(position), headroom.is_windy(position)
  claim range.holds_at(field, position)

  across = position.x * field.grid.cells_across() / field.width
  down = position.y * field.grid.cells_down() / field.height
  headroom_bounds_the_strength(field.grid, headroom.grid, across, down)
  the_strength_bounds_the_wind(field.grid, across, down)
  least = max(range.low_limit() - tolerance, 0)
  product_grows(least, least, winds.calm_speed, winds.calm_speed)
  product_grows(field.calm_speed, field.calm_speed, winds.calm_speed, winds.calm_speed)
  if headroom.wind_at(position) is some(spare) and field.strength_at(position) is some(strength) {
    product_grows(spare.x, spare.x, headroom.calm_speed, headroom.calm_speed)
    product_grows(
      strength + 4,
      strength + 4,
      range.high_limit() + tolerance,
      range.high_limit() + tolerance,
    )
  }
}
