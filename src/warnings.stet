// What a user is told about a finished picture, so that blank map isn't misread.
import ./drawing { Summary }
import ./hours { Hour }
import ./options { Options }

// Returns each hour's warnings under its title, and then any about the whole forecast.
pub fn about(forecast: [Hour], summaries: [Summary], options: Options) -> List<Text> {
  var warnings = List<Text>()
  for index, hour in forecast {
    for warning in about_hour(hour, summaries[index]) {
      warnings.push(if hour.title is some(title) { "{title}: {warning}" } else { warning })
    }
  }

  if options.spray is not none and not summaries.any(summary => summary.has_tint) {
    warnings.push("no place is tinted as in the spraying range")
  }

  warnings
}

fn about_hour(hour: Hour, summary: Summary) -> List<Text> {
  var warnings = List<Text>()
  missing = hour.grid.missing_count()
  if missing > 0 {
    warnings.push(
      "the forecast is missing {missing.with_noun("point")}, so some places are unknown (cross-hatched)"
    )
  }

  if summary.has_dots {
    warnings.push("some wind couldn't be drawn as streaks (dotted)")
  }

  if not summary.has_streaks {
    warnings.push("no streaks were drawn: the air is calm or missing, or there's no room for one")
  }

  warnings
}
