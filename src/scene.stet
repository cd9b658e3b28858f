// All that one hour's map is drawn from. The tint, the streaks and the marks each take a Scene.
import ./field { Field }
import ./labels { Label }
import ./options { Options }

pub data Scene { field: read Field, towns: [Label], options: read Options }

// Whether a pixel is on a label or its padding.
pub spec fn Scene.is_labeled(self, x: Int, y: Int) -> Bool {
  any town in @towns { labels.is_near(town, x, y, @options.padding) }
}

// Whether a pixel has calm air or missing data in it, or is on a label or its padding.
pub spec fn Scene.is_reserved(self, x: Int, y: Int) -> Bool {
  opaque
  @field.has_gap_in(x, y) or @is_labeled(x, y)
}
