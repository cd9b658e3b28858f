// Ways for a test to look at ink.
import ./stroke { Layer }

// Returns the coverage of each pixel that has any, by its x and y.
pub fn pixels_of(ink: Layer) -> Map<(Int, Int), u8> {
  var pixels = Map<(Int, Int), u8>()
  for span in ink.spans {
    for x in span.left..span.right { pixels[(x, span.y)] = ink.coverage[pixels.size] }
  }

  expect pixels.size == ink.coverage.size
  pixels
}
