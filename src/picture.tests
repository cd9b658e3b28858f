import ./occupancy { Span }

test "ink changes only its own pixels, each by its coverage" {
  var picture = Picture { width: 3, height: 2, rgb: List.filled(18, u8(200)) }
  spans: List<Span> = [Span { y: 0, left: 1, right: 3 }, Span { y: 1, left: 0, right: 1 }]
  picture.paint_layer(Layer { spans, coverage: [255, 51, 255] }, [0, 100, 250])
  expect picture.rgb[..9] == [200, 200, 200, 0, 100, 250, 160, 180, 210]
  expect picture.rgb[9..] == [0, 100, 250, 200, 200, 200, 200, 200, 200]
}

test "each span takes up the coverage where the last one left off" (
  coverage: [u8; 5],
  under: u8,
  color: Color,
) {
  var picture = Picture { width: 3, height: 2, rgb: List.filled(18, under) }
  spans: List<Span> = [
    Span { y: 0, left: 0, right: 1 },
    Span { y: 0, left: 2, right: 3 },
    Span { y: 1, left: 0, right: 3 },
  ]
  picture.paint_layer(Layer { spans, coverage: coverage[..] }, color)
  for index, pixel in [0, 2, 3, 4, 5] {
    share = F64(coverage[index]) / 255.0
    for channel, over in color {
      expect F64(picture.rgb[3 * pixel + channel])
        == (F64(under) * (1.0 - share) + F64(over) * share).round()
    }
  }
}

test "an outline goes over the map, and under the streak's own color" {
  var picture = Picture.filled(5, 1, [0, 0, 255])
  outline = Layer { spans: [Span { y: 0, left: 1, right: 5 }], coverage: [51, 255, 255, 255] }
  fill = Layer { spans: [Span { y: 0, left: 3, right: 5 }], coverage: [51, 255] }
  picture.paint(Ink { outline, fill }, Palette { fill: [255, 0, 0], outline: [0, 255, 0] })
  expect picture.rgb == [0, 0, 255, 0, 51, 204, 0, 255, 0, 51, 204, 0, 255, 0, 0]
}
