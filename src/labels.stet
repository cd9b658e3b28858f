// The places on the map where town names are printed.
import csv
import ./bitmap { Bitmap }

pub type Extent = i32 where it >= 1, "has to be at least 1"

// A rectangle of pixels, whose top left corner is x and y. It may reach off the map.
pub data Label { x: i32, y: i32, width: Extent, height: Extent }

Label is csv.Csv

// Other columns, such as the town's name, are passed over.
pub fn parse(text: Str) -> List<Label> {
  csv.decode<Label>(text, ',', csv.RecordOptions { trim_cells: true })
}

// Sets the pixels of each label, and those within the padding on every side.
pub fn mark(labels: [Label], padding: u16, edit obstacles: Bitmap) {
  for label in labels {
    left = Int(label.x) - padding
    top = Int(label.y) - padding
    right = Int(label.x) + label.width + padding
    bottom = Int(label.y) + label.height + padding
    obstacles.fill_box(left, top, right, bottom)
  }
}
