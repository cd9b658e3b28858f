// The places on the map where town names are printed.
import csv
import ./bitmap { Bitmap }

pub type Extent = i32 where it >= 1, "has to be at least 1"

// A rectangle of pixels, whose top left corner is x and y. It may reach off the map.
pub data Label { x: i32, y: i32, width: Extent, height: Extent }

Label is csv.Csv

// Other columns, such as the town's name, are passed over.
pub fn parse(text: Str) -> List<Label> {
  csv.decode<Label>(text, ',', csv.RecordOptions { trim_cells: true })
}

pub spec fn is_near(label: Label, x: Int, y: Int, padding: Int) -> Bool {
  -padding <= x - label.x < label.width + padding
    and -padding <= y - label.y < label.height + padding
}

// Sets the pixels of each label, and those within the padding on every side.
pub fn add_to(labels: [Label], padding: u16, edit obstacles: Bitmap) {
  claim every x: Int, y: Int {
    obstacles.is_set(x, y)
      == ((old obstacles).is_set(x, y) or any label in labels { is_near(label, x, y, padding) })
  }

  for label in labels {
    left = Int(label.x) - padding
    top = Int(label.y) - padding
    right = Int(label.x) + label.width + padding
    bottom = Int(label.y) + label.height + padding
    obstacles.fill_box(left, top, right, bottom)
  }
}
