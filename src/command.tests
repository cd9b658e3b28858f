// Helpers for the tests that run the real main on a simulated machine. Each of those tests is in
// the file for its subject, such as marks.tests.
import server/scenarios { CommandResult, read_file_bytes, run_command, write_file }
import ./main
import ./picture { Color, Palette, Picture, white }
import ./png/decode { decode }
import ./png/encode { encode }

pub const paper: Color = [240, 230, 200]
pub const navy: Color = [0x17, 0x3a, 0x6b]
pub const woods: Color = [0x1c, 0x34, 0x20]
pub const straw: Color = [0xff, 0xe6, 0x80]
pub const red: Color = [255, 0, 0]
pub const tinted_white: Color = [0x7f, 0xe3, 0xa7]

pub const usual_palette = Palette { fill: navy, outline: white }

pub const blank_map = Picture.filled(90, 60, paper)
pub const white_map = Picture.filled(960, 640, white)
pub const dark_map = Picture.filled(480, 320, woods)

pub const noon = "# Noon\n270/6 4.5,-1\n250/9 280/3\n"

pub const bad_map = "map.png: it isn't a PNG file"

pub const missing_warning =
  "wind-streaks: the forecast is missing 1 point, so some places are unknown (cross-hatched)\n"

pub const dots_warning = "wind-streaks: some wind couldn't be drawn as streaks (dotted)\n"

pub const no_streaks_warning =
  "wind-streaks: no streaks were drawn: the air is calm or missing, or there's no room for one\n"

pub const no_tint_warning = "wind-streaks: no place is tinted as in the spraying range\n"

pub type Upto6 = Int where 1 <= it <= 6
pub type MapSide = Int where 1 <= it <= 70
pub type PointIndex = u8 where it < 16
type Corner = i32 where -5 <= it <= 60
type Extent = i32 where 1 <= it <= 20

// A label's x, y, width and height.
pub type Place = (Corner, Corner, Extent, Extent)

// Runs a scene on a machine that has the files wind, towns and map.
pub fn with_tool(scene: fn()) {
  files: [(Str, Str)] = [("wind", noon), ("towns", "name,x,y,width,height\nAshby,40,25,12,6\n")]

  scenarios.run(main.main, autostart: false, files: files.map(z => (z.0, z.1.bytes)), () => {
    write_file("map", encode(blank_map))
    scene()
  })
}

pub data Drawn { picture: Picture, warnings: Text }

// Runs the command with the forecast on standard input. It has to succeed.
pub fn draw_on(map: Picture, forecast: Str, options: Str = "") -> Drawn {
  write_file("map", encode(map))
  outcome = run_command("- map {options} -o out", input: forecast)
  expect outcome.exit_code == 0
  picture = decode(read_file_bytes("out") else panic("nothing was saved"))
  Drawn { picture, warnings: outcome.stderr }
}

// The map is read after the grid, so a complaint about it means that the grid was accepted.
pub fn outcome_of(forecast: Str) -> CommandResult {
  write_file("wind.txt", forecast)
  write_file("map.png", "not a picture\n")
  run_command("wind.txt map.png -o out.png")
}

pub fn refusal(message: Str) -> CommandResult {
  CommandResult { exit_code: 2, stderr: "wind-streaks: {message}\n" }
}

pub fn titled(warnings: Str, title: Str) -> Text {
  warnings.replace("wind-streaks: ", "wind-streaks: {title}: ")
}
