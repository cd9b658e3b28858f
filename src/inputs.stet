// Reads the forecast, the labels and the map, and keeps --out from replacing any of them.
import cli
import io
import system
import ./hours { Hour }
import ./labels { Label }
import ./options { Options }
import ./picture { Picture }
import ./png/decode { decode }

pub data BadInput { message: Text }

pub fn refuse_to_overwrite_inputs(options: Options) {
  claim if succeeds and options.out.file() is not none {
    every file in options.labels {
      any refuse_to_overwrite(checked, _) returned _ { identical(checked, file) }
    }
  }

  out = options.out.path() else return
  if options.wind.file() is none and file_on_stdin() is some(redirected) {
    existing = io.stat(out) catch e { fail BadInput { message: "{e}" } }
    if existing is some(stat) and stat.is_same_file(redirected) {
      fail BadInput { message: "--out would overwrite the file on standard input" }
    }
  }

  for input in [options.wind.file(), options.map] {
    file = input else continue
    refuse_to_overwrite(file, out) catch io.Error(e) { fail BadInput { message: "{e}" } }
  }

  for index, file in options.labels {
    refuse_to_overwrite(file, out) catch io.Error(e) {
      _ = read_all_labels(options.labels[..index])  // An earlier bad file is the one to report.
      fail BadInput { message: "{e}" }
    }
  }
}

// Returns none for a pipe or another stream.
fn file_on_stdin() -> system.Stat? {
  if Stdin.stat_file() is :ok(stat) { return stat }

  // That takes a file for a stream if it's partly read, or open for writing too.
  stat = try (io.stat("/dev/stdin") catch e { fail BadInput { message: "{e}" } })
  if stat.kind is :file { stat } else { none }
}

fn refuse_to_overwrite(input: cli.File, out: Path) {
  if io.is_same_file(out, input.path()) {
    fail BadInput { message: "--out would overwrite the input {input.text()}" }
  }
}

fn read_bytes(path: Path?) -> List<u8> {
  io.reader_or_stdin(path).read_all() catch e { fail BadInput { message: "{e}" } }
}

fn read_text(path: Path?, name: Str) -> Text {
  read_bytes(path).into_text() else fail BadInput { message: "{name}: it isn't UTF-8 text" }
}

pub fn read_forecast(file: cli.FileOrDash) -> List<Hour> {
  claim if succeeds { last hours.parse returned parsed and parsed == result }

  text = read_text(file.path(), file.text())
  hours.parse(text) catch e { fail BadInput { message: "{file.text()}: {e}" } }
}

pub fn read_all_labels(files: [cli.File]) -> List<Label> {
  // Every file is read, and none of its names is lost.
  claim if succeeds {
    every file in files {
      any read_labels(given) returned names {
        identical(given, file) and every name in names { result.has(name) }
      }
    }
  }

  var towns = List<Label>()
  for file in files { towns.append(read_labels(file)) }
  towns
}

fn read_labels(file: cli.File) -> List<Label> {
  text = read_text(file.path(), file.text())
  labels.parse(text) catch e { fail BadInput { message: "{file.text()}: {e}" } }
}

pub fn read_map(file: cli.File) -> Picture {
  bytes = read_bytes(file.path())
  decode(bytes) catch problem {
    fail BadInput { message: "{file.text()}: {problem.message}" }
  }
}
