// Reads the forecast, the labels and the map, and keeps --out from replacing any of them.
import cli
import io
import system
import ./hours { Hour }
import ./labels { Label }
import ./options { Options }
import ./picture { Picture }
import ./png/decode { decode }

pub data BadInput { message: Text }

fn read_bytes(path: Path?) -> List<u8> {
  io.reader_or_stdin(path).read_all() catch e { fail BadInput { message: "{e}" } }
}

fn read_text(path: Path?, name: Str) -> Text {
  read_bytes(path).into_text() else fail BadInput { message: "{name}: it isn't UTF-8 text" }
}

pub fn read_forecast(file: cli.FileOrDash) -> List<Hour> {
  claim if succeeds { last hours.parse returned parsed and parsed == result }

  text = read_text(file.path(), file.text())
  hours.parse(text) catch e { fail BadInput { message: "{file.text()}: {e}" } }
}

pub fn read_all_labels(files: [cli.File]) -> List<Label> {
  // Every file is read, and none of its names is lost.
  claim if succeeds {
    every file in files {
      any read_labels(given) returned names {
        identical(given, file) and every name in names { result.has(name) }
      }
    }
  }

  var towns = List<Label>()
  for file in files { towns.append(read_labels(file)) }
  towns
}

fn read_labels(file: cli.File) -> List<Label> {
  text = read_text(file.path(), file.text())
  labels.parse(text) catch e { fail BadInput { message: "{file.text()}: {e}" } }
}

pub fn read_map(file: cli.File) -> Picture {
  bytes = read_bytes(file.path())
  decode(bytes) catch problem {
    fail BadInput { message: "{file.text()}: {problem.message}" }
  }
}

// The file is none for standard input. labels_before counts the files of labels ahead of this one.
data Input { file: cli.File?, labels_before: Size = 0 }

// An input is unreachable if its path or the output's can't be followed, as when access is denied.
type Comparison = different | same | unreachable(Text)

pub fn refuse_to_overwrite_inputs(options: Options) {
  // Every input has been found not to be the output.
  claim if succeeds and options.out.file() is not none {
    is_cleared(options.wind.file())
      and is_cleared(options.map)
      and every file in options.labels { is_cleared(file) }
  }

  out = options.out.path() else return
  inputs = inputs_of(options)
  for index, input in inputs {
    invariant every earlier in 0..index { is_cleared(inputs[earlier].file) }

    match input.compare_with(out) {
      :different => {}
      :same => fail BadInput { message: "--out would overwrite {input.description()}" }
      :unreachable(reason) => fail first_mistake(options.labels[..input.labels_before], reason)
    }
  }
}

spec fn is_cleared(file: cli.File?) -> Bool {
  any Input.compare_with(input, _) returned :different { identical(input.file, file) }
}

fn inputs_of(options: Options) -> List<Input> {
  claim result.size == 2 + options.labels.size
  claim identical(result[0].file, options.wind.file()) and identical(result[1].file, options.map)
  claim every index, file in options.labels { identical(result[2 + index].file, file) }

  var inputs: List<Input> = [Input { file: options.wind.file() }, Input { file: options.map }]
  for index, file in options.labels { inputs.push(Input { file, labels_before: index }) }
  inputs
}

fn Input.description(self) -> Text {
  if @file is some(file) { "the input {file.text()}" } else { "the file on standard input" }
}

fn Input.compare_with(self, out: Path) -> Comparison {
  is_same = @is_at(out) catch e { return :unreachable("{e}") }
  if is_same { :same } else { :different }
}

fn Input.is_at(self, path: Path) -> Bool fails io.Error {
  if @file is some(file) { return io.is_same_file(path, file.path()) }
  file_on_stdin() is some(redirected)
    and io.stat(path) is some(stat)
    and stat.is_same_file(redirected)
}

// Returns none for a pipe or another stream.
fn file_on_stdin() -> system.Stat? fails io.Error {
  if Stdin.stat_file() is :ok(stat) { return stat }

  // Stdin.stat_file also answers :stream for a file that's partly read, or open for writing too.
  // /dev/stdin still leads to such a file, on the systems that have it.
  stat = try io.stat("/dev/stdin")
  if stat.kind is :file { stat } else { none }
}

// Of several bad files of labels, the first is the one to report. An unreachable one is found
// before any has been read, so those ahead of it have to be read now.
fn first_mistake(earlier_labels: [cli.File], reason: Str) -> BadInput {
  _ = read_all_labels(earlier_labels) catch mistake { return mistake }
  BadInput { message: reason }
}
