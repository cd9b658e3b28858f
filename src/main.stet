// wind-streaks WIND MAP --out FILE
//
// The command itself: it has the inputs read and drawn, then saves the picture and prints any
// warnings. Only this module and inputs.stet use ports.
import cli
import io
import system
import ./drawing { draw_forecast, draw_hour }
import ./inputs { BadInput, read_all_labels, read_forecast, read_map, refuse_to_overwrite_inputs }
import ./legend { Legend }
import ./options { Options }
import ./picture { Picture }
import ./png/encode { encode }
import ./sheet { NoRoom }
import ./warnings

data WriteFailed { message: Text }

fn run(options: Options) {
  // The wind, the labels, the options and the map that are drawn are those that were given.
  claim before draw_forecast(shown, reserved, chosen, background) {
    identical(chosen, options)
      and (last read_map returned decoded and decoded == background)
      and last read_forecast returned given
      and given == shown
      and last read_all_labels(files) returned names
      and identical(files, options.labels)
      and names == reserved
  }

  // The picture is encoded just as it was drawn.
  claim before encode(saved) {
    any draw_forecast(_, _, _, _) returned drawn { drawn.picture == saved }
  }

  claim draw_forecast.calls.size <= 1
  claim never uses Picture.paint except [draw_hour, Legend.draw]
  claim never uses Picture.mark except [draw_hour, Legend.draw]

  // Nothing is written until every input has been accepted, and found not to be the output.
  claim never uses files except [files.read, io.is_same_file, io.save_or_print]
  claim before io.save_or_print(_, _) {
    refuse_to_overwrite_inputs returned _ and read_map returned _ and draw_forecast returned _
  }

  refuse_to_overwrite_inputs(options)
  forecast = read_forecast(options.wind)
  towns = read_all_labels(options.labels)
  map = read_map(options.map)

  drawing = draw_forecast(forecast, towns, options, map)

  // These are worded now, so that the forecast's memory is free before the picture is encoded.
  to_warn_of = warnings.about(forecast, drawing.summaries, options)
  io.save_or_print(options.out.path(), add => add(encode(drawing.picture))) catch e {
    fail WriteFailed { message: "{e}" }
  }

  for warning in to_warn_of { warn(warning) }
}

// The name goes inside, or a title that begins like JSON would be escaped.
fn warn(message: Str) { Log.line(system.unquoted_line("wind-streaks: {message}")) }

fn report(exit_code: u8, message: Str) -> u8 {
  io.report(exit_code, "wind-streaks: {system.unquoted_line(message)}")
}

pub fn main() -> u8 {
  options = cli.read<Options>("wind-streaks") catch e { return cli.report(e) }
  run(options) catch failure {
    return match failure {
      BadInput(problem) => report(2, problem.message)
      NoRoom(problem) => report(2, problem.reason)
      WriteFailed(problem) => report(3, problem.message)
    }
  }

  0
}
