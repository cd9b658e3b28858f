// Saving the picture. The command's other tests are in the files for their subjects.
import server/scenarios { check_all_or_nothing, run_command, write_file }
import ./command { with_tool }

test "an output that can't be saved has its own exit code" with scenarios {
  with_tool(() => { expect run_command("wind map -o nowhere/out").exit_code == 3 })
}

test "whatever fails, the output is the old file or the whole new one" with scenarios {
  with_tool(() => {
    write_file("out", "yesterday's picture")
    check_all_or_nothing("wind map -o out")
  })
}
