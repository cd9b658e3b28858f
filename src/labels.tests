import random
import server/scenarios { run_command, write_file }
import ./command { Place, Upto6, bad_map, blank_map, draw_on, noon, paper, refusal, with_tool }
import ./pixels { count_of }

test "columns are found by name, and a name may hold a comma" {
  expect parse("name,y,x,width,height\n\"Ashby, Upper\", 2, -1, 30, 9\n")
    == [Label { x: -1, y: 2, width: 30, height: 9 }]
  expect parse("x,y,width,height\n") == []
}

test "a label that would reserve nothing is refused" {
  expect parse(
    each("x,y,width,height\n1,1,0,5", "x,y,width,height\n1,1,5,-5", "x,y,width\n1,1,5")
  ) fails csv.RecordError { .. }
}

test "a label takes its rectangle and its padding, and no more" {
  var obstacles = Bitmap(12, 12)
  add_to([Label { x: 4, y: 1, width: 3, height: 2 }], 2, edit obstacles)
  for y in 0..12 {
    for x in 0..12 { expect obstacles.is_set(x, y) == (2 <= x < 9 and y < 5) }
  }
}

test "labels may be far off the map, or far larger" {
  var obstacles = Bitmap(3, 3)
  far = i32.max_value()
  add_to([Label { x: far, y: far, width: far, height: far }], 65_535, edit obstacles)
  expect not obstacles.is_set(2, 2)
  add_to([Label { x: -9, y: -9, width: far, height: far }], 0, edit obstacles)
  expect obstacles.is_set(0, 0) and obstacles.is_set(2, 2)
}

// The rest of these tests run the whole command.

const farms = "height,width,y,x,farm\n9,14,5,10,Mill Farm\n"

type Few = Int where 0 <= it <= 2

// A file of labels, whose columns are in an order that the seed picks.
fn labels_text(places: [Place], seed: u16) -> Text {
  var rng = random.new(seed), order: List<Int> = [0, 1, 2, 3]
  rng.shuffle(edit order)
  var text = order.map(at => ["x", "y", "width", "height"][at]).join(",")
  for (x, y, width, height) in places {
    text.add("\n" + order.map(at => "{[x, y, width, height][at]}").join(","))
  }

  text
}

test "a label and its padding are left clear" with scenarios {
  with_tool(() => {
    expect count_of(draw_on(blank_map, noon).picture, paper, (34, 19, 58, 37)) < 24 * 18
    picture = draw_on(blank_map, noon, "--labels towns --padding 6").picture
    expect count_of(picture, paper, (34, 19, 58, 37)) == 24 * 18
    expect count_of(picture, paper) < 90 * 60 - 100
  })
}

test "a second file of labels doesn't drop the first" with scenarios {
  with_tool(() => {
    write_file("farms", farms)
    write_file("both", "x,y,width,height\n40,25,12,6\n10,5,14,9\n")
    options = each("--labels towns --labels farms", "--labels farms --labels towns")
    picture = draw_on(blank_map, noon, options).picture
    expect count_of(picture, paper, (36, 21, 56, 35)) == 20 * 14
    expect count_of(picture, paper, (6, 1, 28, 18)) == 22 * 17
    expect picture == draw_on(blank_map, noon, "--labels both").picture
  })
}

test "every name in every file is left clear, and the output can replace none of the files" (
  files: [([Place; 2], Few, u16); 6],
  count: Upto6,
) with scenarios {
  set_time_limit(120s)
  with_tool(() => {
    var options = "", everywhere = List<Place>()
    for index, (places, size, seed) in files[..count] {
      write_file("names{index}", labels_text(places[..size], seed))
      options.add(" --labels names{index}")
      everywhere.extend(places[..size])
    }

    picture = draw_on(blank_map, noon, options).picture
    for (x, y, width, height) in everywhere {
      (right, bottom) = (min(x + width + 4, 90), min(y + height + 4, 60))
      (left, top) = (max(x - 4, 0), max(y - 4, 0))
      expect count_of(picture, paper, (left, top, right, bottom)) == (right - left) * (bottom - top)
    }

    write_file("all", labels_text(everywhere, 0))
    expect picture == draw_on(blank_map, noon, "--labels all").picture
    for index in 0..count {
      expect run_command("wind map {options} -o ./names{index}")
        == refusal("--out would overwrite the input names{index}")
    }
  })
}

test "the output can't replace either file of labels" with scenarios {
  name = each("towns", "farms")
  with_tool(() => {
    write_file("farms", farms)
    expect run_command("wind map -o {name} --labels towns --labels farms")
      == refusal("--out would overwrite the input {name}")
  })
}

test "the first bad or missing file of labels is the one that's reported" with scenarios {
  no_width = refusal("bad: width: has to be at least 1, on line 2")
  (files, outcome) = each(
    ("towns --labels farms --labels towns", refusal(bad_map)),
    ("bad --labels towns", no_width),
    ("towns --labels bad --labels worse", no_width),
    ("bad --labels absent", no_width),
    ("absent --labels towns", refusal(`"absent": no such file or folder`)),
  )

  with_tool(() => {
    write_file("map.png", "not a picture\n")
    write_file("farms", farms)
    write_file("bad", "x,y,width,height\n515,282,0,17\n")
    write_file("worse", "x,y,width,height\n515,282,89,0\n")
    expect run_command("wind map.png -o out --labels {files}") == outcome
  })
}

// A path that can't be followed is found early, while it's compared with the output's.
test "of any three files of labels, the first that's refused alone is reported" with scenarios {
  set_time_limit(120s)
  names = ["towns", "map", "absent", "locked"]
  with_tool(() => {
    write_file("out", "yesterday's picture")
    write_file("locked", farms)
    scenarios.main_host().edit_disk(disk => { disk.denied = ["locked"] })
    alone = names.map(name => run_command("wind map -o out --labels {name}"))
    expect alone.map(outcome => outcome.exit_code) == [0, 2, 2, 2]
    for choice in 0..64 {
      picks = [choice / 16, choice / 4 % 4, choice % 4]
      options = picks.map(pick => "--labels {names[pick]}").join(" ")
      expect run_command("wind map -o out {options}")
        == alone[picks.first_where(pick => pick > 0) else 0]
    }
  })
}
