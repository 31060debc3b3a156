// The files that `pictures` saves, and what it says of those that it finds in the folder.
import file_details
import sim
import system
import server/scenarios { CommandResult, read_file_bytes, run_command, write_file }
import ../main { small_show, with_tool }

fn picture(name: Str) -> List<u8> {
  read_file_bytes("dome/{name}") else panic("{name} is missing")
}

test "pictures saves one for each cue, and a revisit's is the same" with scenarios {
  set_time_limit(120s)
  with_tool(() => {
    expect run_command("pictures small.show dome") == CommandResult {}
    expect picture("06-noon.png") == picture("21-noon.png")
    expect picture("06-noon.png") != picture("14-night.png")
  })
}

test "only a caption cuts a long name short" with scenarios {
  set_time_limit(120s)
  name = "midwinter-evening-over-amsterdam-seen-from-the-roof"
  with_tool(() => {
    write_file("long.show", small_show(second_cue: name))
    expect run_command("plan long.show").stdout.contains("\n{name} ")
    expect run_command("timeline long.show").stdout.contains(",{name},")
    expect run_command("pictures long.show dome") == CommandResult {}
    expect read_file_bytes("dome/14-{name}.png") is not none
  })
}

test "pictures says what an earlier run left in the folder" with scenarios {
  set_time_limit(120s)
  with_tool(() => {
    write_file("dome/notes.txt", "mine")
    write_file("dome/cover.png", "mine")
    expect run_command("pictures small.show dome") == CommandResult {}

    write_file("small.show", small_show(first_hold: 2))
    expect run_command("pictures small.show dome") == CommandResult {
      stderr: "planetarium: pictures left from another run: 2, such as 14-night.png\n",
    }

    expect picture("21-noon.png") == picture("23-noon.png")
  })
}

test "the first leftover goes by its bytes, and is named on one line" with scenarios {
  (first, second, shown) = each(
    ("10-noon.png", "9-(park).png", "10-noon.png"),
    ("1-a b\nc.png", "2-.png", `1-a b\x0ac.png`),
    (system.decode_file_name(concat(["1-", [0x80], ".png"])), "1-\u{e9}.png", `1-\x{80}.png`),
  )
  with_tool(() => {
    for name in [second, first] { write_file("dome/{name}", "old") }
    expect run_command("pictures small.show dome --every 99") == CommandResult {
      stderr: "planetarium: pictures left from another run: 2, such as {shown}\n",
    }
  })
}

test "leftovers aren't mentioned if a save fails, or the folder can't be listed" with scenarios {
  set_time_limit(120s)
  with_tool(() => {
    write_file("blocked/1-old.png", "old")
    write_file("blocked/14-night.png/mine", "mine")
    expect run_command("pictures small.show blocked") == CommandResult {
      exit_code: 2,
      stderr: "planetarium: \"blocked/14-night.png\": it's a folder\n",
    }

    write_file("dome/1-old.png", "old")
    file_details.chmod("dome", 0o300)
    expect run_command("pictures small.show dome") == CommandResult {}
    expect picture("06-noon.png") == picture("21-noon.png")
  })
}

// Returns every file that's in a folder or below it.
fn files_in(folder: Str) -> Map<Text, List<u8>> {
  files = scenarios.main_host().edit_disk(disk => disk.files)
  Map.of_pairs(files.filter_map((path, bytes) => (copy try path.strip_prefix("{folder}/"), bytes)))
}

fn save_drawn_pictures(folders: [Str]) -> List<CommandResult> {
  show = small_show(sim.one_of([1, 2, 40]), sim.one_of(["night", "late-night"]))
  write_file("drawn.show", show)
  options = sim.one_of(["", " --every 13", " --every 26", " --every {Int.max_value()}"])
  folders.map(folder => run_command("pictures drawn.show {folder}{options}"))
}

// It's often a picture's name, or nearly one.
fn drawn_file_name() -> Text {
  sim.one_of(["06", "13", "26", "6", "006", "0", "99", "9".repeat(30), "", "+6", "6x"])
    + sim.one_of(["-", "-", "-", "_"])
    + sim.one_of(["noon", "night", "(park)", "", "Noon", "\u{e9}", "in.png/06-noon"])
    + sim.one_of([".png", ".png", ".png", ".PNG", ".png.txt"])
}

// A run into a new folder shows which pictures are this run's.
test "pictures leaves all other files as they were, and counts those named like its own" (count: u8)
    with scenarios {
  set_time_limit(120s)
  with_tool(() => {
    _ = save_drawn_pictures(["used"])
    for _ in 0..count % 16 { write_file("used/{drawn_file_name()}", "mine") }
    var expected = files_in("used")
    results = save_drawn_pictures(["new", "used"])
    saved = files_in("new")
    left = expected.keys().sorted().filter(name => {
      rest = name[name.skip(0, ascii_set("0123456789"))..]
      is_named_so = rest != name and rest.starts_with("-") and rest.ends_with(".png")
      is_named_so and not name.has('/') and not saved.has(name)
    })

    stderr = left.first().map(first => {
      "planetarium: pictures left from another run: {left.size}, such as {first}\n"
    })

    expect results == [CommandResult {}, CommandResult { stderr: stderr else "" }]
    for name, bytes in saved { expected[name] = bytes }
    expect files_in("used") == expected
  })
}
