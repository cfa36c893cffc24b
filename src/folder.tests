// What a run does to the --out folder. In order, these are about its name, what's cleared and
// what's spared, and then faults and runs at once.
import system { FakeDisk }
import server/scenarios { check_concurrent, read_file, run_command, write_file }

// At rotation 0 the targets need a mask each. At 90 they all fit on one.
const upright_mask = "{usual} --rotations 0"
const turned_mask = "{usual} --rotations 90"
const long_set = "{upright_mask} --masks 2"
const short_set = "{turned_mask} --masks 2"

const index_heading = "name,priority,visits,slits,status"

// The ways in which something can have the name index.csv.
type IndexKind = file | link_to_file | link_to_nothing | empty_folder | pipe

fn put_index(kind: IndexKind, contents: [u8]) {
  io.save("mask/linked", contents)
  match kind {
    :file => io.save("mask/index.csv", contents)
    :link_to_file => file_details.make_symlink("linked", "mask/index.csv")
    :link_to_nothing => file_details.make_symlink("nothing", "mask/index.csv")
    :empty_folder => io.make_folders("mask/index.csv")
    :pipe => file_details.make_pipe("mask/index.csv", 0o600)
  }
}

// Saves sheets that all have this text, and returns whether that worked.
fn try_to_save(text: Str, names: [Text]) -> Bool {
  sheets = Sheets {
    of_masks: names.filter(name => name != "index.csv").map(name => output.Sheet { name, text }),
    index: if names.has("index.csv") { text } else { none },
  }

  save(sheets, "mask", "targets.csv", "stars.csv") catch _ { return false }
  true
}

// The folder's name

test "--out mask/. saves a set, and saves it again" with scenarios {
  with_tool(() => {
    for _ in 0..2 {
      expect run_on(two_in_a_column, low_star, "{upright} --out mask/. --masks 2") == printed([
        "Mask 1, rotation 0°: 2 of 2 targets, total priority 9, 1 alignment star",
        "Masks: 1. Done: 2. Need another mask: 0. Fit at no rotation: 0.",
      ])
      expect saved("index.csv").starts_with(index_heading)
    }
  })
}

test "however the folder is spelled, a run saves the same sheets and spares its lists"
    with scenarios {
  start = each("", "./", "/here/", "mask/../")
  end = each("/", "//", "/.", "//.", "/./", "/./.", "/../mask/.")
  with_tool(() => {
    spelled = "{turned_mask} --out {start}mask{end}"
    plain = run_command(turned_mask)
    sheets = sheets_left()
    expect run_command(short_set).exit_code == 0
    expect run_command(spelled) == plain and sheets_left() == sheets

    write_file("mask/table.txt", targets)
    expect run_command(spelled.replace("targets.csv", "mask/table.txt"))
      == refused("saving table.txt in --out would replace one of the lists")
  })
}

// What's cleared, and what's spared

test "earlier sheets are cleared, whatever run made them, and nothing else is" with scenarios {
  sheets: List<Text> = ["index.csv", "table-1.txt", "stripes-9.svg", "plate-20.svg"]
  others: List<Text> = [
    "plate-0.svg", "plate-21.svg", "plate-01.svg", "plate-1.txt", "index.csv.bak", "old/plate.svg",
  ]
  with_tool(() => {
    for name in sheets + others { write_file("mask/{name}", "old") }
    write_file("mask/index.csv", "{index_heading}\nold")
    expect run_command(usual).exit_code == 0
    expect sheets.all(name => read_file("mask/{name}") is none)
    expect others.all(name => saved(name) == "old")
  })
}

test "a run that's refused leaves the earlier sheets alone" with scenarios {
  with_tool(() => {
    expect run_command(usual).exit_code == 0
    before = sheets_left()
    expect run_command("{usual} --center 20,0").exit_code == 1
    expect run_command("{usual} --margin 80").exit_code == 2
    write_file("targets.csv", "{targets}bad,10,0,high\n")
    expect run_command(usual).exit_code == 2
    expect sheets_left() == before
  })
}

test "a list that has a sheet's name is never replaced or cleared, and the other sheets stay too"
    with scenarios {
  (name, spelled_folder, message) = each(
    ("table.txt", "mask", "saving table.txt in --out would replace"),
    ("stripes.svg", "mask", "saving stripes.svg in --out would replace"),
    ("plate.svg", "mask", "saving plate.svg in --out would replace"),
    ("index.csv", "mask/../mask", "clearing index.csv from --out would remove"),
    ("table-1.txt", "mask/../mask", "clearing table-1.txt from --out would remove"),
    ("plate-20.svg", "mask/../mask", "clearing plate-20.svg from --out would remove"),
  )
  (list, text) = each(("targets.csv", targets), ("stars.csv", stars))
  with_tool(() => {
    expect run_command(usual).exit_code == 0
    write_file("mask/{name}", text)
    before = sheets_left()
    expect run_command(usual.replace(list, "{spelled_folder}/{name}"))
      == refused("{message} one of the lists")
    expect saved(name) == text and sheets_left() == before
  })
}

test "an index.csv of the user's own refuses a set, and stays beside a single mask" with scenarios {
  own_index = "name,ra,dec,priority\nX,180,0,7\n"
  index_in_the_way = "index.csv in --out isn't a sheet, and saving a set would replace it"
  with_tool(() => {
    write_file("mask/index.csv", own_index)
    expect run_on(two_in_a_column, low_star, "{upright} --masks 2") == refused(index_in_the_way)
    expect run_on(two_in_a_column, low_star, upright)
      == printed(["Rotation 0°: 2 of 2 targets, total priority 9, 1 alignment star", none_higher])
    expect saved("index.csv") == own_index

    as_list = "mask/index.csv stars.csv --scale 3.6 --stripe 90 {upright}"
    expect run_command("{as_list} --out other")
      == printed(["Rotation 0°: 1 of 1 target, total priority 7, 1 alignment star", none_higher])
  })
}

test "an index.csv that can't be read is left alone, and so are the earlier sheets" with scenarios {
  with_tool(() => {
    expect run_command(short_set).exit_code == 0
    before = sheets_left()
    scenarios.main_host().edit_disk(disk => { disk.denied = ["mask/index.csv"] })
    expect run_command(usual).exit_code == 3
    scenarios.main_host().edit_disk(disk => { disk.denied = [] })
    expect sheets_left() == before
  })
}

test "a save takes away the earlier sheets and touches nothing else, or else changes nothing" (
  kind: IndexKind,
  ahead: u8?,
  missing: u8?,
  rest: List<u8>,
  is_set: Bool,
) with Fs, Disk, FileInfo, FileControl = FakeDisk.new() {
  // This is often the heading or nearly so.
  var contents = concat([index_heading, rest])
  if missing is some(at) { _ = contents.remove(Int(at) % index_heading.size) }
  if ahead is some(byte) { contents.insert(0, byte) }
  is_sheet = kind is :file | :link_to_file and contents.starts_with(index_heading)

  expect try_to_save("old", ["table.txt", "plate-2.svg"])
  put_index(kind, contents)

  // An entry's stat differs once its file is replaced or changed.
  before = io.list("mask")
  names: List<Text> = if is_set { ["table-1.txt", "index.csv"] } else { ["table.txt"] }
  expect try_to_save("new", names) == (is_sheet or not is_set)
  if is_set and not is_sheet {
    expect io.list("mask") == before
    return
  }

  kept =
    before.filter(entry => entry.name == "linked" or entry.name == "index.csv" and not is_sheet)
  expect io.list("mask").filter(entry => not names.has("{entry.name}")) == kept
  expect names.all(name => io.read_text("mask/{name}") == "new")
}

// Faults, and runs at once

test "if the disk fails, it says so, and one run's sheets are left, with an index only if all are"
    with scenarios {
  set_time_limit(120s)
  (first, second) =
    each((upright_mask, turned_mask), (long_set, short_set), (long_set, usual), (usual, short_set))
  with_tool(() => {
    done = run_command(second)
    expect done.exit_code == 0
    later = sheets_left()

    // Each change to the disk fails in turn, until the run has none left to fail.
    var changes = 0
    loop {
      expect run_command(first).exit_code == 0
      earlier = sheets_left()
      expect not earlier.any(sheet => later.has(sheet))

      var is_past_the_end = false
      scenarios.main_host().edit_disk(disk => { disk.failing_changes = [changes] })
      result = run_command(second)
      scenarios.main_host().edit_disk(disk => {
        is_past_the_end = not disk.failing_changes.is_empty()
        disk.failing_changes = []
      })

      left = sheets_left()
      expect left.all(sheet => earlier.has(sheet)) or left.all(sheet => later.has(sheet))
      if read_file("mask/index.csv") is not none { expect left == earlier or left == later }
      if result.exit_code == 0 {
        expect result == done and left == later
      } else {
        expect result.exit_code == 3 and result.stdout.is_empty()
        expect result.stderr.starts_with("slitmask: the sheets weren't all saved: ")
      }

      if is_past_the_end { break }
      changes += 1
    }

    expect changes > 10
  })
}

test "a power cut or a failing disk never mixes two runs' sheets, or leaves an index without its own"
    with Fs, Disk, FileInfo, FileControl = FakeDisk.new() {
  old_set: List<Text> = ["index.csv", "plate-1.svg", "plate-2.svg", "plate-20.svg"]
  new_set: List<Text> = ["index.csv", "plate-1.svg"]
  (old_names, new_names) = each((plain_sheets, plain_sheets), (old_set, new_set))
  (old_text, new_text) = ("{index_heading}\nold", "{index_heading}\nnew")
  earlier = old_names.map(name => (name, old_text))
  later = new_names.map(name => (name, new_text))
  expect try_to_save(old_text, old_names)

  changes = each(0..30)
  is_power_cut = each(false, true)
  if is_power_cut { Disk.power_loss_after = changes } else { Fs.failing_changes = [changes] }
  is_saved = try_to_save(new_text, new_names)
  if is_power_cut { Disk.restart(each(0..12)) }

  left = in_folder(Fs.files)
  expect left.all(sheet => earlier.has(sheet)) or left.all(sheet => later.has(sheet))
  if Fs.files.has("mask/index.csv") { expect left == earlier or left == later }
  if is_saved { expect left == later }
  if changes == 29 { expect is_saved }  // So every moment of the save has been tried.
}

test "two runs at once act as if one ran after the other" with scenarios {
  set_time_limit(120s)
  (first, second) = each((upright_mask, turned_mask), (short_set, upright_mask))
  with_tool(() => check_concurrent(first, second))
}
