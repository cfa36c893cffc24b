// These tests run the real main on a simulated machine. In order, they're about a single mask, runs
// that are refused, sets and --extend. folder.tests has those about saving, and shares these
// helpers.
import server/scenarios { CommandResult, read_file, run_command, write_file }

// At 3.6 arcseconds per millimeter, 0.001 degrees is 1 mm. An option that's added to these replaces
// one of the same name.
const usual = "targets.csv stars.csv --scale 3.6 --stripe 90 --out mask"

// The lists that each test starts with. The targets lie in a row from east to west.
const targets = "name,ra,dec,priority\neast,10.02,0,1\nmiddle,10,0,2\nwest,9.98,0,4\n"
const stars = "name,ra,dec\nguide,10.05,0.06\n"

// The other lists lie around 180,0.
const upright = "--center 180,0 --rotations 0"
const two_in_a_column = "name,ra,dec,priority\nA,180,0,5\nB,180,0.010,4\n"
const three_in_a_column = "name,ra,dec,priority\nA,180,0,5\nB,180,0.020,3\nC,180,-0.020,2\n"
const three_in_a_row = "name,ra,dec,priority\nA,180.020,0,1\nB,180,0,2\nC,179.980,0,4\n"

const four =
  "name,ra,dec,priority\nA,180.000,0,5\nB,180.010,0,3\nC,179.990,0,2\nD,180.000,0.020,1\n"

const no_stars = "name,ra,dec,required\n"
const one_star = "{no_stars}S1,180.040,0.040,yes\n"
const low_star = "{no_stars}S1,180.040,-0.040,yes\n"

const none_higher = "No mask at the 1 rotation tried has a higher total."
const plain_sheets: List<Text> = ["plate.svg", "stripes.svg", "table.txt"]

fn with_tool(scene: fn()) {
  files = [("targets.csv", targets), ("stars.csv", stars)]
  scenarios.run(main, autostart: false, files: files.map(x => (x.0, x.1.bytes)), scene)
}

// Replaces both lists, and runs the usual command with these options added.
fn run_on(target_list: Str, star_list: Str, options: Str) -> CommandResult {
  write_file("targets.csv", target_list)
  write_file("stars.csv", star_list)
  run_command("{usual} {options}")
}

fn printed(lines: [Text]) -> CommandResult { CommandResult { stdout: "{lines.join("\n")}\n" } }

fn refused(message: Str) -> CommandResult {
  CommandResult { exit_code: 2, stderr: "slitmask: {message}\n" }
}

fn saved(name: Str) -> Text { read_file("mask/{name}") else panic("{name} wasn't saved") }

// Each of a disk's files that's in the folder, with its text, in order of name. A save that's cut
// short may leave a hidden temporary file, which is no sheet.
fn in_folder(files: Map<Text, List<u8>>) -> List<(Text, Text)> {
  found =
    files.filter_map((path, bytes) => ("{try path.strip_prefix("mask/")}", bytes.utf8_lossy()))
  found.filter(((name, _)) => not name.ends_with(".saving~")).sorted()
}

fn sheets_left() -> List<(Text, Text)> {
  var found = List<(Text, Text)>()
  scenarios.main_host().edit_disk(disk => { found = in_folder(disk.files) })
  found
}

// Runs a single mask with no stars, and expects these lines and the three plain sheets.
fn expect_mask(target_list: Str, options: Str, headline: Str, tried: Str = "1 rotation") {
  certainty = "No mask at the {tried} tried has a higher total."
  expect run_on(target_list, "name,ra,dec\n", options)
    == printed(["{headline}, 0 alignment stars", certainty])
  expect sheets_left().map(sheet => sheet.0) == plain_sheets
}

// A single mask

test "turns the plate until the whole row fits, and saves the table" with scenarios {
  with_tool(() => {
    stdout = "Rotation 10°: 3 of 3 targets, total priority 7, 1 alignment star\n"
      + "No mask at the 36 rotations tried has a higher total.\n"
    expect run_command(usual) == CommandResult { stdout }
    expect saved("table.txt").starts_with(stdout)
    expect saved("table.txt")
      .contains("1  east           1  10.020000  0.000000  -19.696   3.473\n")
  })
}

test "36 rotations are tried, or else each of those listed once" with scenarios {
  with_tool(() => {
    all_fit = "3 of 3 targets, total priority 7"
    expect_mask(three_in_a_row, "", "Rotation 10°: {all_fit}", "36 rotations")
    listed = "--center 180,0 --rotations -90:90:45,270,360"
    expect_mask(three_in_a_row, listed, "Rotation -90°: {all_fit}", "5 rotations")
  })
}

test "a single mask ignores visits, and turns to fit a target of priority 0" with scenarios {
  with_tool(() => {
    one = "name,ra,dec,priority,visits\nZ,180.070,0,0,many\n"
    expect run_on(one, no_stars, "--rotations 0,90,270 --center 180,0") == printed([
      "Rotation 90°: 1 of 1 target, total priority 0, 0 alignment stars",
      "No mask at the 3 rotations tried has a higher total.",
    ])
  })
}

test "columns may come in any order, and places in hours and minutes" with scenarios {
  with_tool(() => {
    list = "Priority,Dec,RA,Name\n5,+00:00:36,12:00:00,A\n4,-00:00:36,12:00:00,B\n"
    options = "--center 12:00:00,00:00:00 --rotations 0"
    expect_mask(list, options, "Rotation 0°: 2 of 2 targets, total priority 9")
  })
}

test "each option reaches the instrument" with scenarios {
  with_tool(() => {
    sizes = "--plate 200x180 --margin 2 --detector 300x170 --slit-length 18 --slit-width 1.8"
    rest = "--star-box 7.2 --gap 1.5 --center 00:40:00,-00:00:36 --rotations -20"
    expect run_command("{usual} {sizes} {rest}").stdout.starts_with("Rotation -20°: 3 of 3")
    expect saved("table.txt").contains("""
      Center      10.000000,-0.010000 (RA,Dec in degrees)
      Scale       3.6 arcsec/mm
      Plate       200 x 180 mm, with a margin of 2 mm
      Detector    300 x 170 mm
      Slits       0.5 x 5 mm
      Star holes  2 mm square
      Stripes     90 mm long, at least 1.5 mm apart
      """)
  })
}

test "stripes may be exactly the gap apart, and no closer" with scenarios {
  with_tool(() => {
    list = "name,ra,dec,priority\nA,180,0.0015,3\nB,180,0,5\nC,180,-0.0015,3\n"
    options = "{upright} --slit-length 7.2"
    expect_mask(list, "{options} --gap 1", "Rotation 0°: 2 of 3 targets, total priority 6")
    expect_mask(list, "{options} --gap 1.001", "Rotation 0°: 1 of 3 targets, total priority 5")
  })
}

test "the margin and the detector's edge keep targets out" with scenarios {
  with_tool(() => {
    list = "name,ra,dec,priority\nA,180,0,1\nB,180.015,0.010,2\nC,179.984,-0.010,4\n"
      + "D,180,0.039,8\nE,180,-0.038,16\n"
    options = "{upright} --plate 100x100 --margin 10 --detector 120x200"
    expect_mask(list, options, "Rotation 0°: 3 of 5 targets, total priority 19")
  })
}

test "a row of short stripes that don't touch isn't called crowded" with scenarios {
  with_tool(() => {
    row = List.filled_by(25, at => "g{at},{(9.94 + 0.005 * F64(at)).to_fixed(3)},0,1\n")
    write_file("targets.csv", "name,ra,dec,priority\n{row.join("")}")
    stdout = "Rotation 0°: 25 of 25 targets, total priority 25, 1 alignment star\n"
      + "No mask at the 1 rotation tried has a higher total.\n"
    expect run_command("{usual} --stripe 4 --rotations 0") == CommandResult { stdout }
  })
}

test "a field at 0h on the equator is written as 0, and not as 360 or -0" with scenarios {
  with_tool(() => {
    write_file("targets.csv", "name,ra,dec,priority\na,359.9999999,-0.0000001,1\n")
    write_file("stars.csv", "name,ra,dec\n")
    expect run_command(usual).exit_code == 0
    expect saved("table.txt").contains("Center      0.000000,0.000000 ")
    expect saved("table.txt").contains(" 1  0.000000  0.000000  ")
    expect saved("plate.svg").contains("Center 0.000000,0.000000 ")
  })
}

test "in a dense field, the stripes are drawn over the dots of those left out" with scenarios {
  with_tool(() => {
    // They're half a millimeter apart, so their dots make a solid patch.
    patch = List.filled_by(400, at => {
      "g{at},{(10.0 + F64(at % 20) / 2000.0).to_fixed(4)},{(F64(at / 20) / 2000.0).to_fixed(4)},1\n"
    })

    write_file("targets.csv", "name,ra,dec,priority\n{patch.join("")}")
    expect run_command("{usual} --rotations 0").stdout.starts_with("Rotation 0°: 4 of 400")
    expect saved("stripes.svg").cut_text(`id="target-stripes"`).0.count("<circle") == 396
  })
}

// Runs that are refused

test "if no rotation suits the required stars, it says why and saves nothing" with scenarios {
  with_tool(() => {
    write_file("stars.csv", "{stars}twin,10.04,0.06\n")
    stderr = """
      Rotation  Slits  Total  Note
            0°      -      -  required stars guide and twin: stripes too close
           40°      -      -  required star guide: off the usable plate
      slitmask: no rotation gives each required star its own hole, so nothing was saved

      """
    expect run_command("{usual} --rotations 0,40") == CommandResult { exit_code: 1, stderr }
    expect sheets_left().is_empty()
  })
}

test "stars are required by default, so two that clash refuse the run" with scenarios {
  with_tool(() => {
    result = run_on(three_in_a_row, "name,ra,dec\nS1,180.040,0.040\nS2,179.970,0.040\n", upright)
    expect result.exit_code == 1 and result.stdout.is_empty()
    expect result.stderr.contains("S1 and S2") and sheets_left().is_empty()
  })
}

test "bad options and lists are refused" with scenarios {
  with_tool(() => {
    for bad in [
      "--scale 0", "--scale nan", "--gap 0", "--rotations 5:0:1", "--center 1", "--plate 9",
    ] {
      expect run_command("{usual} {bad}").exit_code == 2
    }

    expect run_command("{usual} --margin 80") == refused("--margin leaves nothing of the plate")
    expect run_command("{usual} --stripe 1")
      == refused("--stripe is shorter than a slit or a star's hole is wide")
    expect run_command("{usual} --slit-width -1")
      == refused("at this --scale, --slit-width isn't from 0.001 to 1000000 mm")
    expect run_command("x {usual.trim_prefix("targets.csv ")}")
      == refused("x: no such file or folder")
    write_file("stars.csv", "{stars}guide,1,2\n")
    expect run_command(usual) == refused("stars.csv: line 3: guide is already on line 2")
    expect sheets_left().is_empty()
  })
}

test "a name that's used twice refuses the run, even if it begins with #" with scenarios {
  with_tool(() => {
    list = "name,ra,dec,priority\n#A,180,0,5\nB,180,0.010,4\n#A,180,0.020,1\n"
    expect run_on(list, no_stars, upright)
      == refused("targets.csv: line 4: #A is already on line 2")
    expect sheets_left().is_empty()
  })
}

test "ditto marks refuse either list, unless they're quoted" with scenarios {
  stray_quote = "a cell can't span lines, so look for a stray quote"
  dittoed = "name,ra,dec,priority,notes\nA,180,0,5,\"spiral, barred\"\n"
    + "B,180,0.010,4,DITTO\nC,180,0.020,9,DITTO\nD,180,0.030,1,faint\n"
  with_tool(() => {
    expect run_on(dittoed.replace("DITTO", `"`), low_star, upright)
      == refused("targets.csv: line 3: {stray_quote}")

    dittoed_stars =
      "name,ra,dec,notes\nS1,180.040,-0.040,bright\nS2,179.960,-0.050,\"\nS3,180,-0.060,\"\n"
    expect run_on(two_in_a_column, dittoed_stars, upright)
      == refused("stars.csv: line 3: {stray_quote}")
    expect sheets_left().is_empty()

    expect run_on(dittoed.replace("DITTO", `""""`), low_star, upright)
      == printed(["Rotation 0°: 4 of 4 targets, total priority 19, 1 alignment star", none_higher])
  })
}

// Sets

test "a set ends when every target is done" with scenarios {
  with_tool(() => {
    expect run_on(four, one_star, "{upright} --masks 5") == printed([
      "Mask 1, rotation 0°: 2 of 4 targets, total priority 6, 1 alignment star",
      "Mask 2, rotation 0°: 1 of 2 targets, total priority 3, 1 alignment star",
      "Mask 3, rotation 0°: 1 of 1 target, total priority 2, 1 alignment star",
      "Masks: 3. Done: 4. Need another mask: 0. Fit at no rotation: 0.",
    ])
    expect read_file("mask/plate-4.svg") is none and read_file("mask/plate.svg") is none
  })
}

test "a set that's cut short tells those that need a mask from those that can't fit"
    with scenarios {
  with_tool(() => {
    six = "{four}E,180.000,0.200,9\nF,180.020,0.040,9\n"
    expect run_on(six, one_star, "--rotations 0,180 --center 180,0 --masks 2") == printed([
      "Mask 1, rotation 0°: 2 of 6 targets, total priority 6, 1 alignment star",
      "Mask 2, rotation 0°: 1 of 4 targets, total priority 3, 1 alignment star",
      "Masks: 2. Done: 3. Need another mask: 1. Fit at no rotation: 2.",
    ])
  })
}

test "each mask has its own rotation and spare stars, and its line heads its sheets"
    with scenarios {
  with_tool(() => {
    cross = "name,ra,dec,priority\nA,180,0,5\nB,180,0.020,5\nC,180,-0.020,5\n"
      + "D,180.010,0,2\nE,179.990,0,2\n"
    lines: List<Text> = [
      "Mask 1, rotation 0°: 3 of 5 targets, total priority 15, 1 alignment star",
      "Mask 2, rotation 90°: 2 of 2 targets, total priority 4, 2 alignment stars",
      "Masks: 2. Done: 5. Need another mask: 0. Fit at no rotation: 0.",
    ]
    two_stars = "{one_star}S2,179.970,0.020,no\n"
    expect run_on(cross, two_stars, "--rotations 0,90 --center 180,0 --masks 3") == printed(lines)
    for number in 1..=2 {
      line = lines[number - 1]
      expect saved("table-{number}.txt").starts_with("{line}\n")
      expect saved("stripes-{number}.svg").contains(">{line}</text>")
      expect saved("plate-{number}.svg").contains(">{line}</text>")
    }
  })
}

test "a target waits until it has as many slits as visits" with scenarios {
  with_tool(() => {
    revisited = "name,ra,dec,priority,visits\n"
      + "A,180.000,0,5,2\nB,180.010,0,3,\nD,180.000,0.020,1,4\nG,180.000,-0.020,7,1\n"
    expect run_on(revisited, one_star, "{upright} --masks 3") == printed([
      "Mask 1, rotation 0°: 3 of 4 targets, total priority 13, 1 alignment star",
      "Mask 2, rotation 0°: 2 of 3 targets, total priority 6, 1 alignment star",
      "Mask 3, rotation 0°: 2 of 2 targets, total priority 4, 1 alignment star",
      "Masks: 3. Done: 3. Need another mask: 1. Fit at no rotation: 0.",
    ])
    expect saved("table-3.txt").contains("done on masks 1, 2\n")
    expect saved("index.csv") == """
      name,priority,visits,slits,status
      A,5,2,1:2 2:2,done
      B,3,1,3:2,done
      D,1,4,1:1 2:1 3:1,needs another mask
      G,7,1,1:3,done

      """
  })
}

test "the center stays that of the whole list, and priority 0 still gets a mask" with scenarios {
  with_tool(() => {
    column = "name,ra,dec,priority\nA,180,-0.020,4\nB,180,-0.010,4\nC,180,0,4\nZ,180.070,0.020,0\n"
      + "D,180,0.030,4\nE,180,0.200,9\nF,180,0.210,9\n"
    expect run_on(column, no_stars, "--rotations 0,90 --masks 20") == printed([
      "Mask 1, rotation 0°: 4 of 7 targets, total priority 16, 0 alignment stars",
      "Mask 2, rotation 90°: 1 of 3 targets, total priority 0, 0 alignment stars",
      "Masks: 2. Done: 5. Need another mask: 0. Fit at no rotation: 2.",
    ])
  })
}

test "a set's first sheets are a single mask's, apart from their heading" with scenarios {
  with_tool(() => {
    expect run_command(usual).exit_code == 0
    single = plain_sheets.map(name => saved(name).replace("Rotation 10°:", "Mask 1, rotation 10°:"))
    expect run_command("{usual} --masks 1").exit_code == 0
    expect plain_sheets.map(name => saved(name.replace(".", "-1."))) == single
  })
}

test "a set is refused for bad visits, a bad count or stars that don't fit" with scenarios {
  with_tool(() => {
    never_wanted = "name,ra,dec,priority,visits\nA,180,0,5,2\nB,180.010,0,3,0\n"
    expect run_on(never_wanted, one_star, "{upright} --masks 2")
      == refused("targets.csv: line 3: visits must be from 1 to 20")
    for bad in ["21", "0", "-1", "1.5", "all"] {
      result = run_on(four, one_star, "{upright} --masks {bad}")
      expect result.exit_code == 2
        and result.stdout.is_empty()
        and result.stderr.contains("--masks")
    }

    single = run_on(four, one_star, "--center 20,0")
    expect single.exit_code == 1 and run_on(four, one_star, "--center 20,0 --masks 2") == single
    expect sheets_left().is_empty()
  })
}

// Longer slits

test "--extend lengthens the slits on every sheet, and prints the sum" with scenarios {
  with_tool(() => {
    expect run_on(three_in_a_column, one_star, "{upright} --extend 3.6") == printed([
      "Rotation 0°: 3 of 3 targets, total priority 10, 1 alignment star",
      none_higher,
      "Slit length added: 6.000 mm.",
    ])
    expect saved("table.txt").contains("\nExtended    1 mm ")
    expect saved("table.txt").contains("  0.000   20.000   22.111     17.889\n")
    expect saved("plate.svg")
      .contains(`<rect x="-0.139" y="-22.111" width="0.278" height="4.222"/>`)
    expect saved("stripes.svg").contains(`<rect x="-45" y="-22.111" width="90" height="4.222"/>`)
  })
}

test "the amount is rounded for each end, and only slits count toward the sum" with scenarios {
  with_tool(() => {
    list = "name,ra,dec,priority\nA,180,0,5\nB,180.010,0,3\nC,180,-0.020,0\nE,180,0.200,9\n"
    expect run_on(list, "{one_star}S2,179.970,-0.040,no\n", "{upright} --extend 2") == printed([
      "Rotation 0°: 2 of 4 targets, total priority 5, 2 alignment stars",
      none_higher,
      "Slit length added: 2.224 mm.",
    ])
    far = "name,ra,dec,priority\nE,180,0.200,9\n"
    expect run_on(far, one_star, "{upright} --extend 3.6") == printed([
      "Rotation 0°: 0 of 1 target, total priority 0, 1 alignment star",
      none_higher,
      "Slit length added: 0.000 mm.",
    ])
  })
}

test "slits are lengthened at the rotation that's chosen" with scenarios {
  with_tool(() => {
    row = "name,ra,dec,priority\nA,180,0,5\nB,180.020,0,3\nC,179.980,0,2\n"
    expect run_on(row, one_star, "--center 180,0 --rotations 0,90 --extend 9") == printed([
      "Rotation 90°: 3 of 3 targets, total priority 10, 1 alignment star",
      "No mask at the 2 rotations tried has a higher total.",
      "Slit length added: 15.000 mm.",
    ])
  })
}

test "every mask of a set is lengthened, and the index stays the same" with scenarios {
  with_tool(() => {
    list = "name,ra,dec,priority,visits\nA,180,0,5,2\nB,180.010,0,3,\nD,180,0.020,1,1\n"
    expect run_on(list, one_star, "{upright} --masks 5").exit_code == 0
    plain_index = saved("index.csv")
    expect run_on(list, one_star, "{upright} --masks 5 --extend 1.8") == printed([
      "Mask 1, rotation 0°: 2 of 3 targets, total priority 6, 1 alignment star",
      "Mask 2, rotation 0°: 1 of 2 targets, total priority 5, 1 alignment star",
      "Mask 3, rotation 0°: 1 of 1 target, total priority 3, 1 alignment star",
      "Masks: 3. Done: 3. Need another mask: 0. Fit at no rotation: 0.",
      "Slit length added: 4.000 mm.",
    ])
    expect saved("index.csv") == plain_index
  })
}

test "the sum is what there was room for, and has no commas" with scenarios {
  with_tool(() => {
    // The stripes fill all from the detector's bottom to the star's stripe, but for three gaps.
    result = run_on(three_in_a_column, one_star, "{upright} --extend 3600000")
    expect result.stdout.ends_with("\nSlit length added: 106.879 mm.\n")

    huge = "--plate 9000x9000 --detector 9000x9000 --extend 3600"
    alone = run_on("name,ra,dec,priority\nA,180,0,5\n", no_stars, "{upright} {huge}")
    expect alone.stdout.ends_with("\nSlit length added: 2000.000 mm.\n")
  })
}

test "a run that's refused prints no sum, and a bad amount is refused" with scenarios {
  with_tool(() => {
    no_mask = run_on(three_in_a_column, "{no_stars}S1,180,0.200,yes\n", "{upright} --extend 3.6")
    expect no_mask.exit_code == 1 and no_mask.stdout.is_empty()
    expect no_mask.stderr.contains("required")
    for bad in ["0", "-1", "0.001", "3600001"] {
      expect run_on(three_in_a_column, one_star, "{upright} --extend {bad}")
        == refused("at this --scale, --extend isn't from 0.001 to 1000000 mm")
    }

    for word in ["more", "nan", "inf"] {
      result = run_on(three_in_a_column, one_star, "{upright} --extend {word}")
      expect result.exit_code == 2 and result.stdout.is_empty()
      expect result.stderr.contains("--extend")
    }

    expect sheets_left().is_empty()
  })
}
