// slitmask TARGETS STARS --scale ARCSEC_PER_MM --stripe MM --out FOLDER [OPTIONS]
//
// Reads the two lists, plans the masks and saves the sheets. No other module touches a file.
import cli
import file_details
import io
import system
import ./catalog { BadList, Entry }
import ./index
import ./options { Options }
import ./output { Sheets }
import ./plan { Field }
import ./sheet_names
import ./sky
import ./tables

// Files are only changed by `save`, which runs at most once, and only after a mask has been made.
claim never uses files except [io.read_text, save]
claim before save(_, _, _, _) { plan.make returned _ and not save called }

// The ways that a run can fail. Each one holds the message for the user.
type Failure = no_mask(Text) | bad_input(Text) | not_saved(Text)

fn read_list(path: Path, name: Str, parse: fn(Str) -> List<Entry> fails BadList) -> List<Entry> {
  text = io.read_text(path) catch e { fail Failure.bad_input("{e.unquoted()}") }
  parse(text) catch bad { fail Failure.bad_input("{name}: {bad.message}") }
}

fn read_field(given: Options) -> Field {
  instrument = given.instrument() catch bad { fail Failure.bad_input(bad.message) }
  targets = read_list(given.targets.path(), given.targets.text(), text => {
    catalog.read_targets(text, reads_visits: given.masks is not none)
  })

  stars = read_list(given.stars.path(), given.stars.text(), catalog.read_stars)
  center = given.center else sky.middle(targets.map(target => target.position))
  Field {
    instrument,
    pointing: sky.Pointing { center, scale: given.scale },
    entries: targets + stars,
  }
}

// Nothing can be joined to a Path that ends in /., so such an argument gets a slash first.
fn folder_path(out: cli.File) -> Path {
  if not out.text().ends_with("/.") { return out.path() }
  with_slash: system.Setting = "{out.setting()}/"
  "{with_slash}"
}

// Whether something that isn't a sheet has the index's name. Even a broken link or a folder counts.
fn has_other_index(folder: Path) -> Bool {
  path: Path = "{folder}/{sheet_names.index}"
  if file_details.metadata(path, follow: false) is none { return false }
  if io.stat(path)?.kind != :file { return true }
  start = io.open(path).read_exact(0, index.heading.size) else return true
  start != index.heading.bytes
}

// The old sheets all go before any new one is written, and runs take turns. So whatever goes wrong,
// nobody finds one run's plate beside another's table.
fn save(sheets: Sheets, folder: Path, targets: Path, stars: Path) {
  claim before has_other_index(_) { io.lock returned _ }
  claim before io.remove(_, _) { has_other_index returned _ and not io.save called }
  claim before io.save(_, _, _) { io.sync returned _ }

  io.make_folders(folder)
  _lock = io.lock("{folder}/")
  var names = [sheet_names.index] + sheet_names.of_any_mask()
  for name in names {
    path: Path = "{folder}/{name}"
    if io.is_same_file(path, targets) or io.is_same_file(path, stars) {
      fail Failure.bad_input(
        if sheets.has(name) {
          "saving {name} in --out would replace one of the lists"
        } else {
          "clearing {name} from --out would remove one of the lists"
        }
      )
    }
  }

  if has_other_index(folder) {
    if sheets.index is not none {
      fail Failure.bad_input(
        "{sheet_names.index} in --out isn't a sheet, and saving a set would replace it"
      )
    }

    names.retain(name => name != sheet_names.index)
  }

  // The index is gone for good before any sheet that it names. The rest share one sync.
  for name in names {
    io.remove("{folder}/{name}", durable: name == sheet_names.index)
  }

  io.sync(folder)
  for sheet in sheets.of_masks { io.save("{folder}/{sheet.name}", sheet.text) }

  // The index comes last, so that it's never there without the sheets that it names.
  if sheets.index is some(text) { io.save("{folder}/{sheet_names.index}", text) }
}

fn run(given: Options) {
  amount = given.extension() catch bad { fail Failure.bad_input(bad.message) }
  field = read_field(given)
  made = output.make(field, given.angles(), given.masks, amount) catch refusal {
    fail Failure.no_mask(tables.rotation_table(field, refusal.trials, none))
  }

  folder = folder_path(given.out)
  save(made.sheets, folder, given.targets.path(), given.stars.path()) catch io.Error(e) {
    fail Failure.not_saved("the sheets weren't all saved: {e.unquoted()}")
  }

  for line in made.printed.lines() { Console.print(line) }
}

fn report_error(exit_code: u8, message: Str) -> u8 {
  io.report(exit_code, "slitmask: {system.unquoted_line(message)}")
}

fn main() -> u8 {
  given = cli.read<Options>("slitmask") catch e { return cli.report(e) }
  run(given) catch failure {
    return match failure {
      :no_mask(reasons) => {
        io.print_error(reasons.trim_end())
        report_error(1, "no rotation gives each required star its own hole, so nothing was saved")
      }
      :bad_input(message) => report_error(2, message)
      :not_saved(message) => report_error(3, message)
    }
  }

  0
}
