// slitmask TARGETS STARS --scale ARCSEC_PER_MM --stripe MM --out FOLDER [OPTIONS]
//
// Reads the two lists, plans the masks and saves the sheets. No other module touches a file.
import cli
import file_details
import io
import system
import ./catalog { BadList, Entry }
import ./extension
import ./geometry { Length }
import ./index
import ./mask_set { most_masks }
import ./notation
import ./options { Options }
import ./plan { Field, Plan }
import ./plate
import ./preview
import ./sky
import ./summary { MaskKind }
import ./tables

// Files are only changed by `save`, which runs at most once, and only after a mask has been made.
claim never uses files except [io.read_text, save]
claim before save(_, _, _, _) { plan.make returned _ and not save called }

// The ways that a run can fail. Each one holds the message for the user.
type Failure = no_mask(Text) | bad_input(Text) | not_saved(Text)

data Sheet { name: Text, text: Text }

// What a run saves, in order, and what it prints afterward.
data Output { sheets: List<Sheet>, printed: Text }

const index_name = "index.csv"

fn mask_sheet_names(kind: MaskKind) -> [Text; 3] {
  suffix: Text = if kind is :in_set(number) { "-{number}" } else { "" }
  ["table{suffix}.txt", "stripes{suffix}.svg", "plate{suffix}.svg"]
}

// Every name that any run might have saved under.
fn all_sheet_names() -> List<Text> {
  var names: List<Text> = [index_name]
  names.extend(mask_sheet_names(:single))
  for number in 1..=most_masks { names.extend(mask_sheet_names(:in_set(number))) }
  names
}

fn read_list(path: Path, name: Str, parse: fn(Str) -> List<Entry> fails BadList) -> List<Entry> {
  text = io.read_text(path) catch e { fail Failure.bad_input("{e.unquoted()}") }
  parse(text) catch bad { fail Failure.bad_input("{name}: {bad.message}") }
}

fn read_field(given: Options) -> Field {
  instrument = given.instrument() catch bad { fail Failure.bad_input(bad.message) }
  targets = read_list(given.targets.path(), given.targets.text(), text => {
    catalog.read_targets(text, reads_visits: given.masks is not none)
  })

  stars = read_list(given.stars.path(), given.stars.text(), catalog.read_stars)
  center = given.center else sky.middle(targets.map(target => target.position))
  Field {
    instrument,
    pointing: sky.Pointing { center, scale: given.scale },
    entries: targets + stars,
  }
}

// Nothing can be joined to a Path that ends in /., so such an argument gets a slash first.
fn folder_path(out: cli.File) -> Path {
  if not out.text().ends_with("/.") { return out.path() }
  with_slash: system.Setting = "{out.setting()}/"
  "{with_slash}"
}

// Whether something that isn't a sheet has the index's name. Even a broken link or a folder counts.
fn has_other_index(folder: Path) -> Bool {
  path: Path = "{folder}/{index_name}"
  if file_details.metadata(path, follow: false) is none { return false }
  if io.stat(path)?.kind != :file { return true }
  start = io.open(path).read_exact(0, index.heading.size) else return true
  start != index.heading.bytes
}

// The old sheets all go before any new one is written, and runs take turns. So whatever goes wrong,
// nobody finds one run's plate beside another's table.
fn save(sheets: [Sheet], folder: Path, targets: Path, stars: Path) {
  claim before has_other_index(_) { io.lock returned _ }
  claim before io.remove(_, _) { has_other_index returned _ and not io.save called }
  claim before io.save(_, _, _) { io.sync returned _ }

  io.make_folders(folder)
  _lock = io.lock("{folder}/")
  var names = all_sheet_names()
  for name in names {
    path: Path = "{folder}/{name}"
    if io.is_same_file(path, targets) or io.is_same_file(path, stars) {
      fail Failure.bad_input(
        if sheets.any(sheet => sheet.name == name) {
          "saving {name} in --out would replace one of the lists"
        } else {
          "clearing {name} from --out would remove one of the lists"
        }
      )
    }
  }

  if has_other_index(folder) {
    if sheets.any(sheet => sheet.name == index_name) {
      fail Failure.bad_input(
        "{index_name} in --out isn't a sheet, and saving a set would replace it"
      )
    }

    names.retain(name => name != index_name)
  }

  // The index is gone for good before any sheet that it names. The rest share one sync.
  for name in names { io.remove("{folder}/{name}", durable: name == index_name) }
  io.sync(folder)
  for sheet in sheets { io.save("{folder}/{sheet.name}", sheet.text) }
}

fn mask_sheets(field: Field, made: Plan, kind: MaskKind) -> List<Sheet> {
  title = summary.headline(field, made, kind)
  [table_name, preview_name, plate_name] = mask_sheet_names(kind)
  [
    Sheet { name: table_name, text: tables.full_text(field, made, title) },
    Sheet { name: preview_name, text: preview.draw(field, made, title) },
    Sheet { name: plate_name, text: plate.draw(field, made, title) },
  ]
}

fn make_output(field: Field, given: Options, amount: Length?) -> Output {
  most = given.masks else {
    made = extension.apply(field.instrument, plan.make(field, given.angles()), amount)
    printed = summary.of_mask(made, summary.headline(field, made, :single))
      + summary.of_extension(field, [made])
    return Output { sheets: mask_sheets(field, made, :single), printed }
  }

  set = mask_set.make(field, given.angles(), most)
  plans = set.plans.map(made => extension.apply(field.instrument, made, amount))
  var sheets = List<Sheet>()
  for at, made in plans {
    sheets.append(mask_sheets(set.field_before(at), made, :in_set(notation.mask_number(at))))
  }

  // The index comes last, so that it's never there without the sheets that it names.
  sheets.push(Sheet { name: index_name, text: index.text(set) })
  Output { sheets, printed: summary.of_set(set) + summary.of_extension(field, plans) }
}

fn run(given: Options) {
  amount = given.extension() catch bad { fail Failure.bad_input(bad.message) }
  field = read_field(given)
  Output { sheets, printed } = make_output(field, given, amount) catch refusal {
    fail Failure.no_mask(tables.rotation_table(field, refusal.trials, none))
  }

  save(sheets, folder_path(given.out), given.targets.path(), given.stars.path()) catch io.Error(e) {
    fail Failure.not_saved("the sheets weren't all saved: {e.unquoted()}")
  }

  for line in printed.lines() { Console.print(line) }
}

fn report_error(exit_code: u8, message: Str) -> u8 {
  io.report(exit_code, "slitmask: {system.unquoted_line(message)}")
}

fn main() -> u8 {
  given = cli.read<Options>("slitmask") catch e { return cli.report(e) }
  run(given) catch failure {
    return match failure {
      :no_mask(reasons) => {
        io.print_error(reasons.trim_end())
        report_error(1, "no rotation gives each required star its own hole, so nothing was saved")
      }
      :bad_input(message) => report_error(2, message)
      :not_saved(message) => report_error(3, message)
    }
  }

  0
}
