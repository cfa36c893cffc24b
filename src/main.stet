// slitmask TARGETS STARS --scale ARCSEC_PER_MM --stripe MM --out FOLDER [OPTIONS]
//
// Reads the two lists, plans the masks and saves the sheets. No other module touches a file.
part folder

import cli
import file_details
import io
import system
import ./catalog { BadList, Entry }
import ./index
import ./options { Options }
import ./output { Sheets }
import ./plan { Field }
import ./sheet_names
import ./sky
import ./tables

// Files are only changed by `save`, which runs at most once, and only after a mask has been made.
claim never uses files except [io.read_text, save]
claim before save(_, _, _, _) { plan.make returned _ and not save called }

// The ways that a run can fail. Each one holds the message for the user.
type Failure = no_mask(Text) | bad_input(Text) | not_saved(Text)

fn read_list(path: Path, name: Str, parse: fn(Str) -> List<Entry> fails BadList) -> List<Entry> {
  text = io.read_text(path) catch e { fail Failure.bad_input("{e.unquoted()}") }
  parse(text) catch bad { fail Failure.bad_input("{name}: {bad.message}") }
}

fn read_field(given: Options) -> Field {
  instrument = given.instrument() catch bad { fail Failure.bad_input(bad.message) }
  targets = read_list(given.targets.path(), given.targets.text(), text => {
    catalog.read_targets(text, reads_visits: given.masks is not none)
  })

  stars = read_list(given.stars.path(), given.stars.text(), catalog.read_stars)
  center = given.center else sky.middle(targets.map(target => target.position))
  Field {
    instrument,
    pointing: sky.Pointing { center, scale: given.scale },
    entries: targets + stars,
  }
}

fn run(given: Options) {
  amount = given.extension() catch bad { fail Failure.bad_input(bad.message) }
  field = read_field(given)
  made = output.make(field, given.angles(), given.masks, amount) catch refusal {
    fail Failure.no_mask(tables.rotation_table(field, refusal.trials, none))
  }

  folder = folder_path(given.out)
  save(made.sheets, folder, given.targets.path(), given.stars.path()) catch io.Error(e) {
    fail Failure.not_saved("the sheets weren't all saved: {e.unquoted()}")
  }

  for line in made.printed.lines() { Console.print(line) }
}

fn report_error(exit_code: u8, message: Str) -> u8 {
  io.report(exit_code, "slitmask: {system.unquoted_line(message)}")
}

fn main() -> u8 {
  given = cli.read<Options>("slitmask") catch e { return cli.report(e) }
  run(given) catch failure {
    return match failure {
      :no_mask(reasons) => {
        io.print_error(reasons.trim_end())
        report_error(1, "no rotation gives each required star its own hole, so nothing was saved")
      }
      :bad_input(message) => report_error(2, message)
      :not_saved(message) => report_error(3, message)
    }
  }

  0
}
