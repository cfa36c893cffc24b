// The rules of the --out folder: what a run clears, what it must leave, and in what order it
// writes. This is a part of main, since package.stet lets no other module touch a file.
part of main

// Nothing can be joined to a Path that ends in /., so such an argument gets a slash first.
fn folder_path(out: cli.File) -> Path {
  if not out.text().ends_with("/.") { return out.path() }
  with_slash: system.Setting = "{out.setting()}/"
  "{with_slash}"
}

// The old sheets all go before any new one is written, and runs take turns. So whatever goes wrong,
// nobody finds one run's plate beside another's table.
fn save(sheets: Sheets, folder: Path, targets: Path, stars: Path) {
  claim before has_other_index(_) { io.lock returned _ }
  claim before io.remove(_, _) { has_other_index returned _ and not io.save called }
  claim before io.save(_, _, _) { io.sync returned _ }

  io.make_folders(folder)
  _lock = io.lock("{folder}/")
  refuse_to_lose_a_list(sheets, folder, targets, stars)
  if has_other_index(folder) { refuse_to_replace_the_index(sheets) } else { clear_index(folder) }

  clear_masks(folder)
  write_sheets(sheets, folder)
}

fn refuse_to_lose_a_list(sheets: Sheets, folder: Path, targets: Path, stars: Path) {
  for name in [sheet_names.index] + sheet_names.of_any_mask() {
    path: Path = "{folder}/{name}"
    if not (io.is_same_file(path, targets) or io.is_same_file(path, stars)) { continue }
    fail Failure.bad_input(
      if sheets.has(name) {
        "saving {name} in --out would replace one of the lists"
      } else {
        "clearing {name} from --out would remove one of the lists"
      }
    )
  }
}

// Whether something that isn't a sheet has the index's name. Even a broken link or a folder counts.
fn has_other_index(folder: Path) -> Bool {
  path: Path = "{folder}/{sheet_names.index}"
  if file_details.metadata(path, follow: false) is none { return false }
  if io.stat(path)?.kind != :file { return true }
  start = io.open(path).read_exact(0, index.heading.size) else return true
  start != index.heading.bytes
}

// A single mask has no index, so it can be saved beside one of the user's own.
fn refuse_to_replace_the_index(sheets: Sheets) {
  if sheets.index is none { return }
  fail Failure.bad_input(
    "{sheet_names.index} in --out isn't a sheet, and saving a set would replace it"
  )
}

// The index has to be gone for good before any sheet that it names.
fn clear_index(folder: Path) { io.remove("{folder}/{sheet_names.index}", durable: true) }

// These share one sync.
fn clear_masks(folder: Path) {
  for name in sheet_names.of_any_mask() { io.remove("{folder}/{name}", durable: false) }
  io.sync(folder)
}

// The index comes last, so that it's never there without the sheets that it names.
fn write_sheets(sheets: Sheets, folder: Path) {
  for sheet in sheets.of_masks { io.save("{folder}/{sheet.name}", sheet.text) }
  if sheets.index is some(text) { io.save("{folder}/{sheet_names.index}", text) }
}
