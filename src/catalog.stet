// Reads the astronomer's lists of targets and stars. One bad row refuses the whole list, since a
// row that was skipped would be missing from the table.
import csv
import unicode
import ./instrument { Priority, Role }
import ./mask_set { MaskCount, most_masks }
import ./sky

// `visits` is the number of masks that a target is wanted on. It means nothing for a star.
pub data Entry { name: Text, position: sky.Position, role: Role, visits: MaskCount = 1 }
pub data BadList { message: Text }

data TargetRow { name: Text, ra: Text, dec: Text, priority: Int }
data VisitsRow { visits: Int? }
data StarRow { name: Text, ra: Text, dec: Text, required: Bool? }

TargetRow is csv.Csv
VisitsRow is csv.Csv
StarRow is csv.Csv

// Without `reads_visits`, that column is ignored like any other.
pub fn read_targets(text: Str, reads_visits: Bool = false) -> List<Entry> {
  var columns = csv.column_names<TargetRow>()
  if reads_visits { columns.extend(csv.column_names<VisitsRow>()) }
  targets = read_rows(text, columns, reader => read_target(reader, reads_visits))
  if targets.is_empty() { fail BadList { message: "there are no targets" } }
  targets
}

pub fn read_stars(text: Str) -> List<Entry> {
  read_rows(text, csv.column_names<StarRow>(), read_star)
}

// Makes an entry of each row that isn't blank. `columns` are those that `read_row` reads.
fn read_rows(
  text: Str,
  columns: [Text],
  read_row: fn(csv.Reader) -> Entry fails BadList | csv.RecordError,
) -> List<Entry> {
  refuse_open_quotes(text)
  rewording_csv_errors(() => {
    numbered = number_other_columns(text, columns)
    var reader = read_headings(numbered), names = Names {}, entries = List<Entry>()
    while reader.next() {
      if reader.row.all(cell => cell.is_blank()) { continue }
      found = read_row(reader)
      names.add(found.name, reader.line)
      entries.push(found)
    }

    entries
  })
}

fn read_target(reader: csv.Reader, reads_visits: Bool) -> Entry {
  row = reader.decode<TargetRow>(csv.RecordOptions { trim_cells: true })
  priority = Priority.of(row.priority)
    else fail bad_line(reader.line, "priority must be from 0 to 1,000,000,000")
  target = entry(reader.line, row.name, row.ra, row.dec, :target(priority))
  if reads_visits { Entry { ..target, visits: read_visits(reader) } } else { target }
}

fn read_visits(reader: csv.Reader) -> MaskCount {
  row = reader.decode<VisitsRow>(csv.RecordOptions { trim_cells: true, allow_missing: ["visits"] })
  MaskCount.of(row.visits else 1)
    else fail bad_line(reader.line, "visits must be from 1 to {most_masks}")
}

// A star is required unless the list says that it isn't.
fn read_star(reader: csv.Reader) -> Entry {
  row = reader.decode<StarRow>(csv.RecordOptions { trim_cells: true, allow_missing: ["required"] })
  role: Role = if row.required == false { :spare_star } else { :required_star }
  entry(reader.line, row.name, row.ra, row.dec, role)
}

fn entry(line: Int, name: Str, ra: Str, dec: Str, role: Role) -> Entry {
  if unicode.trim(name).is_empty() { fail bad_line(line, "the name is blank") }
  if name.char_list().any(char => char.is_unsafe_to_print()) {
    fail bad_line(line, "the name has a control character")
  }

  position = sky.Position {
    ra: sky.read_ra(ra) else fail bad_line(line, "ra must be 0 to 360 degrees, or HH:MM:SS"),
    dec: sky.read_dec(dec) else fail bad_line(line, "dec must be -90 to 90 degrees, or DD:MM:SS"),
  }

  Entry { name, position, role }
}

// The names that a list has used so far, each with its line.
type Names { lines: Map<Text, Int> = Map() }

fn Names.add(edit self, name: Str, line: Int) {
  if @lines.get(name) is some(first) { fail bad_line(line, "{name} is already on line {first}") }
  @lines[name] = line
}

fn refuse_open_quotes(text: Str) {
  if text.lines().find_where(leaves_a_quote_open) is some(at) {
    fail bad_line(at + 1, "a cell can't span lines, so look for a stray quote")
  }
}

// CSV lets such a cell run on to the next quote, and swallow the rows between. A lone CR ends a
// line in most editors, so it does here.
fn leaves_a_quote_open(line: Str) -> Bool {
  if not line.has('"') { return false }
  _ = csv.rows(line.cut('\r').0, ',') catch broken { return broken.kind is :unclosed_quote }
  false
}

// Returns a reader that's ready for the first row.
fn read_headings(text: Str) -> csv.Reader {
  var reader = csv.named_reader(text, ',')
  reader.rename_columns(heading => column_name(heading))
  for needed in ["name", "ra", "dec"] {
    if not reader.names.has(needed) {
      fail bad_line(reader.line, "there's no column called {needed}")
    }
  }

  reader
}

fn column_name(heading: Str) -> Text { heading.trim().lower_ascii() }

// The reader refuses any two columns of one name, but that only matters for those that are read. So
// this puts a number before each other heading. Every row stays on its line.
fn number_other_columns(text: Str, columns: [Text]) -> Text {
  var header = csv.reader(text, ','), changes = List<csv.Change>()
  if not header.next() { return text }
  for at, heading in header.row {
    if columns.has(column_name(heading)) { continue }
    changes.push(:set(header.row_number, at, "{at} {heading}"))
  }

  csv.with_changes(text, csv.Writer.for_programs(','), changes) catch csv.MissingRow(_) {
    panic("the header was just read")
  }
}

// Turns the CSV library's failures into a BadList, as the program's own already are.
fn rewording_csv_errors(
  read_list: fn() -> List<Entry> fails BadList | csv.ParseError | csv.RecordError,
) -> List<Entry> {
  read_list() catch e {
    fail match e {
      BadList(bad) => bad
      csv.ParseError(broken) => bad_line(broken.line, "{broken.kind.message()}")
      csv.RecordError(broken) => bad_line(broken.line, "{broken.column}: {broken.message}")
    }
  }
}

fn bad_line(line: Int, problem: Str) -> BadList { BadList { message: "line {line}: {problem}" } }
