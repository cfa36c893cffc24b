import random

const header = "name,ra,dec,priority\n"
const stray_quote = "a cell can't span lines, so look for a stray quote"

fn refusal(text: Str, reads_visits: Bool = false) -> Text {
  _ = read_targets(text, reads_visits) catch bad { return bad.message }
  "accepted"
}

fn star_refusal(text: Str) -> Text {
  _ = read_stars(text) catch bad { return bad.message }
  "accepted"
}

test "columns are found by name, in a file as a spreadsheet saves it" {
  text = "\u{feff}Priority, Name ,z,RA,Dec\r\n7,\"Arp 2, east\",0.4, 03:30:00 ,-27.5\r\n,,,,\r\n"
  position = sky.Position { ra: 52.5, dec: -27.5 }
  expect read_targets(text) == [Entry { name: "Arp 2, east", position, role: :target(7) }]
}

test "other columns may share a name, as a redshift z and a magnitude Z do" {
  others = each("z,Z", "err,err")
  expect refusal("name,ra,dec,priority,{others}\na,1,2,3,4,5\n") == "accepted"
  expect read_stars("name,ra,dec,{others}\na,1,2,4,5\n").size == 1
}

// Puts columns with these names in among the list's own, and returns it as a file.
fn with_columns(take rows: List<List<Text>>, names: [Text], seed: u32) -> Text {
  var rng = random.new(seed)
  for name in names {
    at = rng.below(rows[0].size + 1)
    for index in 0..rows.size {
      rows[index].insert(at, if index == 0 { name } else { "{rng.below(100)}" })
    }
  }

  var writer = csv.Writer.for_programs(',')
  for row in rows { writer.write_row(row) }
  writer.take_text()
}

test "other columns change nothing, whatever they're called" (seed: u32, names: List<Text>) {
  others = (names + names + names.map(name => " {name.upper_ascii()}")).filter(
    name => name.trim().lower_ascii() is not "name" | "ra" | "dec" | "priority" | "required"
  )

  targets = csv.rows("{header}a,1,2,3\nb,4,5,6\n", ',')
  if others.any(name => name.has('\n') or name.has('\r')) {
    expect refusal(with_columns(targets, others, seed)) == "line 1: {stray_quote}"
    return
  }

  expect read_targets(with_columns(targets, others + ["required", "required"], seed))
    == read_targets(with_columns(targets, [], seed))

  stars = csv.rows("name,ra,dec,required\na,1,2,no\nb,4,5,yes\n", ',')
  expect read_stars(with_columns(stars, others + ["priority", "priority"], seed))
    == read_stars(with_columns(stars, [], seed))
}

test "a column that's read can't be there twice" {
  twice = each("name", "RA", " dec", "Priority")
  expect refusal("name,ra,dec,priority,{twice}\na,1,2,3,4\n")
    == "line 1: two columns have the same name"
  expect read_stars("name,ra,dec,required,Required\na,1,2,yes,no\n") fails BadList { .. }
}

test "a target has one visit, unless its column says more" {
  text = "name,ra,dec,priority, Visits\na,1,2,3,20\nb,1,2,3,\nc,1,2,3, \nd,1,2,3, 2 \ne,1,2,3,1\n"
  expect read_targets(text, true).map(target => target.visits) == [20, 1, 1, 2, 1]
  expect read_targets("{header}a,1,2,3\n", true)[0].visits == 1
}

test "bad visits are refused, but only if they're read" {
  (columns, cells, message) = each(
    ("visits", "0", "line 2: visits must be from 1 to 20"),
    ("visits", "21", "line 2: visits must be from 1 to 20"),
    ("visits", "1.5", "line 2: visits: must be a whole number"),
    ("visits", "many", "line 2: visits: must be a whole number"),
    ("visits,Visits", "2,2", "line 1: two columns have the same name"),
  )
  text = "name,ra,dec,priority,{columns}\na,1,2,3,{cells}\n"
  expect refusal(text, true) == message
  expect read_targets(text) == read_targets("{header}a,1,2,3\n")
}

expect read_targets("{header}#B,1,2,3\n")[0].name == "#B"

test "a star is required unless it says no" {
  stars = read_stars("name,ra,dec,required\na,1,2,yes\nb,1,2,no\nc,1,2,\n")
  expect stars.map(star => star.role) == [:required_star, :spare_star, :required_star]
  expect read_stars("name,ra,dec\na,1,2\n")[0].role == :required_star
  expect read_stars("name,ra,dec\n").is_empty()
  expect read_stars("name,ra,dec,required\na,1,2,maybe\n") fails BadList { .. }
}

test "a bad list is refused, with the line and the reason" {
  expect refusal(header) == "there are no targets"
  expect refusal("name,ra,priority\n") == "line 1: there's no column called dec"
  expect refusal("{header}a,1,2,3\n\na,4,5,6\n") == "line 4: a is already on line 2"
  expect refusal("\nname,ra,dec,priority,\"mag\nAB\"\n ,1,2,3,4\n") == "line 2: {stray_quote}"
  expect refusal("\nname,ra,dec,priority,\"mag AB\"\n\n ,1,2,3,4\n") == "line 4: the name is blank"
  expect refusal("{header} ,1,2,3\n") == "line 2: the name is blank"
  expect refusal("{header}\"a\nb\",1,2,3\n") == "line 2: {stray_quote}"
  expect refusal("\u{feff}\"a\nb\",{header}") == "line 1: {stray_quote}"
  expect refusal("{header}\"a\tb\",1,2,3\n") == "line 2: the name has a control character"
  expect refusal("{header}a,361,2,3\n") == "line 2: ra must be 0 to 360 degrees, or HH:MM:SS"
  expect refusal("{header}a,1,nan,3\n") == "line 2: dec must be -90 to 90 degrees, or DD:MM:SS"
  expect refusal("{header}a,1,2,-1\n") == "line 2: priority must be from 0 to 1,000,000,000"
  expect refusal("{header}a,1,2,high\n") == "line 2: priority: must be a whole number"
  expect refusal("{header}a,1,2\n")
    == "line 2: a row has a different number of cells than the header"
  expect refusal("name,ra,dec\na,1,2\n") == "line 2: priority: there's no column with this name"
}

test "a missing column is blamed on the header's own line" {
  expect refusal("\n\nname,ra,priority\n") == "line 3: there's no column called dec"
}

test "a damaged list is read or refused, and never panics" (position: u16, new_byte: u8?) {
  var input = copy "{header}a,03:32:28.1,-00:48:00,5\n\"b\",53.1,-27.8,1\n".bytes
  index = Int(position) % input.size
  if new_byte is some(byte) { input[index] = byte } else { input.truncate(index) }
  expect not refusal(input.utf8_lossy()).is_empty()
}

// What a column of notes may hold, and whether it leaves a quote open.
table Note        | cell: Str    | is_open: Bool {
  blank           | ""           | false
  word            | "faint"      | false
  quoted_comma    | `"a, b"`     | false
  quoted_blank    | `""`         | false
  quoted_inches   | `"5"" wide"` | false
  ditto           | `"`          | true
  open_word       | `"a`         | true
  open_comma      | `"a, b`      | true
  open_inches     | `"5"" wide`  | true
  carriage_return | "\"a\rb\""   | true
}

type NotesColumn = first | middle | last

test "each line gives one entry, or the first with an open quote refuses the list" (
  heading: Note?,
  drawn: List<Note>,
  column: NotesColumn,
  is_crlf: Bool,
) {
  all_notes = [heading else Note.word] + drawn + [Note.blank]
  var text = ""
  for at, note in all_notes {
    (name, rest) = if at == 0 { ("name", "ra,dec,priority") } else { ("g{at}", "1,2,3") }
    text.add(match column {
      :first => "{note.cell},{name},{rest}"
      :middle => "{name},{note.cell},{rest}"
      :last => "{name},{rest},{note.cell}"
    })

    text.add(if is_crlf { "\r\n" } else { "\n" })
  }

  if all_notes.find_where(note => note.is_open) is some(at) {
    message = "line {at + 1}: {stray_quote}"
    expect refusal(text) == message
    expect star_refusal(text) == message
  } else {
    names = List.filled_by(all_notes.size - 1, at => "g{at + 1}")
    expect read_targets(text).map(target => target.name) == names
    expect read_stars(text).map(star => star.name) == names
  }
}
