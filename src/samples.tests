// Small values that several modules' tests share.
import random
import ./catalog { Entry }
import ./geometry { Extent, Point }
import ./instrument { Instrument, Priority, Role, Source }
import ./plan { Field }
import ./sky { Pointing, Position }
import ./sweep { Candidate }

// Two targets clash if they're less than 42 apart in x, and less than 12 apart in y.
pub const toy = Instrument {
  plate: Extent { width: 120, height: 100 },
  margin: 5,
  detector: Extent { width: 140, height: 80 },
  slit: Extent { width: 2, height: 10 },
  star_box: 6,
  stripe_length: 40,
  gap: 2,
}

pub fn source(role: Role, x: Int, y: Int) -> Source { Source { role, place: Point { x, y } } }
pub fn target(priority: Priority, x: Int, y: Int) -> Source { source(:target(priority), x, y) }

// An entry that lands at (x, y) microns in a toy field at rotation 0.
pub fn entry(name: Str, role: Role, x: Int, y: Int) -> Entry {
  Entry { name, role, position: Position { ra: 10.0 - F64(x) / 1e4, dec: F64(y) / 1e4 } }
}

pub fn toy_field(entries: [Entry]) -> Field {
  pointing = Pointing { center: Position { ra: 10.0, dec: 0.0 }, scale: 360.0 }
  Field { instrument: toy, pointing, entries }
}

// Candidates at random, with ten priorities. Their sources aren't their positions in the list, and
// their places lie on both sides of 0.
pub fn scattered(
  seed: u32,
  count: Size,
  width: Int,
  height: Int,
  least_priority: Priority = 1,
) -> List<Candidate> {
  var rng = random.new(seed)
  List.filled_by(count, at => Candidate {
    source: 1_000 - at,
    center: Point { x: rng.below(width) - 5, y: rng.below(height) - 5 },
    priority: least_priority + rng.below(10),
  })
}
