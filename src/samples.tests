// Small values that several modules' tests share.
import ./geometry { Extent, Point }
import ./instrument { Instrument, Priority, Role, Source }

// Two targets clash if they're less than 42 apart in x, and less than 12 apart in y.
pub const toy = Instrument {
  plate: Extent { width: 120, height: 100 },
  margin: 5,
  detector: Extent { width: 140, height: 80 },
  slit: Extent { width: 2, height: 10 },
  star_box: 6,
  stripe_length: 40,
  gap: 2,
}

pub fn source(role: Role, x: Int, y: Int) -> Source { Source { role, place: Point { x, y } } }
pub fn target(priority: Priority, x: Int, y: Int) -> Source { source(:target(priority), x, y) }
