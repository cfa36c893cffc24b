// Positions on the sky, and where their light lands on the plate.
import ./geometry { Point, max_microns }

// In degrees.
pub data Position { ra: F64, dec: F64 }

// The position angle of the plate's upward direction, in degrees east of north.
pub type Rotation = Decimal(3)

// Arcseconds of sky for each millimeter of plate.
pub type Scale = F64 where 0.0 < it <= F64.max_value(), "has to be a number above 0"

// Reads degrees, or hours as in 03:32:28.1.
pub fn read_ra(text: Str) -> F64? {
  degrees = if text.has(':') { 15.0 * try read_sexagesimal(text) } else { try text.to_float() }
  if 0.0 <= degrees <= 360.0 { degrees } else { none }
}

// Reads degrees, as in -27.8 or -27:48:00.
pub fn read_dec(text: Str) -> F64? {
  degrees = if text.has(':') { try read_sexagesimal(text) } else { try text.to_float() }
  if -90.0 <= degrees <= 90.0 { degrees } else { none }
}

// The sign is read by itself, since -00:30:00 is negative and its first number isn't.
fn read_sexagesimal(text: Str) -> F64? {
  sign = if text.starts_with("-") { -1.0 } else { 1.0 }
  unsigned = text.strip_prefix("-") else text.trim_prefix("+")
  [whole_text, minutes_text, seconds_text] = unsigned.split(':').list() else return none
  whole = try whole_text.parse_digits(10)
  minutes = try minutes_text.parse_digits(10)
  seconds = try seconds_text.to_float()
  if minutes >= 60 or not (0.0 <= seconds < 60.0) { return none }
  sign * (F64(whole) + F64(minutes) / 60.0 + seconds / 3600.0)
}

Position is Shown {
  fn text(self) -> Text { "{coordinate_text(@ra)},{coordinate_text(@dec)}" }
}

// To six places. What rounds to 0h or to the equator is written as 0, from either side.
pub fn coordinate_text(degrees: F64) -> Text {
  text = degrees.to_fixed(6)
  if text == "360.000000" or text == "-0.000000" { "0.000000" } else { text }
}

pub Position is FromText {
  misfit = "must be RA,DEC, as in 53.125,-27.8 or 03:32:30,-27:48:00"

  fn read(text: Str) -> Position? {
    (ra, some(dec)) = text.cut(',') else return none
    Position { ra: try read_ra(ra.trim()), dec: try read_dec(dec.trim()) }
  }
}

// Takes medians, so that one stray target can't drag the field away from the rest, and takes them
// of directions in space, which have no seam at 0h or at the poles. The result is rounded to what's
// printed, so that giving that as the center makes the same mask.
pub fn middle(positions: [Position]) -> Position {
  require positions.size > 0

  x = median(positions.map(it => it.dec.to_radians().cos() * it.ra.to_radians().cos()))
  y = median(positions.map(it => it.dec.to_radians().cos() * it.ra.to_radians().sin()))
  z = median(positions.map(it => it.dec.to_radians().sin()))
  Position {
    ra: y.atan2(x).to_degrees().floor_mod(360.0).round_to(6),
    dec: z.atan2(x.hypot(y)).to_degrees().round_to(6),
  }
}

fn median(take values: List<F64>) -> F64 {
  require values.size > 0

  sorted = values.sorted_by(value => value)
  (sorted[(sorted.size - 1) / 2] + sorted[sorted.size / 2]) / 2.0
}

pub fn radians(rotation: Rotation) -> F64 { (F64(rotation.units) / 1000.0).to_radians() }

// How the telescope is pointed, apart from its rotation.
pub data Pointing { center: Position, scale: Scale }

// Projects onto the plane that touches the sky at the center. At rotation 0, north is up and east
// is left. Returns none for a position that's behind the plane, or absurdly far along it.
pub fn Pointing.place(self, position: Position, rotation: Rotation) -> Point? {
  dec = position.dec.to_radians()
  center_dec = @center.dec.to_radians()
  ra_offset = (position.ra - @center.ra).to_radians()
  depth = center_dec.sin() * dec.sin() + center_dec.cos() * dec.cos() * ra_offset.cos()
  if depth <= 0.0 { return none }
  east = dec.cos() * ra_offset.sin() / depth
  north = (center_dec.cos() * dec.sin() - center_dec.sin() * dec.cos() * ra_offset.cos()) / depth

  angle = radians(rotation)
  Point {
    x: try @microns(north * angle.sin() - east * angle.cos()),
    y: try @microns(north * angle.cos() + east * angle.sin()),
  }
}

fn Pointing.microns(self, offset: F64) -> Int? {
  arcseconds = offset.to_degrees() * 3600.0
  (arcseconds / @scale * 1000.0).round().to_int(-max_microns, max_microns)
}
