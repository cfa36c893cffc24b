fn at(ra: F64, dec: F64) -> Position { Position { ra, dec } }

test "coordinates are read as degrees or in sixtieths" {
  expect Position.read("53.125, -27.75") == at(53.125, -27.75)
  expect Position.read("03:30:00,-27:45:00.0") == at(52.5, -27.75)
  expect read_dec("-00:30:00") == -0.5 and read_dec("+00:30:00") == 0.5
}

test "a coordinate that's malformed or out of range is refused" {
  bad = each("", "nan", "inf", "361", "12:30", "1:60:00", "1:00:60", "1:-5:00", "1:0:-1", "--1:0:0")
  expect read_ra(bad) is none and read_dec(bad) is none
  expect read_ra("-1") is none and read_ra("24:00:01") is none and read_dec("-90:00:01") is none
}

test "a position is written in range, to a millionth of a degree" (east: i8, north: i8) {
  (ra, dec) = each((0.0, 0.0), (53.125, -27.8))
  there = at((ra + F64(east) / 1e8).floor_mod(360.0), dec + F64(north) / 1e8)
  written = Position.read("{there}") else panic("it can be given as the center")
  expect 0.0 <= written.ra < 360.0 and "{there}".contains("-") == (written.dec < 0.0)
  expect ((written.ra - there.ra + 180.0).floor_mod(360.0) - 180.0).abs() < 0.501e-6
  expect (written.dec - there.dec).abs() < 0.501e-6
}

test "north is up and east is left, until the plate is turned" {
  pointing = Pointing { center: at(10.0, 0.0), scale: 2.0 }
  north = at(10.0, 0.01)
  east = at(10.01, 0.0)
  expect pointing.place(north, 0) == Point { x: 0, y: 18_000 }
  expect pointing.place(east, 0) == Point { x: -18_000, y: 0 }
  expect pointing.place(east, 90) == Point { x: 0, y: 18_000 }
  expect pointing.place(north, 90) == Point { x: 18_000, y: 0 }
  expect pointing.place(north, -30) == Point { x: -9_000, y: 15_588 }
}

test "right ascension shrinks toward the pole, and has no seam at 0h" {
  pointing = Pointing { center: at(359.99, -60.0), scale: 2.0 }
  expect pointing.place(at(0.01, -60.0), 0) == Point { x: -18_000, y: -3 }
}

test "the far side of the sky isn't mirrored onto the plate" {
  pointing = Pointing { center: at(10.0, -30.0), scale: 2.0 }
  expect pointing.place(at(190.0, 30.0), 0) is none and pointing.place(at(10.0, 60.0), 0) is none
}

test "distance from the center matches the haversine formula, at any rotation" (
  dec_step: i8,
  east: i8,
  north: i8,
  turn: u16,
) {
  center = at(200.0, F64(dec_step) * 0.7)
  there = at(center.ra + F64(east) / 1000.0, center.dec + F64(north) / 1000.0)
  haversine = ((there.dec - center.dec).to_radians() / 2.0).sin().powi(2)
    + center.dec.to_radians().cos() * there.dec.to_radians().cos()
      * ((there.ra - center.ra).to_radians() / 2.0).sin().powi(2)
  expected = (2.0 * haversine.sqrt().asin()).tan() * 206_264.806 / 3.0 * 1000.0

  pointing = Pointing { center, scale: 3.0 }
  point = pointing.place(there, Rotation.units(Int(turn) * 5)) else panic("it's close by")
  expect (F64(point.x).hypot(F64(point.y)) - expected).abs() < 1.0
}

test "the middle of a field ignores the seam at 0h, and a stray target" {
  expect middle([at(359.99, -30.0), at(0.03, -30.0)]) == at(0.01, -30.000002)
  found = middle([at(53.1, -27.8), at(53.11, -27.81), at(53.12, -27.79), at(153.1, 27.8)])
  expect (found.ra - 53.11).abs() < 0.02 and (found.dec + 27.8).abs() < 0.02
}
