// How numbers, angles and lengths are written, on every sheet and in the printed lines.
import ./geometry { Extent, millimeters }
import ./sky { Rotation }

// The number that people see for the hole at this position in a mask.
pub fn hole_number(at: Size) -> Int { at + 1 }

// The number that people see for the mask at this position in a set.
pub fn mask_number(at: Size) -> Int { at + 1 }

pub fn degrees(rotation: Rotation) -> Text { "{rotation.text().without_trailing_zeros()}°" }

// In millimeters, with no more places than it needs.
pub fn mm(microns: Int) -> Text { "{millimeters(microns).text().without_trailing_zeros()}" }

pub fn dimensions(extent: Extent) -> Text { "{mm(extent.width)} x {mm(extent.height)} mm" }
