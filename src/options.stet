// The command line, and the instrument that it describes.
import cli
import ./geometry { Extent, Length, Millimeters, max_microns }
import ./instrument { Instrument }
import ./mask_set { MaskCount }
import ./sky { Position, Rotation, Scale }

// Chooses which targets get a slit, and saves plate.svg, stripes.svg and table.txt. With --masks,
// it saves those for each mask, and index.csv. Any earlier sheets in the folder are removed.
pub data Options {
  targets: cli.File,  // a CSV with name, ra, dec and priority, where a larger priority is better
  stars: cli.File,  // a CSV with name, ra, dec and, if some are spares, required (yes or no)
  out: cli.File,  // the folder to save in
  scale: Scale,  // the plate scale, in arcseconds per millimeter
  stripe: Distance,  // the length of one spectrum, measured at the plate
  rotations: Rotations?,  // degrees east of north, as in 0,15,40 or 0:175:5, which is the default
  center: Position?,  // where the plate points, if not at the middle of the targets
  masks: MaskCount?,  // plan a set of up to N masks, from 1 to 20, and read the targets' visits
  plate: Sides = Sides { width: 160, height: 160 },  // the plate's size in millimeters
  margin: Distance = 5,  // the rim of the plate that stays uncut
  // the detector's size, measured at the plate
  detector: Sides = Sides { width: 220, height: 150 },
  slit_length: F64 = 8.0,  // along the sky, across the stripe
  slit_width: F64 = 1.0,  // along the stripe
  star_box: F64 = 4.0,  // the side of an alignment star's hole
  gap: Distance = 0.3,  // the least distance between two stripes
  extend: F64?,  // once a mask is planned, add this to each end of each slit, where there's room
}

pub Options is cli.Cli {
  targets as "TARGETS"
  stars as "STARS"
  out as "-o --out FOLDER"
  scale as "--scale ARCSEC_PER_MM"
  stripe as "--stripe MM"
  rotations as "--rotations LIST"
  center as "--center RA,DEC"
  masks as "--masks N"
  plate as "--plate WxH"
  margin as "--margin MM"
  detector as "--detector WxH"
  slit_length as "--slit-length ARCSEC"
  slit_width as "--slit-width ARCSEC"
  star_box as "--star-box ARCSEC"
  gap as "--gap MM"
  extend as "--extend ARCSEC"
}

pub data BadOption { message: Text }

pub type Distance = Millimeters
  where 1 <= it.units <= max_microns, "has to be from 0.001 to 1000000"

pub data Sides { width: Distance, height: Distance }

Sides is Shown {
  fn text(self) -> Text {
    "{@width.text().without_trailing_zeros()}x{@height.text().without_trailing_zeros()}"
  }
}

Sides is FromText {
  misfit = "must be a width and a height in millimeters, as in 160x120"

  fn read(text: Str) -> Sides? {
    (width, some(height)) = text.cut('x') else return none
    Sides {
      width: try Distance.of(try Millimeters.read(width)),
      height: try Distance.of(try Millimeters.read(height)),
    }
  }
}

fn Sides.extent(self) -> Extent { Extent { width: @width.units, height: @height.units } }

const whole_turn: Rotation = 360

pub data Rotations { angles: List<Rotation> }

Rotations is Shown {
  fn text(self) -> Text { @angles.map(angle => angle.text()).join(",") }
}

Rotations is FromText {
  misfit = "must be angles from -360 to 360, or rising ranges FROM:TO:STEP, with commas between"

  fn read(text: Str) -> Rotations? {
    var angles = List<Rotation>()
    for item in text.split(',') { angles.extend(try read_range(item)) }

    var seen = Set<Int>()
    angles.retain(angle => seen.add(angle.units.floor_mod(whole_turn.units)))
    Rotations { angles }
  }
}

fn read_range(text: Str) -> List<Rotation>? {
  match text.split(':').list() {
    [only] => [try read_angle(only)]
    [from, to, step] => steps(try read_angle(from), try read_angle(to), try read_angle(step))
    else => none
  }
}

fn read_angle(text: Str) -> Rotation? {
  angle = try Rotation.read(text.trim())
  if -whole_turn <= angle <= whole_turn { angle } else { none }
}

fn steps(from: Rotation, to: Rotation, step: Rotation) -> List<Rotation>? {
  if step <= 0 or to < from { return none }
  List.filled_by((to - from).units / step.units + 1, count => from + step * count)
}

// The plate looks the same after half a turn, so by default the other half isn't tried.
pub fn Options.angles(self) -> List<Rotation> {
  if @rotations is some(given) { return given.angles }
  steps(0, 175, 5) else panic("that range rises")
}

pub fn Options.instrument(self) -> Instrument {
  slit = Extent {
    width: on_plate("--slit-width", @slit_width, @scale),
    height: on_plate("--slit-length", @slit_length, @scale),
  }

  star_box = on_plate("--star-box", @star_box, @scale)
  if @stripe.units < max(slit.width, star_box) {
    fail BadOption { message: "--stripe is shorter than a slit or a star's hole is wide" }
  }

  if @margin * 2 >= min(@plate.width, @plate.height) {
    fail BadOption { message: "--margin leaves nothing of the plate" }
  }

  Instrument {
    plate: @plate.extent(),
    margin: @margin.units,
    detector: @detector.extent(),
    slit,
    star_box,
    stripe_length: @stripe.units,
    gap: @gap.units,
  }
}

// What's asked for at each end of a slit, if anything is.
pub fn Options.extension(self) -> Length? { on_plate("--extend", try @extend, @scale) }

fn on_plate(option: Str, arcseconds: F64, scale: Scale) -> Length {
  (arcseconds / scale * 1000.0).round().to_int(1, max_microns)
    else fail BadOption { message: "at this --scale, {option} isn't from 0.001 to 1000000 mm" }
}

fn angles_in(text: Str) -> Text? { "{try Rotations.read(text)}" }

test "rotations keep their order, and each is tried once" {
  expect angles_in("30, -10:10:7.5,5,0.125") == "30.000,-10.000,-2.500,5.000,0.125"
  expect angles_in("0:0.3:0.1") == "0.000,0.100,0.200,0.300"
  expect angles_in(each("", "1,", "361", "0:10", "10:0:5", "0:10:0", "0:10:-1", "north")) is none
}

test "a whole turn more or less is the same rotation" {
  expect angles_in("0,360,-90,270") == "0.000,-90.000"
}

test "each way that the plate is turned is tried once, as it was first written" (steps: List<i8>) {
  given = steps.map(step => Rotation.units(Int(step) % 17 * 22_500)) + [0]
  tried = Rotations.read("{Rotations { angles: given }}") else panic("those are all in range")

  // Two rotations are the same if they point the same way.
  firsts = given.filter_map(angle => {
    given.first_where(other => (sky.radians(angle) - sky.radians(other)).cos() > 0.999)
  })

  expect tried.angles == Set.of(firsts).keys()
}

test "a size is two lengths above zero" {
  expect Sides.read("160x120.5") == Sides { width: 160, height: 120.5 }
  expect Sides.read(each("160", "0x5", "5x-1", "1x2x3", "1e7x1")) is none
}
