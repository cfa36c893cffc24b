import random
import ./catalog { Entry }
import ./extension
import ./samples { entry, toy_field }

fn table_of(field: Field, made: Plan) -> Text {
  full_text(field, made, summary.headline(field, made, :single))
}

test "the whole table, with every reason for leaving something out" {
  field = toy_field([
    entry("low", :target(3), 0, -10),
    entry("between", :target(5), 0, 0),
    entry("high", :target(3), 0, 10),
    entry("wide", :target(8), 51, 0),
    entry("far", :target(9), 200, 0),
    entry("dazzled", :target(7), 20, 32),
    entry("guide", :required_star, 45, 30),
    entry("spare", :spare_star, 5, -10),
  ])
  expect table_of(field, plan.make(field, [0, 90])) == """
    Rotation 0°: 2 of 6 targets, total priority 6, 1 alignment star
    No mask at the 2 rotations tried has a higher total.

    Center      10.000000,0.000000 (RA,Dec in degrees)
    Scale       360 arcsec/mm
    Plate       0.12 x 0.1 mm, with a margin of 0.005 mm
    Detector    0.14 x 0.08 mm
    Slits       0.002 x 0.01 mm
    Star holes  0.006 mm square
    Stripes     0.04 mm long, at least 0.002 mm apart

    Slit  Target   Priority         RA        Dec   x mm    y mm  Left out because
       1  high            3  10.000000   0.001000  0.000   0.010
       2  low             3  10.000000  -0.001000  0.000  -0.010
       -  far             9   9.980000   0.000000                 off the usable plate
       -  wide            8   9.994900   0.000000                 runs off the detector
       -  dazzled         7   9.998000   0.003200                 stripe too close to star hole 3 (guide)
       -  between         5  10.000000   0.000000                 stripe too close to slit 1 (high)

    Hole  Star   Required        RA        Dec   x mm   y mm  Left out because
       3  guide       yes  9.995500   0.003000  0.045  0.030
       -  spare        no  9.999500  -0.001000                stripe too close to slit 2 (low)

    Rotation  Slits  Total  Note
          0°      2      6  chosen
         90°      -      -  required star guide: off the usable plate

    """
}

test "a lengthened mask's table has the amount asked for, and the ends that each slit got" {
  field = toy_field([
    entry("low", :target(3), 0, -8),
    entry("between", :target(5), 0, 0),
    entry("high", :target(3), 0, 10),
    entry("far", :target(9), 200, 0),
    entry("guide", :required_star, 35, 22),
    entry("spare", :spare_star, 5, -10),
  ])
  expect table_of(field, extension.apply(field.instrument, plan.make(field, [0]), 4)) == """
    Rotation 0°: 2 of 4 targets, total priority 6, 1 alignment star
    No mask at the 1 rotation tried has a higher total.

    Center      10.000000,0.000000 (RA,Dec in degrees)
    Scale       360 arcsec/mm
    Plate       0.12 x 0.1 mm, with a margin of 0.005 mm
    Detector    0.14 x 0.08 mm
    Slits       0.002 x 0.01 mm
    Star holes  0.006 mm square
    Stripes     0.04 mm long, at least 0.002 mm apart
    Extended    0.004 mm at each end of a slit, where there's room

    Slit  Target   Priority         RA        Dec   x mm    y mm  top mm  bottom mm  Left out because
       1  high            3  10.000000   0.001000  0.000   0.010   0.017      0.002
       2  low             3  10.000000  -0.000800  0.000  -0.008   0.000     -0.017
       -  far             9   9.980000   0.000000                                    off the usable plate
       -  between         5  10.000000   0.000000                                    stripe too close to slit 1 (high)

    Hole  Star   Required        RA        Dec   x mm   y mm  Left out because
       3  guide       yes  9.996500   0.002200  0.035  0.022
       -  spare        no  9.999500  -0.001000                stripe too close to slit 2 (low)

    Rotation  Slits  Total  Note
          0°      2      6  chosen

    """
}

test "a target that's done is listed with its masks, and isn't counted as waiting" {
  first = toy_field([
    entry("last", :target(2), 0, 10),
    entry("far", :target(3), 200, 0),
    entry("once", :target(1), 0, -20),
    Entry { ..entry("twice", :target(5), 5, 10), visits: 2 },
  ])
  one = plan.make(first, [0])
  field = first.after([one, plan.make(first.after([one]), [0])])

  made = plan.make(field, [0])
  expect summary.headline(field, made, :single).words
    == "Rotation 0°: 1 of 2 targets, total priority 2, 0 alignment stars"
  expect entry_table(field, made, :targets) == """
    Slit  Target  Priority         RA        Dec   x mm   y mm  Left out because
       1  last           2  10.000000   0.001000  0.000  0.010
       -  twice          5   9.999500   0.001000                done on masks 1, 2
       -  far            3   9.980000   0.000000                off the usable plate
       -  once           1  10.000000  -0.002000                done on mask 1

    """
}

test "a total that may not be the best says so" {
  field = toy_field([entry("a", :target(1), 0, 0)])
  trial = Trial { rotation: 0, verdict: :usable(plan.Score { total: 1, slits: 1, is_best: false }) }
  text = table_of(field, Plan { ..plan.make(field, [0]), trials: [trial] })
  expect text.contains("too crowded to rule out a better one")
  expect text.contains("chosen; crowded, so a higher total may exist")
}

test "each target has one line, with the next slit number or else a reason" (seed: u32) {
  var rng = random.new(seed)
  field = toy_field(List.filled_by(rng.below(40), index => {
    entry("g{index}", :target(rng.below(4)), rng.below(140) - 70, rng.below(100) - 50)
  }))

  made = plan.make(field, [0, 45])
  text = entry_table(field, made, :targets)
  rows = text.lines()[1..].map(line => line.words().list())
  expect rows.map(row => "{row[1]}").sorted() == field.entries.map(it => it.name).sorted()
  for at, row in rows {
    if at < made.mask.slit_count() {
      expect row[0] == "{at + 1}" and row.size == 7
    } else {
      expect row[0] == "-" and row[5] is "off" | "runs" | "stripe"
    }
  }
}
