import random
import ./catalog { Entry }
import ./instrument { Role }
import ./samples { entry, toy_field }

// The names of the entries that have a hole on each mask, by their numbers.
fn names(set: MaskSet) -> List<Text> {
  set.plans.map(made => made.mask.holes.map(hole => set.field.entries[hole.source].name).join(" "))
}

// These all clash, at any rotation.
fn heap() -> List<Entry> {
  [entry("a", :target(1), -2, 0), entry("b", :target(4), 0, 0), entry("c", :target(2), 2, 0)]
}

test "masks are made until the limit, or until nothing is waiting" {
  expect names(make(toy_field(heap()), [0], 2)) == ["b", "c"]
  expect names(make(toy_field(heap()), [0], 20)) == ["b", "c", "a"]
}

test "a target keeps its priority until its last visit" {
  field = toy_field(heap() + [Entry { ..entry("faint", :target(3), 1, 0), visits: 2 }])
  expect names(make(field, [0], 20)) == ["b", "faint", "faint", "c", "a"]
}

test "the first mask is made even if it has no slit, and no later one is" {
  far = entry("far", :target(9), 900, 0)
  expect names(make(toy_field([far]), [0], 5)) == [""]
  expect names(make(toy_field([far, entry("near", :target(0), 0, 0)]), [0], 5)) == ["near"]
}

test "required stars are on every mask, and spares wherever there's room" {
  field = toy_field([
    entry("a", :target(2), 0, 0),
    entry("b", :target(1), 0, -11),
    entry("spare", :spare_star, 0, 8),
    entry("guide", :required_star, 0, 30),
  ])
  expect names(make(field, [0], 5)) == ["a guide", "b guide spare"]
}

test "there's no set if no rotation suits the required stars" {
  field = toy_field(heap() + [entry("guide", :required_star, 900, 0)])
  expect make(field, [0, 90], 5) fails plan.NoMask { .. }
}

test "a target fits at no rotation if only the stars and the edges keep it out" {
  field = toy_field([
    Entry { ..entry("faint", :target(9), 0, 0), visits: 2 },
    entry("guide", :required_star, 50, 20),
    entry("beaten", :target(1), 2, 0),
    entry("alone", :target(1), 0, -30),
    entry("dazzled", :target(1), 45, 20),
    entry("high", :target(1), 0, 45),  // It fits at 90, where the star doesn't.
    entry("spare", :spare_star, 0, 1),
  ])
  expect make(field, [0, 90], 1).targets == [
    Progress { source: 0, slits: [Slit { mask: 0, hole: 0 }], status: :needs_another_mask },
    Progress { source: 2, slits: [], status: :needs_another_mask },
    Progress { source: 3, slits: [Slit { mask: 0, hole: 1 }], status: :done },
    Progress { source: 4, slits: [], status: :fits_at_no_rotation },
    Progress { source: 5, slits: [], status: :fits_at_no_rotation },
  ]
}

fn random_entries(seed: u32) -> List<Entry> {
  var rng = random.new(seed)
  List.filled_by(3 + rng.below(20), index => {
    role: Role = match index {
      0 => :required_star
      1 => :spare_star
      else => :target(rng.below(3))
    }

    // The required star fits at rotation 0, if at no other.
    (x, y) = if index == 0 { (52, 37) } else { (70, 50) }
    placed = entry("e{index}", role, rng.below(2 * x) - x, rng.below(2 * y) - y)
    Entry { ..placed, visits: 1 + rng.below(3) }
  })
}

const tried: List<Rotation> = [90, 0, 45]

test "each mask is the one that cutting the list by hand would give" (seed: u32, most: MaskCount) {
  var left = random_entries(seed), expected = List<Text>(), rotations = List<Rotation>()
  for _ in 0..most {
    made = plan.make(toy_field(left), tried)
    if made.mask.slit_count() == 0 and not expected.is_empty() { break }
    cut = made.mask.holes.map(hole => left[hole.source].name)
    expected.push(cut.join(" "))
    rotations.push(made.rotation)
    left = left.filter_map(one => {
      if one.role is not :target(_) or not cut.has(one.name) { return one }
      Entry { ..one, visits: try MaskCount.of(one.visits - 1) }
    })
  }

  set = make(toy_field(random_entries(seed)), tried, most)
  expect names(set) == expected
  expect set.plans.map(made => made.rotation) == rotations
}

test "a status agrees with the plates, and with trying that target alone" (
  seed: u32,
  most: MaskCount,
) {
  entries = random_entries(seed)
  set = make(toy_field(entries), tried, most)
  expect set.targets.size == entries.size - 2
  for at, target in set.targets {
    expect target.source == at + 2
    holes = set.plans.sum(made => made.mask.holes.count(hole => hole.source == target.source))
    wanted = entries[target.source]
    expect target.slits.size == holes and holes <= wanted.visits
    expect target.slits.all(
      slit => set.plans[slit.mask].mask.holes[slit.hole].source == target.source
    )

    alone = plan.make(toy_field([entries[0], entries[1], wanted]), tried)
    expect (target.status == :done) == (holes == wanted.visits)
    expect (target.status == :fits_at_no_rotation) == (alone.mask.slit_count() == 0)
  }
}
