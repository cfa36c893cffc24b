// Finds a good set of stripes that don't clash, in a field that's too crowded to sweep whole. Such
// a set is a packing, and is always a list of candidates. There are two steps.
//
// The first works in lanes, which are one spacing wide. No two stripes fit side by side in a lane,
// so its best set takes one pass to find, however dense it is. But choosing lane by lane gets
// stuck, as when a column down the middle leaves no room on either side. So the field is shaken,
// like a box being packed: each pass pulls the stripes toward one side, and the pulls grow gentler.
//
// The second improves the best packing with members of the others, which are few enough to sweep.
// It works in bands, which are two spacings wide.
import random
import ./geometry { Point }
import ./sweep { Candidate, Spacing }

// Returns a packing that's worth at least as much as taking the candidates by priority.
pub fn good_set(candidates: [Candidate], spacing: Spacing, effort: Int) -> List<Candidate> {
  claim every one in result { candidates.has(one) }

  var packings = shake(candidates, spacing, effort)
  packings.push(by_priority(candidates, spacing))
  best = packings.max_by(total) else panic("one was just added")

  shortlist = members_of(packings, candidates)
  upright = View(shortlist, spacing, :left).improved(best, effort)
  level = View(shortlist, spacing, :bottom).improved(upright, effort)
  members_of([level], candidates)
}

// The candidates that are in any of the packings, in their own order.
fn members_of(packings: [List<Candidate>], candidates: [Candidate]) -> List<Candidate> {
  claim every one in result { candidates.has(one) }

  var sources = Set<Size>()
  for packing in packings { sources.extend(packing.map(one => one.source)) }
  candidates.filter(one => sources.has(one.source))
}

fn by_priority(candidates: [Candidate], spacing: Spacing) -> List<Candidate> {
  var chosen = List<Candidate>()
  for candidate in candidates.sorted_by(one => -one.priority) {
    if not chosen.any(other => spacing.clash(candidate, other)) { chosen.push(candidate) }
  }

  chosen
}

pub fn total(candidates: [Candidate]) -> Int { candidates.sum(candidate => candidate.priority) }

type Side = left | right | bottom | top

// Where the candidate is once the field is turned so that this side is on the left.
fn Side.turn(self, candidate: Candidate) -> Candidate {
  Point { x, y } = candidate.center
  center = match self {
    :left => Point { x, y }
    :right => Point { x: -x, y }
    :bottom => Point { x: y, y: x }
    :top => Point { x: -y, y: x }
  }

  Candidate { ..candidate, center }
}

// The turn for the top is a quarter turn, so three more undo it. Each of the others undoes itself.
fn Side.turn_back(self, candidate: Candidate) -> Candidate {
  if self is :top { @turn(@turn(@turn(candidate))) } else { @turn(candidate) }
}

// The field as it looks when it's turned so that one side is on the left. Lanes and bands run up a
// view. The packings that its methods take and return aren't turned.
type View {
  side: Side,
  candidates: List<Candidate>,  // from the bottom up
  spacing: Spacing,
  left: Int,  // the least x
}

fn View.new(candidates: [Candidate], spacing: Spacing, side: Side) -> View {
  var turned = candidates.map(one => side.turn(one))
  turned.sort_by_int(one => one.center.y)
  View {
    side,
    left: turned.map(one => one.center.x).min() else panic("there's a candidate"),
    candidates: turned,
    spacing: if side is :left | :right { spacing } else { Spacing { x: spacing.y, y: spacing.x } },
  }
}

// These trade time for total. The figures are from 258 crowded fields of test/crowds.py.
//
// What a pass is charged for each candidate, out of the effort. Charging half as much gained 0.02%
// on average and took a tenth longer, and charging twice as much lost up to 4%.
const effort_per_candidate = 2

// However dense the field is, a round has a full pull, a middling one, a gentle one and then none.
const least_passes_in_round = 4

// Rounds half as long lost up to 3%, and rounds twice as long gained only 0.1% on average.
const most_passes_in_round = 12

// One round for each side lost up to 5%, and eight gained only 0.03% on average.
const most_rounds_per_side = 4

// Returns the packing that each pass left. They're the same on every run.
fn shake(candidates: [Candidate], spacing: Spacing, effort: Int) -> List<List<Candidate>> {
  require candidates.size > 0

  views = Side.all.map(side => View(candidates, spacing, side))
  var rng = random.new(0), packings = List<List<Candidate>>()

  // If the field is a single column or a single row, one of these is its best set.
  for side in [Side.left, Side.bottom] { packings.push(views[Int(side)].repack([], 0, 0.0)) }

  // A round starts from an empty field, and each side has one that begins right against it. The
  // fewer candidates there are, the more time there is for longer rounds, and then for more of
  // them.
  passes = effort / (effort_per_candidate * candidates.size)
  length = (passes / views.size).clamp(least_passes_in_round, most_passes_in_round)
  rounds = (passes / length).clamp(views.size, most_rounds_per_side * views.size)
  for round in 0..rounds {
    var packing = List<Candidate>()
    for pass in 0..length {
      view = views[if pass == 0 { round % views.size } else { rng.below(views.size) }]
      shift = if pass == 0 and round < views.size { 0 } else { rng.below(view.spacing.x) }
      packing = view.repack(packing, shift, pull_at(pass, length))
      packings.push(packing)
    }
  }

  packings
}

// The share of its priority that a candidate loses by lying at the far edge of its lane. It falls
// from 1 to 0.3, and then a round's last pass goes by priority alone.
fn pull_at(pass: Int, length: Int) -> F64 {
  if pass == length - 1 { 0.0 } else { 1.0 - 0.7 * F64(pass) / F64(length - 2) }
}

// Goes across the field in lanes that begin `shift` to the left of it. Each lane is chosen afresh,
// while the two beside it stay fixed.
fn View.repack(self, packing: [Candidate], shift: Int, pull: F64) -> List<Candidate> {
  start = @left - shift
  width = @spacing.x
  lanes = in_lanes(@candidates, start, width)
  chosen_before = in_lanes(packing.map(one => @side.turn(one)), start, width)

  var repacked = List<Candidate>(), on_left = List<Candidate>()
  for number in lanes.keys().sorted() {
    var fixed = take on_left
    if chosen_before.get(number + 1) is some(on_right) { fixed.extend(on_right) }
    fixed.sort_by_int(one => one.center.y)

    edge = start + number * width
    lane = lanes.get(number) else panic("that's one of the keys")
    on_left = best_column(clear_of(lane, fixed, @spacing), @spacing.y, one => {
      F64(one.priority) * (1.0 - pull * F64(one.center.x - edge) / F64(width))
    })

    for one in on_left { repacked.push(@side.turn_back(one)) }
  }

  repacked
}

// The candidates by the number of their lane, counted from the one that begins at `start`.
fn in_lanes(candidates: [Candidate], start: Int, width: Int) -> Map<Int, List<Candidate>> {
  candidates.group_by(one => (one.center.x - start) / width)
}

// Those in the lane that clash with nothing that's fixed. Both lists go from the bottom up.
fn clear_of(lane: [Candidate], fixed: [Candidate], spacing: Spacing) -> List<Candidate> {
  var clear = List<Candidate>(), low = 0, high = 0
  for one in lane {
    while high < fixed.size and fixed[high].center.y < one.center.y + spacing.y { high += 1 }
    while low < high and fixed[low].center.y <= one.center.y - spacing.y { low += 1 }
    if not fixed[low..high].any(other => spacing.clash(one, other)) { clear.push(one) }
  }

  clear
}

// The heaviest set in which any two are at least `pitch` apart in y. `lane` goes from the bottom
// up.
fn best_column(lane: [Candidate], pitch: Int, weight: fn(Candidate) -> F64) -> List<Candidate> {
  // best[n] is the most that the first n can weigh. Just the first below[i] are clear of lane[i].
  var best = List.filled(lane.size + 1, 0.0), below = List.filled(lane.size, 0), count = 0
  for at, one in lane {
    while lane[count].center.y <= one.center.y - pitch { count += 1 }
    below[at] = count
    with_it = best[count] + weight(one)
    best[at + 1] = if with_it > best[at] { with_it } else { best[at] }
  }

  var column = List<Candidate>(), end = lane.size
  while end > 0 {
    if best[end] > best[end - 1] {
      column.push(lane[end - 1])
      end = below[end - 1]
    } else {
      end -= 1
    }
  }

  column
}

// Goes across the field in bands, again and again until the total stops rising.
fn View.improved(self, packing: [Candidate], effort: Int) -> List<Candidate> {
  var bands = Bands {
    candidates: from_the_left(@candidates),
    packing: from_the_left(packing.map(one => @side.turn(one))),
    spacing: @spacing,
  }

  // There may be many bands, so each gets a tenth of the effort.
  while bands.improve_all(effort / 10) {}
  bands.packing.map(one => @side.turn_back(one))
}

fn from_the_left(candidates: [Candidate]) -> List<Candidate> {
  candidates.sorted_by(one => one.center.x)
}

// A packing that's improved one band at a time, while the rest of it stays fixed. Both lists go
// from left to right.
type Bands { candidates: List<Candidate>, packing: List<Candidate>, spacing: Spacing }

// Goes once across the field, in bands that overlap by half. Returns whether the total rose.
fn Bands.improve_all(edit self, effort: Int) -> Bool {
  var has_improved = false, next_left = Int.min_value()
  for at in 0..@candidates.size {
    left = @candidates[at].center.x
    if left < next_left { continue }
    next_left = left + @spacing.x
    if @improve(left, left + 2 * @spacing.x, effort) { has_improved = true }
  }

  has_improved
}

fn Bands.improve(edit self, left: Int, right: Int, effort: Int) -> Bool {
  band = between(@candidates, left, right)
  fixed = between(@packing, left - @spacing.x, left) + between(@packing, right, right + @spacing.x)
  free = band.filter(one => not fixed.any(other => @spacing.clash(one, other)))
  best = sweep.best_set(free, @spacing, effort) else return false
  if total(best) <= total(between(@packing, left, right)) { return false }

  @packing = @packing[..count_before(@packing, left)]
    + from_the_left(best)
    + @packing[count_before(@packing, right)..]
  true
}

// In these two, the candidates go from left to right.
fn between(candidates: [Candidate], left: Int, right: Int) -> [Candidate] {
  candidates[count_before(candidates, left)..count_before(candidates, right)]
}

fn count_before(candidates: [Candidate], x: Int) -> Size {
  candidates.partition_point(one => one.center.x < x)
}
