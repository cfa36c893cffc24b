// Finds good sets of stripes that don't clash, in a field that's too dense to sweep.
//
// No two stripes fit side by side in a lane that's as wide as their spacing, so the best set in
// such a lane takes one pass to find, however dense it is. But choosing lane by lane gets stuck, as
// when a column down the middle leaves no room on either side. So the field is shaken, like a box
// being packed: each pass pulls the stripes toward one side, and the pulls grow gentler.
import random
import ./geometry { Point }
import ./sweep { Candidate, Spacing }

type Side = left | right | bottom | top

// Returns the sources of the best packing, once it's been improved with pieces of the others. Their
// members are few enough to sweep, in upright lanes and then in level ones.
pub fn good_set(candidates: [Candidate], spacing: Spacing, effort: Int) -> Set<Size> {
  var packings = shake(candidates, spacing, effort)
  packings.push(by_priority(candidates, spacing))
  var packed = Set<Size>()
  for one in packings { packed.extend(sources_of(one)) }

  best = packings.max_by(total) else panic("one was just added")
  shortlist = candidates.filter(candidate => packed.has(candidate.source))
  upright = improved(Set.of(sources_of(best)), shortlist, spacing, effort)
  improved(upright, shortlist.map(transposed), Spacing { x: spacing.y, y: spacing.x }, effort)
}

// Returns the set that each pass left. They're the same on every run.
fn shake(candidates: [Candidate], spacing: Spacing, effort: Int) -> List<List<Candidate>> {
  require candidates.size > 0

  views = Side.all.map(side => View(candidates, spacing, side))
  var rng = random.new(0), packings = List<List<Size>>()

  // If the field is a single column or a single row, one of these is its best set.
  for side in [Side.left, Side.bottom] { packings.push(views[Int(side)].repack([], 0, 0.0)) }

  // A round starts from an empty field, and each side has one that begins right against it. The
  // fewer candidates there are, the more time there is for longer rounds, and then for more of
  // them.
  passes = effort / (2 * candidates.size)
  length = (passes / views.size).clamp(4, 12)
  for round in 0..(passes / length).clamp(views.size, 4 * views.size) {
    var packing = List<Size>()
    for pass in 0..length {
      view = views[if pass == 0 { round % views.size } else { rng.below(views.size) }]
      shift = if pass == 0 and round < views.size { 0 } else { rng.below(view.spacing.x) }
      packing = view.repack(packing, shift, pull_at(pass, length))
      packings.push(packing)
    }
  }

  packings.map(packing => packing.map(at => candidates[at]))
}

// The share of its priority that a candidate loses by lying at the far edge of its lane. It falls
// from 1 to 0.3, and then a round's last pass goes by priority alone.
fn pull_at(pass: Int, length: Int) -> F64 {
  if pass == length - 1 { 0.0 } else { 1.0 - 0.7 * F64(pass) / F64(length - 2) }
}

// The field as it looks when it's turned so that one side is on the left.
type View {
  candidates: List<Candidate>,  // from the bottom up, each with its position as its source
  spacing: Spacing,
  left: Int,  // the least x
}

fn View.new(candidates: [Candidate], spacing: Spacing, side: Side) -> View {
  var turned = List.filled_by(candidates.size, at => {
    Point { x, y } = candidates[at].center
    center = match side {
      :left => Point { x, y }
      :right => Point { x: -x, y }
      :bottom => Point { x: y, y: x }
      :top => Point { x: -y, y: x }
    }

    Candidate { ..candidates[at], source: at, center }
  })

  turned.sort_by_int(candidate => candidate.center.y)
  View {
    left: turned.map(candidate => candidate.center.x).min() else panic("there's a candidate"),
    candidates: turned,
    spacing: if side is :left | :right { spacing } else { Spacing { x: spacing.y, y: spacing.x } },
  }
}

// Goes across the field in lanes that begin `shift` to the left of it. Each lane is chosen afresh,
// while the two beside it stay fixed. A packing is a list of positions.
fn View.repack(self, packing: [Size], shift: Int, pull: F64) -> List<Size> {
  var was_chosen = List.filled(@candidates.size, false)
  for at in packing { was_chosen[at] = true }

  width = @spacing.x
  lanes = @candidates.group_by(one => (one.center.x - @left + shift) / width)
  var repacked = List<Size>(), on_left = List<Candidate>()
  for number in lanes.keys().sorted() {
    var fixed = take on_left
    if lanes.get(number + 1) is some(next) {
      fixed.append(next.filter(one => was_chosen[one.source]))
    }

    fixed.sort_by_int(one => one.center.y)

    edge = @left - shift + number * width
    lane = lanes.get(number) else panic("that's one of the keys")
    on_left = best_column(clear_of(lane, fixed, @spacing), @spacing.y, one => {
      F64(one.priority) * (1.0 - pull * F64(one.center.x - edge) / F64(width))
    })

    for one in on_left { repacked.push(one.source) }
  }

  repacked
}

// Those in the lane that clash with nothing that's fixed. Both lists go from the bottom up.
fn clear_of(lane: [Candidate], fixed: [Candidate], spacing: Spacing) -> List<Candidate> {
  var clear = List<Candidate>(), low = 0, high = 0
  for one in lane {
    while high < fixed.size and fixed[high].center.y < one.center.y + spacing.y { high += 1 }
    while low < high and fixed[low].center.y <= one.center.y - spacing.y { low += 1 }
    if not fixed[low..high].any(other => spacing.clash(one, other)) { clear.push(one) }
  }

  clear
}

// The heaviest set in which any two are at least `pitch` apart in y. `lane` goes from the bottom
// up.
fn best_column(lane: [Candidate], pitch: Int, weight: fn(Candidate) -> F64) -> List<Candidate> {
  // best[n] is the most that the first n can weigh. Just the first below[i] are clear of lane[i].
  var best = List.filled(lane.size + 1, 0.0), below = List.filled(lane.size, 0), count = 0
  for at, one in lane {
    while lane[count].center.y <= one.center.y - pitch { count += 1 }
    below[at] = count
    with_it = best[count] + weight(one)
    best[at + 1] = if with_it > best[at] { with_it } else { best[at] }
  }

  var column = List<Candidate>(), end = lane.size
  while end > 0 {
    if best[end] > best[end - 1] {
      column.push(lane[end - 1])
      end = below[end - 1]
    } else {
      end -= 1
    }
  }

  column
}

fn sources_of(candidates: [Candidate]) -> List<Size> { candidates.map(one => one.source) }

fn transposed(candidate: Candidate) -> Candidate {
  Candidate { ..candidate, center: Point { x: candidate.center.y, y: candidate.center.x } }
}

// There may be many lanes, so each gets a tenth of the effort.
fn improved(
  take chosen: Set<Size>,
  candidates: [Candidate],
  spacing: Spacing,
  effort: Int,
) -> Set<Size> {
  var lanes = Lanes { candidates: candidates.sorted_by(one => one.center.x), spacing, chosen }
  while lanes.improve_all(2 * spacing.x, effort / 10) {}
  lanes.chosen
}

fn by_priority(candidates: [Candidate], spacing: Spacing) -> List<Candidate> {
  var chosen = List<Candidate>()
  for candidate in candidates.sorted_by(one => -one.priority) {
    if not chosen.any(other => spacing.clash(candidate, other)) { chosen.push(candidate) }
  }

  chosen
}

pub fn total(candidates: [Candidate]) -> Int { candidates.sum(candidate => candidate.priority) }

// A selection that's improved one upright lane at a time, while the rest of it stays fixed.
type Lanes {
  candidates: List<Candidate>,  // from left to right
  spacing: Spacing,
  chosen: Set<Size>,  // their sources
}

fn Lanes.has(self, candidate: Candidate) -> Bool { @chosen.has(candidate.source) }

fn Lanes.between(self, left: Int, right: Int) -> List<Candidate> {
  start = @candidates.partition_point(candidate => candidate.center.x < left)
  end = @candidates.partition_point(candidate => candidate.center.x < right)
  copy @candidates[start..end]
}

// Goes once across the field, in lanes that overlap. Returns whether the total rose.
fn Lanes.improve_all(edit self, width: Int, effort: Int) -> Bool {
  var has_improved = false, next_left = Int.min_value()
  for at in 0..@candidates.size {
    left = @candidates[at].center.x
    if left < next_left { continue }
    next_left = left + width / 2
    if @improve(left, left + width, effort) { has_improved = true }
  }

  has_improved
}

fn Lanes.improve(edit self, left: Int, right: Int, effort: Int) -> Bool {
  lane = @between(left, right)
  beside = @between(left - @spacing.x, left) + @between(right, right + @spacing.x)
  fixed = beside.filter(candidate => @has(candidate))
  free = lane.filter(candidate => not fixed.any(other => @spacing.clash(candidate, other)))
  best = sweep.best_set(free, @spacing, effort) else return false
  if total(best) <= total(lane.filter(candidate => @has(candidate))) { return false }

  for candidate in lane { _ = @chosen.swap_remove(candidate.source) }
  for candidate in best { _ = @chosen.add(candidate.source) }
  true
}
