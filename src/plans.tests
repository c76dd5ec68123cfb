import ../share/chance { WrittenChance }
import ../share/fault_tree { Slot, Step, a, all_of, any_of, b, built_from, c, d, is_stopped_by }
import ./leads { by_slot }

fn candidate(cost: Cost, effects: [(Slot, WrittenChance)]) -> Candidate {
  Candidate {
    cost,
    chances: effects.map(((slot, after)) => FailureChance { slot, chance: chance.of(after) }),
  }
}

// The places of the plan's measures.
fn plan(
  top: Gate,
  medians: [WrittenChance],
  candidates: [Candidate],
  target: WrittenChance,
) -> List<Int>? {
  found = try cheapest(top, by_slot(medians), candidates, chance.of(target))
  List.filled_by(max_measures, place => Int(place)).filter(place => found.has(place))
}

test "two measures on one failure don't multiply, and none raises a chance" {
  candidates = [candidate(3, [(0, "1%"), (1, "5%")]), candidate(4, [(0, "2%")])]
  both = Choice {}.plus(0).plus(1)
  expect lowered(by_slot(["10%", "3%"]), candidates, both) == by_slot(["1%", "3%"])
  expect cost_of(candidates, both) == 7
  expect plan(any_of([a]), ["10%"], candidates, "0.9%") is none
}

test "the best value for money isn't always in the cheapest plan" {
  candidates = [candidate(1, [(0, "2%")]), candidate(10, [(1, "1%")])]
  expect plan(all_of([a, b]), ["10%", "10%"], candidates, "0.1%") == some([1])
}

test "a plan can need the last of twelve measures, at the highest cost" {
  var candidates = List.filled_by(11, _ => candidate(1_000_000_000, [(0, "1%")]))
  candidates.push(candidate(1_000_000_000, [(1, "1%")]))
  expect plan(all_of([a, b]), ["10%", "10%"], candidates, "0.01%") == some([0, 11])
}

// The first is within a billionth of the second, but not of the third, which is the safest.
test "a risk within a billionth of the safest counts as equal" {
  candidates = [
    candidate(5, [(0, "0.10000000016")]),
    candidate(5, [(0, "0.10000000008")]),
    candidate(5, [(0, "0.1")]),
  ]
  expect plan(any_of([a]), ["50%"], candidates, "20%") == some([1])
}

test "a set that just misses the target never wins a tie" {
  candidates = [candidate(5, [(0, "0.10000000016")]), candidate(5, [(0, "0.10000000008")])]
  expect plan(any_of([a]), ["50%"], candidates, "10%") == some([1])
}

test "a tiny risk that's half of another is still the safer" {
  candidates = [candidate(5, [(0, "2e-9")]), candidate(5, [(0, "1e-9")])]
  expect plan(all_of([a, b]), ["1%", "1%"], candidates, "1e-9") == some([1])
}

test "a tie goes to the set with the earliest measure that the other lacks" {
  candidates = [
    candidate(1, [(0, "50%")]),
    candidate(2, [(1, "25%")]),
    candidate(3, [(2, "12.5%")]),
    candidate(4, [(3, "6.25%")]),
  ]
  expect plan(all_of([a, b, c, d]), ["1", "1", "1", "1"], candidates, "1 in 32") == some([0, 3])
  expect plan(all_of([a, b, c, d]), ["1", "1", "1", "1"], candidates, "1 in 8") == some([0, 1])
}

// ## A slow model
// It has four failures, chances in whole tenths and three costs, so sets often tie and nothing is
// rounded.

type Tenths = Int where 1 <= it <= 10
type SmallCost = Int where 1 <= it <= 3
data Work { cost: SmallCost, tenths: [Tenths?; 4] }
data Tried { takes: List<Bool>, cost: Int, risk: Int }

// In ten-thousandths.
fn exact_risk(top: Gate, tenths: [Int]) -> Int {
  var total = 0
  for outcome in 0..16 {
    has_failed = List.filled_by(4, i => outcome / 2.pow(i) % 2 == 1)
    var weight = 1
    for i, part in tenths {
      weight *= if has_failed[i] { part } else { 10 - part }
    }

    if is_stopped_by(top, has_failed) { total += weight }
  }

  total
}

// Sets that take an earlier measure come before those that leave it.
fn every_set(top: Gate, medians: [Tenths], works: [Work]) -> List<Tried> {
  var sets: List<List<Bool>> = [[]]
  for _ in works { sets = sets.flat_map(it => [it + [true], it + [false]]) }
  sets.map(takes => {
    var cost = 0, tenths = medians.map(it => Int(it))
    for place, work in works {
      if not takes[place] { continue }
      cost += work.cost
      for slot, after in work.tenths {
        if after is some(part) and part < tenths[slot] { tenths[slot] = part }
      }
    }

    Tried { takes, cost, risk: exact_risk(top, tenths) }
  })
}

test "the plan agrees with exact arithmetic" (
  steps: List<Step>,
  medians: [Tenths; 4],
  works: [Work; 5],
) {
  set_time_limit(2m)
  top = built_from(steps.map(step => if step is :add(slot) { Step.add(slot % 4) } else { step }))
  sets = every_set(top, medians, works)
  candidates = works.map(work => candidate(work.cost, [0, 1, 2, 3].filter_map(slot => {
    (slot, "{try work.tenths[slot]} in 10")
  })))

  // These are all the targets at which the plan can change.
  for target in Set.of(sets.flat_map(it => [it.risk, max(1, it.risk - 1)])) {
    best = sets.filter(it => it.risk <= target).sorted_by(it => (it.cost, it.risk)).first()
    expect plan(top, medians.map(it => "{it} in 10"), candidates, "{target} in 10000")
      == best.map(it => [0, 1, 2, 3, 4].filter(place => it.takes[place]))
  }
}
