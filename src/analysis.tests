import ../share/chance { WrittenChance }
import ../share/fault_tree { Failure, Gate, Wording, a, all_of, any_of, b, c }
import ./risk { is_close }

fn tree_of(top: Gate) -> FaultTree {
  failures = List.filled_by(3, i => Failure { slot: i, wording: Wording { name: "A failure" } })
  FaultTree { top, failures }
}

fn votes_for(slot: Slot, written: [WrittenChance]) -> List<Vote> {
  written.map(it => Vote { slot, chance: chance.of(it) })
}

// The medians are 2%, 10% and 0.1%. The estimates of C are furthest apart by ratio, and those of B
// by difference, but A can stop the barrier alone.
fn sample_votes() -> List<Vote> {
  votes_for(0, ["4%", "1%", "2%"])
    + votes_for(1, ["10%", "5%", "50%"])
    + votes_for(2, ["0.001%", "10%", "0.1%"])
}

fn a_or_both() -> FaultTree { tree_of(any_of([a, :gate(all_of([b, c]))])) }

test "the overall risk comes from the medians" {
  found = answer(a_or_both(), sample_votes(), 3) else panic("blocked")
  expect is_close(found.risk, 0.02 + 0.98 * 0.1 * 0.001)
  expect is_close(found.chance_of(Combination {}.plus(1).plus(2)), 0.0001)
}

test "disagreements are ranked by how far they move the answer, and not by how wide they are" {
  swings = answer(a_or_both(), sample_votes(), 3)?.swings else panic("blocked")
  expect swings.map(it => it.slot) == [0, 2, 1]
  expect is_close(swings[0].low, 0.01 + 0.99 * 0.0001)
  expect is_close(swings[0].high, 0.04 + 0.96 * 0.0001)
  expect is_close(swings[1].high, 0.02 + 0.98 * 0.01)
}

test "a disagreement about a failure that can't matter moves nothing" {
  absorbed = tree_of(any_of([a, c, :gate(all_of([a, b]))]))
  swings = answer(absorbed, sample_votes(), 3)?.swings else panic("blocked")
  expect swings[2].slot == 1 and swings[2].low == swings[2].high
}

test "a disagreement moves nothing if a certain failure stands in for it" {
  tree = tree_of(all_of([:gate(any_of([a, b])), c]))
  votes = votes_for(0, ["100%", "100%"]) + votes_for(1, ["1%", "10%"]) + votes_for(2, ["1%", "1%"])
  swings = answer(tree, votes, 2)?.swings else panic("blocked")
  expect swings.all(it => it.low == 0.01 and it.high == 0.01)
}

test "one missing estimate blocks the answer" {
  var votes = sample_votes()
  _ = votes.remove(each(0..9))
  expect answer(a_or_both(), votes, 3) is none
  expect answer(a_or_both(), votes, 2) is not none
}

test "an engineer has a figure of their own only if they estimated everything" {
  own = votes_for(2, ["50%"]) + votes_for(0, ["10%"]) + votes_for(1, ["20%"])
  expect is_close(own_risk(a_or_both(), own) else 0.0, 0.19)
  expect own_risk(a_or_both(), own[1..]) is none
}
