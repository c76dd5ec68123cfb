// The smallest combinations of failures that stop the barrier, which are also called minimal cut
// sets.
import ./fault_tree { Combination, Gate, happens, max_failures }

// Ten failures have only 1,024 combinations, so this tries them all. Counting up reaches each one
// after all those that it contains.
pub fn smallest(top: Gate) -> List<Combination> {
  // Each listed combination stops the barrier.
  claim every listed in result { happens(top, listed) }

  // None contains another, and so none is listed twice.
  claim every i, one in result {
    every j, other in result { i == j or not one.contains(other) }
  }

  // None could be smaller: no part of one stops the barrier.
  claim every listed in result {
    every part: Combination {
      if listed.contains(part) and part != listed { not happens(top, part) }
    }
  }

  // None is missing: every way for the barrier to fail has a listed combination in it.
  claim every failed: Combination {
    if happens(top, failed) {
      any listed in result { failed.contains(listed) }
    }
  }

  var found = List<Combination>()
  for bits in 0..1 << max_failures {
    invariant every earlier in found { earlier.bits < bits and happens(top, earlier) }
    invariant every i, one in found {
      every j, other in found { i == j or not one.contains(other) }
    }

    invariant every failed: Combination {
      if failed.bits < bits and happens(top, failed) {
        any listed in found { failed.contains(listed) }
      }
    }

    candidate = Combination { bits: u16(bits) }
    if top.occurs(candidate) and not found.any(earlier => candidate.contains(earlier)) {
      found.push(candidate)
    }
  }

  found
}
