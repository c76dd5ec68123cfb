import ./fault_tree { Step, a, all_of, any_of, b, built_from, c, d, leaf, letter }

fn spelled(top: Gate) -> List<Text> {
  smallest(top).map(combination => {
    var letters = ""
    for slot in 0..max_failures {
      if combination.has(slot) { letters.add(letter(slot)) }
    }

    letters
  })
}

expect spelled(any_of([a, :gate(all_of([b, c]))])) == ["A", "BC"]

test "a failure that's in both branches stops the barrier by itself" {
  expect spelled(all_of([:gate(any_of([a, b])), :gate(any_of([a, c]))])) == ["A", "BC"]
}

test "a combination that contains another is left out" {
  expect spelled(any_of([:gate(all_of([a, b, d])), :gate(all_of([b, d]))])) == ["BD"]
}

test "a combination can have the tenth failure in it" {
  expect spelled(all_of([a, leaf(9)])) == ["AJ"]
}

test "every failure in a listed combination is needed" (steps: List<Step>) {
  top = built_from(steps)
  for listed in smallest(top) {
    expect top.occurs(listed)
    for slot in 0..max_failures {
      without = Combination { bits: listed.bits & ~(u16(1) << slot) }
      expect without == listed or not top.occurs(without)
    }
  }
}
