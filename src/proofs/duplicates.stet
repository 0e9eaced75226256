// Lemmas about duplicates.stet.
part of duplicates

proof fn steps_add_up(originals: [Size], from: Int, first: Int, second: Int) {
  claim follow(originals, follow(originals, from, first), second)
    == follow(originals, from, max(first, 0) + max(second, 0))
  decreases max(first, 0)

  if first > 0 {
    steps_add_up(originals, originals.get(from) else from, first - 1, second)
  }
}

proof fn coming_to_is_transitive(originals: [Size], from: Int, middle: Int, to: Int) {
  require comes_to(originals, from, middle) and comes_to(originals, middle, to)
  claim comes_to(originals, from, to)

  prove every first: Steps, second: Steps {
    if follow(originals, from, first.count) == middle
        and follow(originals, middle, second.count) == to {
      comes_to(originals, from, to)
    }
  } by {
    steps_add_up(originals, from, first.count, second.count)
  }
}

// What's learned by going from an issue to its original.
proof fn one_step(originals: [Size], at: Int) {
  spec next = originals.get(at) else at
  claim comes_to(originals, next, next)
  claim every to: Int {
    comes_to(originals, at, to) == (to == at or comes_to(originals, next, to))
  }

  claim every from: Int {
    if comes_to(originals, from, at) { comes_to(originals, from, next) }
  }

  prove follow(originals, at, 1) == next
  prove every to: Int {
    if comes_to(originals, next, to) { comes_to(originals, at, to) }
  } by {
    coming_to_is_transitive(originals, at, next, to)
  }
}

// No steps lead out of a set that has the original of each of its issues.
proof fn stays_among(originals: [Size], among: Set<Size>, from: Size, steps: Int) {
  require among.has(from)
  require every at in among { at < originals.size and among.has(originals[at]) }
  claim any at in among { at == follow(originals, from, steps) }
  decreases max(steps, 0)

  if steps > 0 { stays_among(originals, among, originals[from], steps - 1) }
}

proof fn circle_comes_back(originals: [Size], start: Int, steps: Int) {
  spec next = originals.get(start) else start

  require comes_to(originals, next, start)

  claim comes_to(originals, follow(originals, start, steps), start)

  decreases max(steps, 0)

  one_step(originals, start)
  if steps > 0 { circle_comes_back(originals, start, steps - 1) }
}

proof fn unmarked_stays(originals: [Size], at: Size, steps: Int) {
  require originals.get(at) == at
  claim follow(originals, at, steps) == at
  decreases max(steps, 0)

  if steps > 0 { unmarked_stays(originals, at, steps - 1) }
}

proof fn unmarked_comes_to_no_other(originals: [Size], at: Size) {
  require originals.get(at) == at
  claim every other: Int { comes_to(originals, at, other) == (other == at) }

  prove every steps: Steps { follow(originals, at, steps.count) == at } by {
    unmarked_stays(originals, at, steps.count)
  }
}

proof fn no_more_than_all(passed: Set<Size>, count: Size) {
  require every at in passed { at < count }
  claim passed.size <= count

  pigeonhole_in_range(passed.keys(), at => at, 0, count)
}
