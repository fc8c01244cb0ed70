// The claims' terms for the numbers that counters give. None of this is compiled.

part of factories

// Whether no two steps of these entries have the same number from the same counter, and none has a
// number that its counter doesn't remember giving.
spec fn numbers_are_unique<F: Key + Copy + Owned, V: Copy + Owned, R: Copy + Owned>(
  entries: [Entry<F, V, R>],
  counters: Map<Text, Int>,
  settings: Map<Text, Setting>,
) -> Bool {
  opaque

  (every entry in entries {
    numbers_differ(entry.steps) and every _, step in entry.steps {
      if step is :counter(name, number) { has_given(counters, settings, name, number) }
    }
  })
    and every later, entry in entries {
      every at in 0..later { share_no_number(entries[at].steps, entry.steps) }
    }
}

// Whether a session with these counters and settings remembers giving a number.
spec fn has_given(
  counters: Map<Text, Int>,
  settings: Map<Text, Setting>,
  name: Str,
  number: Int,
) -> Bool {
  first_number(settings, name) <= number <= (counters.get(name) else 0)
    or (settings.get(name) is some(setting) and setting.earlier.has(number))
}

spec fn first_number(settings: Map<Text, Setting>, name: Str) -> Int {
  settings.get(name)?.first else 1
}

// Whether each number in the records since an earlier session is above what its counter read then,
// and no higher than it reads now.
spec fn Session.counts_on_from(self, earlier: Session<F, V, R>) -> Bool {
  every position in earlier.size()..@size() {
    every _, step in @entries[position].steps {
      if step is :counter(name, number) { earlier.counter(name) < number <= @counter(name) }
    }
  }
}

spec fn numbers_differ<F: Key + Copy + Owned>(steps: SpecMap<F, Step<F>>) -> Bool {
  every field, step in steps {
    every another, other in steps { field == another or not step.repeats(other) }
  }
}

spec fn share_no_number<F: Key + Copy + Owned>(
  steps: SpecMap<F, Step<F>>,
  others: SpecMap<F, Step<F>>,
) -> Bool {
  every _, step in steps {
    every _, other in others { not step.repeats(other) }
  }
}

spec fn Step.repeats(self, other: Step<F>) -> Bool {
  self is :counter(_, _) and identical(self, other)
}
