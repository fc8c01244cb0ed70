// How a counter draws its numbers, and remembers those that it gave before it was set.

part of factories

// The latest setting of a counter, which has counted up by one from `first` since then. `earlier`
// is the numbers that it gave before.
type Setting { first: Int = 1, earlier: Set<Int> = Set() }

// The highest number that a counter can be set to. It may count on past it.
const max_setting = 1_000_000_000_000_000_000

// Remembers the numbers given up to `last`, and begins again at `next`.
fn Setting.restart(edit self, last: Int, next: Int) {
  claim @first == next
  claim every number: Int {
    @earlier.has(number) == ((old @earlier).has(number) or old @first <= number <= last)
  }

  for given in @first..=last { @earlier.add(given) }
  @first = next
}

fn Session.gave_before_setting(self, counter: Str, number: Int) -> Bool {
  @settings.get(counter) is some(setting) and setting.earlier.has(number)
}

// A counter that was set back can count up to a number that it has given.
fn Plan.draw<F, V, R: Copy + Owned>(edit self, session: Session<F, V, R>, counter: Str) -> Int
    fails Refusal<F> {
  number = (@counters.get(counter) else session.counter(counter)) + 1
  if session.gave_before_setting(counter, number) { fail :repeated_number(counter, number) }
  @counters[counter] = number
  number
}
