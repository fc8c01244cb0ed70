// Why a counter never repeats. A record draws some numbers, plans an association, and then draws
// more, so each part of a plan keeps to the numbers that were drawn while it was being made.

part of factories

// The last number that a counter has given, in the session or in this plan.
spec fn Plan.count<F, V, R: Copy + Owned>(self, session: Session<F, V, R>, name: Text) -> Int {
  @counters.get(name) else (session.counters.get(name) else 0)
}

// Whether the drafts' numbers all differ, and come after those that the session has given.
spec fn Plan.numbers_are_new<F, V, R: Copy + Owned>(self, session: Session<F, V, R>) -> Bool {
  opaque

  (every name: Text { (session.counters.get(name) else 0) <= @count(session, name) })
    and (every draft in @drafts {
      numbers_differ(draft.steps) and every (_, step) in draft.steps {
        if step is :counter(name, number) {
          (session.counters.get(name) else 0) < number <= @count(session, name)
        }
      }
    })
    and every later, draft in @drafts {
      every at in 0..later { share_no_number(@drafts[at].steps, draft.steps) }
    }
}

// Whether the drafts since an earlier plan have only numbers that it hadn't reached.
spec fn Plan.counts_on_from<F, V, R: Copy + Owned>(
  self,
  earlier: Plan<F, V>,
  session: Session<F, V, R>,
) -> Bool {
  opaque

  (every name: Text { earlier.count(session, name) <= @count(session, name) })
    and every at in earlier.drafts.size..@drafts.size {
      every (_, step) in @drafts[at].steps {
        if step is :counter(name, number) { earlier.count(session, name) < number }
      }
    }
}

// Whether the steps of a record that isn't a draft yet have numbers of their own, drawn since
// `first`.
spec fn Plan.reserves<F, V, R: Copy + Owned>(
  self,
  steps: [(F, Step<F>)],
  first: Plan<F, V>,
  session: Session<F, V, R>,
) -> Bool {
  opaque

  numbers_differ(steps)
    and (every draft in @drafts { share_no_number(draft.steps, steps) })
    and every (_, step) in steps {
      if step is :counter(name, number) {
        first.count(session, name) < number <= @count(session, name)
      }
    }
}

proof fn numbers_stay_unique<F: Key + Copy + Owned, V: Copy + Owned, R: Copy + Owned>(
  plan: Plan<F, V>,
  before: Session<F, V, R>,
  entries: [Entry<F, V, R>],
  counters: Map<Text, Int>,
) {
  spec start = before.entries.size

  require plan.numbers_are_new(before),
    before.entries.is_prefix_of(entries),
    entries.size == start + plan.drafts.size
  require every i, draft in plan.drafts { entries[start + i].completes(draft) }
  require every name: Text { (counters.get(name) else 0) == plan.count(before, name) }

  claim numbers_are_unique(entries, counters)
}
