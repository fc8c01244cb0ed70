// Why a counter never repeats.

part of factories

// The last number that a counter has given, in the session or in a plan.
spec fn last_number<F: Key + Copy + Owned, V: Copy + Owned, R: Copy + Owned>(
  counters: Map<Text, Int>,
  session: Session<F, V, R>,
  name: Text,
) -> Int {
  counters.get(name) else (session.counters.get(name) else 0)
}

// Whether a plan's numbers all differ, and aren't among those that the session has given.
spec fn numbers_are_new<F: Key + Copy + Owned, V: Copy + Owned, R: Copy + Owned>(
  tables: [Table<F>],
  counters: Map<Text, Int>,
  session: Session<F, V, R>,
) -> Bool {
  opaque

  (every name: Text {
    (session.counters.get(name) else 0) <= last_number(counters, session, name)
  })
    and (every table in tables {
      numbers_differ(table.steps) and every _, step in table.steps {
        if step is :counter(name, number) {
          (session.counters.get(name) else 0) < number <= last_number(counters, session, name)
            and not session.gave_before_setting(name, number)
        }
      }
    })
    and every one, table in tables {
      every another, other in tables { one == another or share_no_number(table.steps, other.steps) }
    }
}

// Whether a step has no number, or one that has been drawn and that no field has yet.
spec fn is_unused<F: Key + Copy + Owned, V: Copy + Owned, R: Copy + Owned>(
  step: Step<F>?,
  tables: [Table<F>],
  counters: Map<Text, Int>,
  session: Session<F, V, R>,
) -> Bool {
  if step is some(:counter(name, number)) {
    (session.counters.get(name) else 0) < number <= last_number(counters, session, name)
      and not session.gave_before_setting(name, number)
      and every table in tables {
        every _, other in table.steps { not identical(some(other), step) }
      }
  } else {
    true
  }
}

proof fn one_more_step<F: Key + Copy + Owned, V: Copy + Owned, R: Copy + Owned>(
  ledger: Ledger<F, V>,
  id: Int,
  field: F,
  cell: Int,
  step: Step<F>?,
  counters: Map<Text, Int>,
  session: Session<F, V, R>,
) {
  require numbers_are_new(ledger.tables, counters, session),
    is_unused(step, ledger.tables, counters, session)
  claim numbers_are_new(ledger.with_field(id, field, cell, step).tables, counters, session)
}

proof fn numbers_stay_unique<F: Key + Copy + Owned, V: Copy + Owned, R: Copy + Owned>(
  additions: Additions<F, V>,
  before: Session<F, V, R>,
  answers: [Stored<V>?],
  entries: [Entry<F, V, R>],
  counters: Map<Text, Int>,
) {
  spec ledger = additions.ledger

  require additions.became(entries, before, answers)
  require numbers_are_new(ledger.tables, additions.counters, before)
  require every name: Text {
    (counters.get(name) else 0) == last_number(additions.counters, before, name)
  }

  claim numbers_are_unique(entries, counters, before.settings)

  prove every position in ledger.start..entries.size {
    ledger.tables.get(additions.drafts[position - ledger.start].id) is some(table)
      and identical(entries[position].steps, table.steps)
      and ledger.positions.get(additions.drafts[position - ledger.start].id)
        == some(position - ledger.start)
  }
}
