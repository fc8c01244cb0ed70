// What's true of `derive`'s answers while a plan is carried out.

part of factories

// Whether each formula's cell comes after those of its dependencies.
spec fn are_ordered<F: Key + Copy + Owned, V: Copy + Owned>(cells: [Cell<F, V>]) -> Bool {
  every at, cell in cells {
    if cell is :derived(_, inputs) {
      every (_, input) in inputs { input < at }
    }
  }
}

// What a cell holds, or none if `derive` has yet to be asked.
spec fn known_content<F: Key + Copy + Owned, V: Copy + Owned>(
  cell: Int,
  cells: [Cell<F, V>],
  answers: [Stored<V>?],
) -> Stored<V>? {
  if (try cells.get(cell)) is :given(content) { return content }
  try answers.get(cell)
}

spec fn are_values<V: Copy + Owned>(answers: [Stored<V>?]) -> Bool {
  every answer in answers {
    if answer is some(content) { content is :value(_) }
  }
}

spec fn keeps_answers<V: Copy + Owned>(before: [Stored<V>?], after: [Stored<V>?]) -> Bool {
  before.size == after.size
    and every at, answer in before { answer is none or identical(after[at], answer) }
}

// Whether `contents` has just these fields, as their cells hold them.
spec fn are_contents<F: Key + Copy + Owned, V: Copy + Owned>(
  contents: Map<F, Stored<V>>,
  fields: [(F, Int)],
  cells: [Cell<F, V>],
  answers: [Stored<V>?],
) -> Bool {
  (every (field, _) in fields { contents.has(field) }) and every held, content in contents {
    any (field, cell) in fields {
      field == held and identical(known_content(cell, cells, answers), some(content))
    }
  }
}

spec fn are_right<F: Key + Copy + Owned, V: Copy + Owned, R: Copy + Owned, E>(
  answers: [Stored<V>?],
  cells: [Cell<F, V>],
  derive: fn(Question<F, V, R>) -> V fails E,
  earlier: [Entry<F, V, R>],
) -> Bool {
  answers.size == cells.size and every at, answer in answers {
    if answer is some(content) {
      content is :value(held) and cells[at].gives(held, cells, answers, derive, earlier)
    }
  }
}

// This is `Step.gives`, for a cell.
spec fn Cell.gives<F, V, R: Copy + Owned, E>(
  self,
  held: V,
  cells: [Cell<F, V>],
  answers: [Stored<V>?],
  derive: fn(Question<F, V, R>) -> V fails E,
  earlier: [Entry<F, V, R>],
) -> Bool {
  opaque

  match self {
    :given(_) => false
    :counter(name, number) => is_answer(held, :counter(name, number), derive)
    :derived(formula, dependencies) => any inputs: Map<F, Stored<V>> {
      are_contents(inputs, dependencies, cells, answers)
        and formula_gives(formula, inputs, held, derive, earlier)
    }
  }
}

// Whether each step is what the cell of its field asks `derive` for.
spec fn Draft.asks_for<F, V: Copy + Owned>(
  self,
  steps: SpecMap<F, Step<F>>,
  cells: [Cell<F, V>],
) -> Bool {
  opaque

  any table: SpecMap<F, Int> {
    is_listed(table, @fields) and every field, step in steps { step.is_asked(field, table, cells) }
  }
}

proof fn one_more_is_right<F: Key + Copy + Owned, V: Copy + Owned, R: Copy + Owned, E>(
  before: [Stored<V>?],
  after: [Stored<V>?],
  cell: Int,
  answer: Stored<V>,
  cells: [Cell<F, V>],
  derive: fn(Question<F, V, R>) -> V fails E,
  earlier: [Entry<F, V, R>],
) {
  require are_right(before, cells, derive, earlier), 0 <= cell < cells.size, before[cell] is none
  require answer is :value(held) and cells[cell].gives(held, cells, before, derive, earlier)
  require identical(after, before.with_item_at(cell, some(answer)))
  claim are_right(after, cells, derive, earlier)
}

proof fn answers_stay_right<F: Key + Copy + Owned, V: Copy + Owned, R: Copy + Owned, E>(
  answers: [Stored<V>?],
  cells: [Cell<F, V>],
  derive: fn(Question<F, V, R>) -> V fails E,
  earlier: [Entry<F, V, R>],
  later: [Entry<F, V, R>],
) {
  require are_right(answers, cells, derive, earlier), earlier.is_prefix_of(later)
  claim are_right(answers, cells, derive, later)
}

proof fn one_more_was_made<F: Key + Copy + Owned, V: Copy + Owned, R: Copy + Owned, E>(
  before: [Entry<F, V, R>],
  after: [Entry<F, V, R>],
  start: Int,
  derive: fn(Question<F, V, R>) -> V fails E,
  assemble: fn(Str, Fields<F, V, R>) -> R fails E,
) {
  require before.is_prefix_of(after), after.size == before.size + 1
  require all_made_by(before, start, derive, assemble)
  require after[before.size].was_made_by(derive, assemble, before)
  claim all_made_by(after, start, derive, assemble)
}

proof fn steps_were_answered<F: Key + Copy + Owned, V: Copy + Owned, R: Copy + Owned, E>(
  draft: Draft<F>,
  steps: SpecMap<F, Step<F>>,
  contents: Map<F, Stored<V>>,
  cells: [Cell<F, V>],
  answers: [Stored<V>?],
  derive: fn(Question<F, V, R>) -> V fails E,
  earlier: [Entry<F, V, R>],
) {
  require draft.asks_for(steps, cells), are_right(answers, cells, derive, earlier)
  require are_contents(contents, draft.fields, cells, answers)
  claim every field, step in steps { step.gave(field, contents, derive, earlier) }

  prove every table: SpecMap<F, Int> {
    every field, step in steps {
      if is_listed(table, draft.fields) and step.is_asked(field, table, cells) {
        step.gave(field, contents, derive, earlier)
      }
    }
  } by {
    step_was_answered(step, field, table, contents, cells, answers, derive, earlier)
  }
}

// Whether `contents` has just the fields of a table, as their cells hold them.
spec fn fills<F: Key + Copy + Owned, V: Copy + Owned>(
  contents: Map<F, Stored<V>>,
  table: SpecMap<F, Int>,
  cells: [Cell<F, V>],
  answers: [Stored<V>?],
) -> Bool {
  (every field, _ in contents { table.has(field) }) and every field, cell in table {
    contents.has(field) and identical(contents.get(field), known_content(cell, cells, answers))
  }
}

proof fn contents_match<F: Key + Copy + Owned, V: Copy + Owned>(
  contents: Map<F, Stored<V>>,
  fields: [(F, Int)],
  table: SpecMap<F, Int>,
  cells: [Cell<F, V>],
  answers: [Stored<V>?],
) {
  require is_listed(table, fields), are_contents(contents, fields, cells, answers)
  claim fills(contents, table, cells, answers)
}

proof fn step_was_answered<F: Key + Copy + Owned, V: Copy + Owned, R: Copy + Owned, E>(
  step: Step<F>,
  field: F,
  table: SpecMap<F, Int>,
  contents: Map<F, Stored<V>>,
  cells: [Cell<F, V>],
  answers: [Stored<V>?],
  derive: fn(Question<F, V, R>) -> V fails E,
  earlier: [Entry<F, V, R>],
) {
  require step.is_asked(field, table, cells), fills(contents, table, cells, answers)
  require are_right(answers, cells, derive, earlier)
  claim step.gave(field, contents, derive, earlier)

  if step is :derived(_, dependencies) and cells[table.get(field) else 0] is :derived(_, listed) {
    prove every inputs: Map<F, Stored<V>> {
      if are_contents(inputs, listed, cells, answers) { are_inputs(inputs, dependencies, contents) }
    }
  }
}
