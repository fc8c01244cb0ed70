// The claims' terms for what `derive` and `assemble` are given. None of this is compiled.

part of factories

// What `derive` was asked for a field.
type Step<F: Key + Copy + Owned> = counter(Text, Int) | derived(Text, List<F>)

spec fn Session.uses_final_values_from<F, V, R, E>(
  self,
  start: Int,
  derive: fn(Question<F, V, R>) -> V fails E,
  assemble: fn(Str, Fields<F, V, R>) -> R fails E,
) -> Bool {
  all_made_by(@entries, start, derive, assemble)
}

// This and the other terms that call the user's functions are opaque, so that how long a proof
// takes doesn't depend on what's in those. They make each call in the condition of an `if` with no
// `else`, where one that panics is just false. Elsewhere, it would leave the term with no value.
spec fn all_made_by<F: Key + Copy + Owned, V: Copy + Owned, R: Copy + Owned, E>(
  entries: [Entry<F, V, R>],
  start: Int,
  derive: fn(Question<F, V, R>) -> V fails E,
  assemble: fn(Str, Fields<F, V, R>) -> R fails E,
) -> Bool {
  opaque

  every position, entry in entries {
    position < start or any earlier: List<Entry<F, V, R>> {
      earlier.size == position
        and earlier.is_prefix_of(entries)
        and entry.was_made_by(derive, assemble, earlier)
    }
  }
}

// Whether the user's functions, given an entry's final fields, return just what it holds.
spec fn Entry.was_made_by<F, V, R, E>(
  self,
  derive: fn(Question<F, V, R>) -> V fails E,
  assemble: fn(Str, Fields<F, V, R>) -> R fails E,
  earlier: [Entry<F, V, R>],
) -> Bool {
  opaque

  if assemble(@reference.factory, Fields { contents: @contents, earlier }) returns record {
    return identical(record, @record)
      and every field, step in @steps { step.gave(field, @contents, derive, earlier) }
  }

  false
}

// Whether a field holds what `derive` makes of a step's number, or of its dependencies in
// `contents`.
spec fn Step.gave<F, V: Copy + Owned, R: Copy + Owned, E>(
  self,
  field: F,
  contents: Map<F, Stored<V>>,
  derive: fn(Question<F, V, R>) -> V fails E,
  earlier: [Entry<F, V, R>],
) -> Bool {
  contents.get(field) is some(:value(held)) and @gives(held, contents, derive, earlier)
}

spec fn Step.gives<F, V: Copy + Owned, R: Copy + Owned, E>(
  self,
  held: V,
  contents: Map<F, Stored<V>>,
  derive: fn(Question<F, V, R>) -> V fails E,
  earlier: [Entry<F, V, R>],
) -> Bool {
  opaque

  match self {
    :counter(name, number) => is_answer(held, :counter(name, number), derive)
    :derived(formula, dependencies) => any inputs: Map<F, Stored<V>> {
      are_inputs(inputs, dependencies, contents)
        and formula_gives(formula, inputs, held, derive, earlier)
    }
  }
}

// A formula that a child inherits is run before its own record is reached, so only the first of the
// earlier records may be there yet. Reading a reference to any other would panic.
spec fn formula_gives<F: Key + Copy + Owned, V: Copy + Owned, R: Copy + Owned, E>(
  formula: Str,
  inputs: Map<F, Stored<V>>,
  held: V,
  derive: fn(Question<F, V, R>) -> V fails E,
  earlier: [Entry<F, V, R>],
) -> Bool {
  opaque

  any built: List<Entry<F, V, R>> {
    built.is_prefix_of(earlier)
      and is_answer(held, :derived(formula, Fields { contents: inputs, earlier: built }), derive)
  }
}

spec fn is_answer<F: Key + Copy + Owned, V: Copy + Owned, R: Copy + Owned, E>(
  held: V,
  question: Question<F, V, R>,
  derive: fn(Question<F, V, R>) -> V fails E,
) -> Bool {
  opaque

  if derive(question) returns value { return identical(value, held) }
  false
}

// Whether `inputs` has each dependency as it is in `contents`, and no other field.
spec fn are_inputs<F: Key + Copy + Owned, V: Copy + Owned>(
  inputs: Map<F, Stored<V>>,
  dependencies: [F],
  contents: Map<F, Stored<V>>,
) -> Bool {
  (every field in dependencies { inputs.has(field) }) and every field, content in inputs {
    dependencies.has(field) and identical(contents.get(field), some(content))
  }
}
