// The second half of a build, which runs the user's functions to turn drafts into records.

part of factories

// Computes the fields that a draft lacks, and assembles its record.
fn finish<F: Key + Copy + Owned, V: Copy + Owned, R: Copy + Owned, E>(
  draft: Draft<F>,
  cells: [Cell<F, V>],
  edit answers: List<V?>,
  earlier: [Entry<F, V, R>],
  derive: fn(Question<F, V, R>) -> V fails E,
  assemble: fn(Str, Fields<F, V, R>) -> R fails E,
) -> Entry<F, V, R> fails E {
  contents = contents_of(draft.fields, cells, edit answers, earlier, derive)
  record = assemble(draft.reference.factory, Fields { contents, earlier })
  Entry { reference: draft.reference, contents, record, steps: proof_only([]) }
}

// Returns what some fields hold. `answers` has what `derive` has said of each cell so far, so that
// it's never asked twice.
fn contents_of<F: Key + Copy + Owned, V: Copy + Owned, R: Copy + Owned, E>(
  fields: [(F, Int)],
  cells: [Cell<F, V>],
  edit answers: List<V?>,
  earlier: [Entry<F, V, R>],
  derive: fn(Question<F, V, R>) -> V fails E,
) -> Map<F, Content<V>> fails E {
  var contents = Map<F, Content<V>>()
  contents.reserve(fields.size)
  for (field, cell) in fields {
    contents[field] = content_of(cell, cells, edit answers, earlier, derive)
  }

  contents
}

fn content_of<F: Key + Copy + Owned, V: Copy + Owned, R: Copy + Owned, E>(
  cell: Int,
  cells: [Cell<F, V>],
  edit answers: List<V?>,
  earlier: [Entry<F, V, R>],
  derive: fn(Question<F, V, R>) -> V fails E,
) -> Content<V> fails E {
  if answers[cell] is some(answer) { return :value(answer) }
  value = match cells[cell] {
    :given(content) => return content
    :counter(name, number) => derive(:counter(name, number))
    :derived(formula, dependencies) => {
      // A formula sees only what it declared, or its answer could depend on the order of fields.
      // allow(may-not-terminate): its dependencies have earlier cells.
      inputs = contents_of(dependencies, cells, edit answers, earlier, derive)
      derive(:derived(formula, Fields { contents: inputs, earlier }))
    }
  }

  answers[cell] = value
  :value(value)
}
