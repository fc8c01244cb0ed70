// The second half of a build, which runs the user's functions to turn drafts into records.

part of factories

// A record, with the fields that it was assembled from.
type Entry<F: Key + Copy + Owned, V: Copy + Owned, R: Copy + Owned> {
  reference: Ref,
  contents: Map<F, Stored<V>>,
  record: R,
  // The fields that `derive` was asked for. An inherited field isn't one of them.
  steps: ProofOnly<SpecMap<F, Step<F>>>,
  // The position of the record whose fresh association built it.
  parent: ProofOnly<Int?>,
}

// A plan that has ended. It no longer borrows from the session, so it can be added to it.
type Additions<F: Key + Copy + Owned, V: Copy + Owned> {
  drafts: List<Draft<F>>,
  cells: List<Cell<F, V>>,
  counters: Map<Text, Int>,
  shared_records: Map<Text, Ref>,
  ledger: ProofOnly<Ledger<F, V>>,
}

fn Plan.into_additions(take self) -> Additions<F, V> {
  Plan { drafts, cells, counters, shared_records, ledger, .. } = take self
  Additions { drafts, cells, counters, shared_records, ledger }
}

// Adds all that was planned, or nothing if one of the user's functions fails.
fn Session.add<F, V, R, E>(
  edit self,
  additions: Additions<F, V>,
  derive: fn(Question<F, V, R>) -> V fails E,
  assemble: fn(Str, Fields<F, V, R>) -> R fails E,
) fails E {
  proved require additions.suit(self)
  claim if fails { identical(self, old self) }
  claim @continues(old self)
  claim if succeeds { @ends_with(additions) and @counts_on_from(old self) }
  claim if succeeds { @follows_rules_from(old @size()) }
  claim if succeeds {
    every position in old @size()..@size() { @agrees_with_parent(position) }
  }

  claim if succeeds { @uses_final_values_from(old @size(), derive, assemble) }

  Additions { drafts, cells, counters, shared_records, ledger } = additions
  start = @entries.size
  var answers = List<Stored<V>?>.filled(cells.size, none)
  for done, draft in drafts {
    invariant @entries.size == start + done and identical(@entries[..start], old @entries)
    invariant are_right(answers, cells, derive, @entries)
    invariant all_complete(@entries, start, drafts[..done], cells, answers, ledger)
    invariant all_made_by(@entries, start, derive, assemble)

    spec before = @entries
    spec known = answers
    proof steps_are_asked(additions, old self, done)
    entry = finish(draft, cells, edit answers, @entries, ledger, derive, assemble) catch problem {
      @entries.truncate(start)
      fail problem
    }

    @entries.push(entry)
    proof {
      answers_stay_right(answers, cells, derive, before, @entries)
      one_more_was_made(before, @entries, start, derive, assemble)
      one_more_is_complete(additions, before, @entries[start + done], start, done, known, answers)
    }
  }

  // Nothing can fail from here on.
  put_all(edit @counters, counters)
  put_all(edit @shared_records, shared_records)
  @origins = proof_only(ledger.origins)
  proof {
    references_are_kept(additions, old self, answers, @entries)
    no_spare_is_stored(additions, old self, answers, @entries)
    numbers_stay_unique(additions, old self, answers, @entries, @counters)
    rules_are_kept(additions, old self, answers, self)
    children_agree(self, start)
  }
}

fn put_all<T: Copy + Owned>(edit map: Map<Text, T>, changes: Map<Text, T>) {
  claim every name: Text {
    identical(map.get(name), changes.get(name) else (old map).get(name))
  }

  for name, value in changes { map[name] = value }
}

// What a request made, given the position of its first record and the reference of its last.
fn Session.built_from(self, start: Int, take reference: Ref) -> Built<R> {
  Built {
    record: @entries[reference.index].record,
    associated: @entries[start..reference.index].map(entry => entry.record),
    reference,
  }
}

// Computes the fields that a draft lacks, and assembles its record.
fn finish<F: Key + Copy + Owned, V: Copy + Owned, R: Copy + Owned, E>(
  draft: Draft<F>,
  cells: [Cell<F, V>],
  edit answers: List<Stored<V>?>,
  earlier: [Entry<F, V, R>],
  ledger: ProofOnly<Ledger<F, V>>,
  derive: fn(Question<F, V, R>) -> V fails E,
  assemble: fn(Str, Fields<F, V, R>) -> R fails E,
) -> Entry<F, V, R> fails E {
  proved require are_ordered(cells) and are_right(answers, cells, derive, earlier)
  proved require draft.asks_for(ledger.steps_of(draft.id), cells)
  claim if succeeds {
    are_right(answers, cells, derive, earlier) and keeps_answers(old answers, answers)
  }

  claim if succeeds { result.completes(draft, cells, answers, ledger) }
  claim if succeeds { result.was_made_by(derive, assemble, earlier) }

  contents = contents_of(draft.fields, cells, edit answers, earlier, derive)
  proof steps_were_answered(
    draft,
    ledger.steps_of(draft.id),
    contents,
    cells,
    answers,
    derive,
    earlier,
  )
  record = assemble(draft.reference.factory, Fields { contents, earlier })
  Entry {
    reference: draft.reference,
    contents,
    record,
    steps: proof_only(ledger.steps_of(draft.id)),
    parent: proof_only(ledger.parent_of(draft.id)),
  }
}

// Returns what some fields hold. `answers` has what `derive` has said of each cell so far, so that
// it's never asked twice.
fn contents_of<F: Key + Copy + Owned, V: Copy + Owned, R: Copy + Owned, E>(
  fields: [(F, Int)],
  cells: [Cell<F, V>],
  edit answers: List<Stored<V>?>,
  earlier: [Entry<F, V, R>],
  derive: fn(Question<F, V, R>) -> V fails E,
) -> Map<F, Stored<V>> fails E {
  proved require are_ordered(cells) and are_right(answers, cells, derive, earlier)
  claim if succeeds {
    are_right(answers, cells, derive, earlier) and keeps_answers(old answers, answers)
  }

  claim if succeeds { are_contents(result, fields, cells, answers) }
  claim if succeeds {
    every later, answer in answers {
      if every (_, cell) in fields { cell < later } { identical(answer, (old answers)[later]) }
    }
  }

  var contents = Map<F, Stored<V>>()
  contents.reserve(fields.size)
  for (field, cell) in fields {
    contents[field] = content_of(cell, cells, edit answers, earlier, derive)
  }

  contents
}

fn content_of<F: Key + Copy + Owned, V: Copy + Owned, R: Copy + Owned, E>(
  cell: Int,
  cells: [Cell<F, V>],
  edit answers: List<Stored<V>?>,
  earlier: [Entry<F, V, R>],
  derive: fn(Question<F, V, R>) -> V fails E,
) -> Stored<V> fails E {
  proved require are_ordered(cells) and are_right(answers, cells, derive, earlier)
  claim if succeeds {
    are_right(answers, cells, derive, earlier) and keeps_answers(old answers, answers)
  }

  claim if succeeds { identical(known_content(cell, cells, answers), some(result)) }
  claim if succeeds {
    every later, answer in answers {
      if cell < later { identical(answer, (old answers)[later]) }
    }
  }

  if answers[cell] is some(answer) { return answer }
  value = match cells[cell] {
    :given(content) => return content
    :counter(name, number) => derive(:counter(name, number))
    :derived(formula, dependencies) => {
      // A formula sees only what it declared, or its answer could depend on the order of fields.
      // allow(may-not-terminate): its dependencies have earlier cells.
      inputs = contents_of(dependencies, cells, edit answers, earlier, derive)
      derive(:derived(formula, Fields { contents: inputs, earlier }))
    }
  }

  spec before = answers
  answer: Stored<V> = Frozen.of(:value(value))
  answers[cell] = answer
  proof one_more_is_right(before, answers, cell, answer, cells, derive, earlier)
  answer
}
