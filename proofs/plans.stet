// What's true of a plan while it's made. These terms only carry the proofs from one half of a build
// to the other, and no claim of the package's interface uses them.

part of factories

// Whether a reference is that of one of the session's records, or of one of the first `end` drafts.
spec fn is_known<F: Key + Copy + Owned, V: Copy + Owned, R: Copy + Owned>(
  reference: Ref,
  session: Session<F, V, R>,
  drafts: [Draft<F, V>],
  end: Int,
) -> Bool {
  at = reference.index - session.entries.size
  if at < 0 {
    session.entries[reference.index].reference == reference
  } else {
    at < end and at < drafts.size and drafts[at].reference == reference
  }
}

// Whether all of a plan's references will resolve, once its drafts are added to the session.
spec fn Plan.resolves<F, V, R: Copy + Owned>(self, session: Session<F, V, R>) -> Bool {
  (every position, draft in @drafts {
    every _, content in draft.contents {
      every reference in content.references() { is_known(reference, session, @drafts, position) }
    }
  })
    and every _, reference in @shared_records {
      is_known(reference, session, @drafts, @drafts.size)
    }
}

// Whether a plan has kept the drafts of an earlier one.
spec fn Plan.extends(self, earlier: Plan<F, V>) -> Bool {
  earlier.origins.is_prefix_of(@origins) and earlier.drafts.is_prefix_of(@drafts)
}

// Whether a draft's steps leave alone the fields that it already has.
spec fn Draft.only_fills_gaps(self) -> Bool {
  every (field, _) in @steps { not @contents.has(field) }
}

spec fn Plan.follows_rules<F, V, R: Copy + Owned>(self, session: Session<F, V, R>) -> Bool {
  start = session.entries.size
  @origins.size == start + @drafts.size
    and session.origins.is_prefix_of(@origins)
    and (every name, reference in @shared_records { is_shared_as(name, reference, @origins) })
    and (every at, draft in @drafts { draft.reference.index == start + at })
    and every at, draft in @drafts {
      draft.follows_rules(session, @origins[start + at], @origins[..start + at])
    }
}

// This is `Session.follows_rules`, for a record that isn't finished.
spec fn Draft.follows_rules<F, V, R: Copy + Owned>(
  self,
  session: Session<F, V, R>,
  origin: Link<F, V>,
  earlier: [Link<F, V>],
) -> Bool {
  opaque

  request = session.request_of(origin) else return false
  factory = session.factories.get(request.factory) else return false
  @reference.factory == request.factory
    and factory.has_traits(request.traits)
    and @only_fills_gaps()
    and every field: F {
      if factory.rule_for(request, field) is some(rule) {
        rule.is_planned(field, @contents, @steps, earlier, session.entries.size)
      } else {
        not @contents.has(field) and every (pending, _) in @steps { pending != field }
      }
    }
}

// Whether a field either holds what its rule says, or has the step that will compute it.
spec fn Rule.is_planned(
  self,
  field: F,
  contents: Map<F, Content<V>>,
  steps: [(F, Step<F>)],
  origins: [Link<F, V>],
  start: Int,
) -> Bool {
  match self {
    :counter(name) => any (pending, step) in steps {
      pending == field and step is :counter(drawn, _) and drawn == name
    }
    :derived(formula, dependencies) => any (pending, step) in steps {
      pending == field and identical(step, :derived(formula, dependencies))
    }
    :value(_) | :one(_) | :many(_) =>
      contents.get(field) is some(content) and @allows(content, origins, start)
  }
}

// Whether an entry has a draft's fields, a value for each of its steps, and nothing else.
spec fn Entry.completes(self, draft: Draft<F, V>) -> Bool {
  (every field, content in draft.contents { identical(@contents.get(field), some(content)) })
    and (every (field, _) in draft.steps { @contents.get(field) is some(:value(_)) })
    and every field, _ in @contents {
      draft.contents.has(field) or any (pending, _) in draft.steps { pending == field }
    }
}

// Whether each draft since an earlier plan is one of `roots`, or is pointed to by a later draft.
spec fn Plan.adds_no_spare(self, earlier: Plan<F, V>, roots: [Ref]) -> Bool {
  every at in earlier.drafts.size..@drafts.size {
    roots.has(@drafts[at].reference) or is_pointed_to(@drafts, at)
  }
}

spec fn is_pointed_to<F: Key + Copy + Owned, V: Copy + Owned>(
  drafts: [Draft<F, V>],
  at: Int,
) -> Bool {
  draft = drafts.get(at) else return false
  any later in at + 1..drafts.size { holds_reference(drafts[later].contents, draft.reference) }
}

proof fn no_spare_is_stored<F: Key + Copy + Owned, V: Copy + Owned, R: Copy + Owned>(
  drafts: [Draft<F, V>],
  entries: [Entry<F, V, R>],
  start: Int,
) {
  require start >= 0, entries.size == start + drafts.size
  require every at in 0..drafts.size - 1 { is_pointed_to(drafts, at) }
  require every i, draft in drafts {
    entries[start + i].reference == draft.reference and entries[start + i].completes(draft)
  }

  claim every position in start..entries.size - 1 { is_associated(entries, position) }

  prove every position in start..entries.size - 1 { is_associated(entries, position) } by {
    at = position - start
    prove is_pointed_to(drafts, at)
    prove every later in at + 1..drafts.size {
      if holds_reference(drafts[later].contents, drafts[at].reference) {
        is_associated(entries, position)
      }
    } by {
      prove holds_reference(entries[start + later].contents, drafts[at].reference)
    }
  }
}
