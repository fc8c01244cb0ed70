// What's true of a plan while it's made. These terms only carry the proofs from one half of a build
// to the other, and no claim of the package's interface uses them.

part of factories

// Whether a reference is that of one of the session's records, or of one of the first `end` drafts.
spec fn is_known<F: Key + Copy + Owned, V: Copy + Owned, R: Copy + Owned>(
  reference: Ref,
  session: Session<F, V, R>,
  drafts: [Draft<F, V>],
  end: Int,
) -> Bool {
  at = reference.index - session.entries.size
  if at < 0 {
    session.entries[reference.index].reference == reference
  } else {
    at < end and at < drafts.size and drafts[at].reference == reference
  }
}

// Whether all of a plan's references will resolve, once its drafts are added to the session.
spec fn Plan.resolves<F, V, R: Copy + Owned>(self, session: Session<F, V, R>) -> Bool {
  (every position, draft in @drafts {
    every _, content in draft.contents {
      every reference in content.references() { is_known(reference, session, @drafts, position) }
    }
  })
    and every _, reference in @shared_records {
      is_known(reference, session, @drafts, @drafts.size)
    }
}

// Whether a plan has kept the drafts of an earlier one.
spec fn Plan.extends(self, earlier: Plan<F, V>) -> Bool {
  @drafts.size >= earlier.drafts.size
    and earlier.origins.is_prefix_of(@origins)
    and every position, draft in earlier.drafts { @drafts[position].reference == draft.reference }
}

// Whether a draft's steps leave alone the fields that it already has.
spec fn Draft.only_fills_gaps(self) -> Bool {
  every (field, _) in @steps { not @contents.has(field) }
}

spec fn Plan.follows_rules<F, V, R: Copy + Owned>(self, session: Session<F, V, R>) -> Bool {
  start = session.entries.size
  @origins.size == start + @drafts.size
    and session.origins.is_prefix_of(@origins)
    and (every name, reference in @shared_records { is_shared_as(name, reference, @origins) })
    and every at, draft in @drafts {
      draft.follows_rules(session, @origins[start + at], @origins[..start + at])
    }
}

// This is `Session.follows_rules`, for a record that isn't finished.
spec fn Draft.follows_rules<F, V, R: Copy + Owned>(
  self,
  session: Session<F, V, R>,
  origin: Link<F, V>,
  earlier: [Link<F, V>],
) -> Bool {
  opaque

  request = session.request_of(origin) else return false
  factory = session.factories.get(request.factory) else return false
  @reference.factory == request.factory
    and factory.has_traits(request.traits)
    and @only_fills_gaps()
    and every field: F {
      if factory.rule_for(request, field) is some(rule) {
        rule.is_planned(field, @contents, @steps, earlier, session.entries.size)
      } else {
        not @contents.has(field) and every (pending, _) in @steps { pending != field }
      }
    }
}

// Whether a field either holds what its rule says, or has the step that will compute it.
spec fn Rule.is_planned(
  self,
  field: F,
  contents: Map<F, Content<V>>,
  steps: [(F, Step<F>)],
  origins: [Link<F, V>],
  start: Int,
) -> Bool {
  match self {
    :counter(name) => any (pending, step) in steps {
      pending == field and step is :counter(drawn, _) and drawn == name
    }
    :derived(formula, dependencies) => any (pending, step) in steps {
      pending == field and identical(step, :derived(formula, dependencies))
    }
    :value(_) | :one(_) | :many(_) =>
      contents.get(field) is some(content) and @allows(content, origins, start)
  }
}

// Whether an entry has a draft's fields, a value for each of its steps, and nothing else.
spec fn Entry.completes(self, draft: Draft<F, V>) -> Bool {
  (every field, content in draft.contents { identical(@contents.get(field), some(content)) })
    and (every (field, _) in draft.steps { @contents.get(field) is some(:value(_)) })
    and every field, _ in @contents {
      draft.contents.has(field) or any (pending, _) in draft.steps { pending == field }
    }
}
