// What's true of a plan while it's made. These terms only carry the proofs from one half of a build
// to the other, and no claim of the package's interface uses them.

part of factories

spec fn Plan.is_sound<F, V, R: Copy + Owned>(self, session: Session<F, V, R>) -> Bool {
  @resolves(session)
    and @follows_rules(session)
    and @shares_once(session, @origins.size)
    and @numbers_are_new(session)
}

// Whether each shared record before `end` has been noted as the one of its name, and none that's
// still being planned has.
spec fn Plan.shares_once<F, V, R: Copy + Owned>(self, session: Session<F, V, R>, end: Int) -> Bool {
  (every name, _ in @shared_records {
    not session.shared_records.has(name) and not @trail.has(:by_sharing(name))
  })
    and every position, origin in @origins {
      if session.entries.size <= position < end and origin is :shared(name) {
        @shared_records.get(name) is some(reference) and reference.index == position
      }
    }
}

// Whether a reference is that of one of the session's records, or of one of the first `end` drafts.
spec fn is_known<F: Key + Copy + Owned, V: Copy + Owned, R: Copy + Owned>(
  reference: Ref,
  session: Session<F, V, R>,
  drafts: [Draft<F, V>],
  end: Int,
) -> Bool {
  at = reference.index - session.entries.size
  if at < 0 {
    session.entries[reference.index].reference == reference
  } else {
    at < end and at < drafts.size and drafts[at].reference == reference
  }
}

// Whether all of a plan's references will resolve, once its drafts are added to the session.
spec fn Plan.resolves<F, V, R: Copy + Owned>(self, session: Session<F, V, R>) -> Bool {
  (every position, draft in @drafts {
    every _, content in draft.contents {
      every reference in content.references() { is_known(reference, session, @drafts, position) }
    }
  })
    and every _, reference in @shared_records {
      is_known(reference, session, @drafts, @drafts.size)
    }
}

// Whether a plan has kept the drafts of an earlier one, and is back at the same record.
spec fn Plan.extends(self, earlier: Plan<F, V>) -> Bool {
  earlier.origins.is_prefix_of(@origins)
    and identical(@trail, earlier.trail)
    and earlier.drafts.is_prefix_of(@drafts)
}

// Whether a draft's steps each set a different field, which it doesn't have yet.
spec fn Draft.only_fills_gaps(self) -> Bool {
  @steps.all_distinct(it => it.0) and every (field, _) in @steps { not @contents.has(field) }
}

// Whether each draft has an origin, and is what that asks for.
spec fn Plan.follows_rules<F, V, R: Copy + Owned>(self, session: Session<F, V, R>) -> Bool {
  start = session.entries.size
  @origins.size == start + @drafts.size
    and session.origins.is_prefix_of(@origins)
    and (every name, reference in @shared_records { is_shared_as(name, reference, @origins) })
    and (every at, draft in @drafts { draft.reference.index == start + at })
    and every at, draft in @drafts {
      draft.follows_rules(session, @origins[start + at], @origins[..start + at])
    }
}

// This is `Session.follows_rules`, for a record that isn't finished.
spec fn Draft.follows_rules<F, V, R: Copy + Owned>(
  self,
  session: Session<F, V, R>,
  origin: Link<F, V>,
  earlier: [Link<F, V>],
) -> Bool {
  opaque

  @only_fills_gaps()
    and session.asks_for(
      origin, @reference.factory, @contents, @steps, earlier, session.entries.size,
    )
}

// Whether an entry has a draft's fields, a value for each of its steps, and nothing else.
spec fn Entry.completes(self, draft: Draft<F, V>) -> Bool {
  identical(@steps, draft.steps)
    and (every field, content in draft.contents { identical(@contents.get(field), some(content)) })
    and (every (field, _) in draft.steps { @contents.get(field) is some(:value(_)) })
    and every field, _ in @contents {
      draft.contents.has(field) or any (pending, _) in draft.steps { pending == field }
    }
}

// Whether each draft since an earlier plan is one of `roots`, or is pointed to by a later draft.
spec fn Plan.adds_no_spare(self, earlier: Plan<F, V>, roots: [Ref]) -> Bool {
  every at in earlier.drafts.size..@drafts.size {
    roots.has(@drafts[at].reference) or is_pointed_to(@drafts, at)
  }
}

spec fn is_pointed_to<F: Key + Copy + Owned, V: Copy + Owned>(
  drafts: [Draft<F, V>],
  at: Int,
) -> Bool {
  draft = drafts.get(at) else return false
  any later in at + 1..drafts.size { holds_reference(drafts[later].contents, draft.reference) }
}

// A draft that's pointed to becomes a record that's pointed to.
proof fn no_spare_is_stored<F: Key + Copy + Owned, V: Copy + Owned, R: Copy + Owned>(
  drafts: [Draft<F, V>],
  entries: [Entry<F, V, R>],
  start: Int,
) {
  require start >= 0, entries.size == start + drafts.size
  require every at in 0..drafts.size - 1 { is_pointed_to(drafts, at) }
  require every i, draft in drafts {
    entries[start + i].reference == draft.reference and entries[start + i].completes(draft)
  }

  claim every position in start..entries.size - 1 { is_associated(entries, position) }
}

spec fn keeps_fields<F: Key + Copy + Owned, V: Copy + Owned>(
  before: Map<F, Content<V>>,
  after: Map<F, Content<V>>,
) -> Bool {
  every field, content in before { identical(after.get(field), some(content)) }
}

// Adding fields doesn't change what a step gives.
proof fn still_gives<F: Key + Copy + Owned, V: Copy + Owned, R: Copy + Owned, E>(
  step: Step<F>,
  held: V,
  before: Map<F, Content<V>>,
  after: Map<F, Content<V>>,
  derive: fn(Question<F, V, R>) -> V fails E,
  earlier: [Entry<F, V, R>],
) {
  require keeps_fields(before, after), step.gives(held, before, derive, earlier)
  claim step.gives(held, after, derive, earlier)
}

// A draft that follows its rules becomes a record that does.
proof fn rules_are_kept<F: Key + Copy + Owned, V: Copy + Owned, R: Copy + Owned>(
  plan: Plan<F, V>,
  before: Session<F, V, R>,
  after: Session<F, V, R>,
) {
  spec start = before.entries.size

  require plan.follows_rules(before), identical(after.origins, plan.origins)
  require identical(after.factories, before.factories),
    identical(after.shared_requests, before.shared_requests)
  require every i, draft in plan.drafts {
    after.entries[start + i].reference == draft.reference
      and after.entries[start + i].completes(draft)
  }

  claim every position in start..after.entries.size { after.follows_rules(position, start) }
}
