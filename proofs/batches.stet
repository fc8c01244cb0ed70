// Why the results of a build or a batch fulfill its requests.

part of factories

// This is `Session.fulfills`, for a draft.
spec fn Ledger.fulfills(self, request: Request<F, V>, reference: Ref, drafts: [Draft<F>]) -> Bool {
  draft = drafts.get(reference.index - @start) else return false
  draft.reference == reference
    and @births.get(draft.id) is some(birth)
    and birth.parent is none
    and @origins.get(reference.index) is some(:fresh(asked))
    and identical(asked, request)
}

spec fn Ledger.fulfills_all(
  self,
  requests: [Request<F, V>],
  references: [Ref],
  drafts: [Draft<F>],
) -> Bool {
  references.size == requests.size
    and (every at, request in requests { @fulfills(request, references[at], drafts) })
    and every at in 1..references.size { references[at - 1].index < references[at].index }
}

proof fn request_is_fulfilled<F: Key + Copy + Owned, V: Copy + Owned, R: Copy + Owned>(
  session: Session<F, V, R>,
  additions: Additions<F, V>,
  request: Request<F, V>,
  reference: Ref,
) {
  spec ledger = additions.ledger

  require session.ends_with(additions), additions.has_no_spare([reference])
  require ledger.fulfills(request, reference, additions.drafts)

  claim session.entries.get(reference.index) is some(entry)
    and entry.reference == reference
    and entry.parent is none
    and identical(session.origins.get(reference.index), some(:fresh(request)))

  claim every position in ledger.start..reference.index { is_associated(session.entries, position) }
}

// Whether these results have these references, and the session's records for them.
spec fn Session.holds_all(self, references: [Ref], built: [Built<R>]) -> Bool {
  built.size == references.size and every at, reference in references {
    built[at].reference == reference
      and @entries.get(reference.index) is some(entry)
      and identical(entry.record, built[at].record)
  }
}

proof fn batch_is_fulfilled<F: Key + Copy + Owned, V: Copy + Owned, R: Copy + Owned>(
  session: Session<F, V, R>,
  additions: Additions<F, V>,
  requests: [Request<F, V>],
  references: [Ref],
  built: [Built<R>],
) {
  spec ledger = additions.ledger

  require session.ends_with(additions), session.holds_all(references, built)
  require ledger.fulfills_all(requests, references, additions.drafts)
  require additions.has_no_spare(references)

  claim session.fulfills_all(requests, built, ledger.start)
  claim session.has_no_spare_from(ledger.start, built)
}

// What holds of a batch so far, and of its next build, holds of the two together.
proof fn results_add_up<F: Key + Copy + Owned, V: Copy + Owned, R: Copy + Owned>(
  before: Session<F, V, R>,
  after: Session<F, V, R>,
  requests: [Request<F, V>],
  request: Request<F, V>,
  built: [Built<R>],
  next: Built<R>,
  start: Int,
) {
  require after.continues(before), start <= before.entries.size <= next.reference.index
  require before.fulfills_all(requests, built, start), after.fulfills(request, next)
  claim after.fulfills_all(requests + [request], built + [next], start)
}

proof fn rules_add_up<F: Key + Copy + Owned, V: Copy + Owned, R: Copy + Owned>(
  before: Session<F, V, R>,
  after: Session<F, V, R>,
  start: Int,
) {
  require after.continues(before), start <= before.entries.size
  require before.follows_rules_from(start), after.follows_rules_from(before.entries.size)
  claim after.follows_rules_from(start)
}
