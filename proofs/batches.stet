// What holds of a batch so far, and of its next build, holds of the two together.

part of factories

proof fn answers_add_up<F: Key + Copy + Owned, V: Copy + Owned, R: Copy + Owned>(
  before: Session<F, V, R>,
  after: Session<F, V, R>,
  requests: [Request<F, V>],
  request: Request<F, V>,
  built: [Built<R>],
  next: Built<R>,
  start: Int,
) {
  require after.continues(before), start <= before.entries.size <= next.reference.index
  require before.answers_all(requests, built, start), after.answers(request, next)
  claim after.answers_all(requests + [request], built + [next], start)
}

proof fn rules_add_up<F: Key + Copy + Owned, V: Copy + Owned, R: Copy + Owned>(
  before: Session<F, V, R>,
  after: Session<F, V, R>,
  start: Int,
) {
  require after.continues(before), start <= before.entries.size
  require before.follows_rules_from(start), after.follows_rules_from(before.entries.size)
  claim after.follows_rules_from(start)

  prove every position in start..before.entries.size { after.follows_rules(position, start) } by {
    prove before.follows_rules(position, start)
    prove identical(before.origins[..position], after.origins[..position])
  }

  prove every position in before.entries.size..after.entries.size {
    after.follows_rules(position, start)
  } by {
    prove after.follows_rules(position, before.entries.size)
  }
}

proof fn no_spares_add_up<F: Key + Copy + Owned, V: Copy + Owned, R: Copy + Owned>(
  before: Session<F, V, R>,
  after: Session<F, V, R>,
  built: [Built<R>],
  next: Built<R>,
  start: Int,
) {
  require after.continues(before), before.has_no_spare_from(start, built)
  require next.reference.index == after.entries.size - 1
  require every position in before.entries.size..next.reference.index {
    is_associated(after.entries, position)
  }

  claim after.has_no_spare_from(start, built + [next])
}

proof fn final_values_add_up<F: Key + Copy + Owned, V: Copy + Owned, R: Copy + Owned, E>(
  before: Session<F, V, R>,
  after: Session<F, V, R>,
  start: Int,
  derive: fn(Question<F, V, R>) -> V fails E,
  assemble: fn(Str, Fields<F, V, R>) -> R fails E,
) {
  require after.continues(before), before.uses_final_values_from(start, derive, assemble)
  require after.uses_final_values_from(before.entries.size, derive, assemble)
  claim after.uses_final_values_from(start, derive, assemble)

  prove every position in 0..before.entries.size {
    identical(before.entries[..position], after.entries[..position])
  }
}
