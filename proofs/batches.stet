// What holds of a batch so far, and of its next build, holds of the two together.

part of factories

proof fn answers_add_up<F: Key + Copy + Owned, V: Copy + Owned, R: Copy + Owned>(
  before: Session<F, V, R>,
  after: Session<F, V, R>,
  requests: [Request<F, V>],
  request: Request<F, V>,
  built: [Built<R>],
  next: Built<R>,
  start: Int,
) {
  require after.continues(before), start <= before.entries.size <= next.reference.index
  require before.answers_all(requests, built, start), after.answers(request, next)
  claim after.answers_all(requests + [request], built + [next], start)
}

proof fn rules_add_up<F: Key + Copy + Owned, V: Copy + Owned, R: Copy + Owned>(
  before: Session<F, V, R>,
  after: Session<F, V, R>,
  start: Int,
) {
  require after.continues(before), start <= before.entries.size
  require before.follows_rules_from(start), after.follows_rules_from(before.entries.size)
  claim after.follows_rules_from(start)
}
