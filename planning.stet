// The first half of a build, which works out what to make. It only reads the session and runs none
// of the user's code, so a request that's refused has no effect.

part of factories

// What a build will add to the session.
type Plan<F: Key + Copy + Owned, V: Copy + Owned> {
  // The last number drawn from each counter that this build uses.
  counters: Map<Text, Int> = Map(),
}

// A record that has all it needs apart from the user's functions.
type Draft<F: Key + Copy + Owned, V: Copy + Owned> {
  factory: Text,
  contents: Map<F, Content<V>>,
  // The other fields, in the order to compute them.
  steps: List<(F, Step)>,
}

type Step = | counter(Text, Int)

fn Plan.draft<F, V, R: Copy + Owned>(
  edit self,
  session: Session<F, V, R>,
  request: Request<F, V>,
) -> Draft<F, V> fails Refusal<F> {
  factory = session.factories.get(request.factory) else fail :unknown_factory(request.factory)
  var contents = Map<F, Content<V>>(), steps = List<(F, Step)>()
  for field, rule in factory.winning_rules(request) {
    match rule {
      :value(value) => contents[field] = :value(value)
      :counter(name) => steps.push((field, :counter(name, @draw(session, name))))
    }
  }

  Draft { factory: factory.name, contents, steps }
}

fn Plan.draw<F, V, R: Copy + Owned>(edit self, session: Session<F, V, R>, counter: Str) -> Int {
  number = (@counters.get(counter) else session.counter(counter)) + 1
  @counters[counter] = number
  number
}
