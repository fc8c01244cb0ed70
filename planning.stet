// The first half of a build, which works out what to make. It only reads the session and runs none
// of the user's code, so a request that's refused has no effect.

part of factories

// What a build will add to the session.
type Plan<F: Key + Copy + Owned, V: Copy + Owned> {
  // The last number drawn from each counter that this build uses.
  counters: Map<Text, Int> = Map(),
}

// A record that has all it needs apart from the user's functions.
type Draft<F: Key + Copy + Owned, V: Copy + Owned> {
  reference: Ref,
  contents: Map<F, Content<V>>,
  // The other fields, in the order to compute them.
  steps: List<(F, Step<F>)>,
}

type Step<F: Key + Copy + Owned> = counter(Text, Int) | derived(Text, List<F>)

fn Plan.draft<F, V, R: Copy + Owned>(
  edit self,
  session: Session<F, V, R>,
  request: Request<F, V>,
) -> Draft<F, V> fails Refusal<F> {
  factory = session.factories.get(request.factory) else fail :unknown_factory(request.factory)
  var contents = Map<F, Content<V>>(), steps = List<(F, Step<F>)>()
  rules = factory.winning_rules(request)
  for field in dependencies_first(factory.name, rules) {
    match rules[field] {
      :value(value) => contents[field] = :value(value)
      :counter(name) => steps.push((field, :counter(name, @draw(session, name))))
      :derived(formula, dependencies) => steps.push((field, :derived(formula, dependencies)))
      :one(link) => contents[field] = :one(resolve(session, link))
    }
  }

  reference = Ref { session: session.name, factory: factory.name, index: session.size() }
  Draft { reference, contents, steps }
}

fn resolve<F: Key + Copy + Owned, V: Copy + Owned, R: Copy + Owned>(
  session: Session<F, V, R>,
  link: Link,
) -> Ref fails Refusal<F> {
  :existing(reference) = link
  if not session.has(reference) { fail :dangling_reference(reference) }
  reference
}

fn Plan.draw<F, V, R: Copy + Owned>(edit self, session: Session<F, V, R>, counter: Str) -> Int {
  number = (@counters.get(counter) else session.counter(counter)) + 1
  @counters[counter] = number
  number
}

// Orders a record's fields so that each comes after those that it depends on. The fields that
// aren't derived come first, as they were declared, which is the order that they draw numbers in.
fn dependencies_first<F: Key + Copy + Owned, V: Copy + Owned>(
  factory: Str,
  rules: Map<F, Rule<F, V>>,
) -> List<F> fails Refusal<F> {
  var independent = List<F>(), derived = List<F>(), edges = List<(F, F)>()
  for field, rule in rules {
    :derived(_, dependencies) = rule else {
      independent.push(field)
      continue
    }

    derived.push(field)
    for dependency in dependencies {
      needed = rules.get(dependency) else fail :missing_dependency(factory, field, dependency)
      if needed is :derived(_, _) { edges.push((field, dependency)) }
    }
  }

  match graph.dependency_order(derived, edges) {
    :sorted(order) => independent + order
    :cycle(fields) => fail :derivation_cycle(factory, fields)
  }
}
