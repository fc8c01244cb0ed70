// How a new session checks its catalog, and indexes it by name.

part of factories

// A name that's used twice is refused, since one of its owners could never be asked for.
fn Catalog.factories_by_name(self) -> Map<Text, Factory<F, V>> fails Refusal<F> {
  claim if succeeds {
    result.size == @factories.size
      and every factory in @factories { identical(result.get(factory.name), some(factory)) }
  }

  var by_name = Map<Text, Factory<F, V>>()
  for factory in @factories {
    if by_name.has(factory.name) { fail :duplicate_factory(factory.name) }
    var traits = Set<Text>()
    for declared in factory.traits {
      if not traits.add(declared.name) { fail :duplicate_trait(factory.name, declared.name) }
    }

    by_name[factory.name] = factory
  }

  by_name
}

fn Catalog.shared_by_name(self) -> Map<Text, Request<F, V>> fails Refusal<F> {
  claim if succeeds {
    result.size == @shared.size
      and every (name, request) in @shared { identical(result.get(name), some(request)) }
  }

  var by_name = Map<Text, Request<F, V>>()
  for (name, request) in @shared {
    if by_name.has(name) { fail :duplicate_shared(name) }
    by_name[name] = request
  }

  by_name
}
