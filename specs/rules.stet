// The claims' terms for a record that follows its rules. None of this is compiled.

part of factories

// Whether every record from `start` on follows its rules. A link leads to a record whose origin is
// that link, so this reaches each request inside another.
spec fn Session.follows_rules_from(self, start: Int) -> Bool {
  every position in start..@entries.size { @follows_rules(position, start) }
}

// Whether a record's factory and traits exist, and each field holds what its winning rule says.
// `start` is how many records there were before the build.
spec fn Session.follows_rules(self, position: Int, start: Int) -> Bool {
  entry = @entries.get(position) else return false
  origin = @origins.get(position) else return false
  @asks_for(
    origin,
    entry.reference.factory,
    entry.contents,
    entry.steps,
    @origins[..position],
    start,
  )
}

// Whether the request behind `origin` asks for a record of this factory, with these fields.
spec fn Session.asks_for(
  self,
  origin: Link<F, V>,
  name: Str,
  contents: Map<F, Content<V>>,
  steps: [(F, Step<F>)],
  earlier: [Link<F, V>],
  start: Int,
) -> Bool {
  request = @request_of(origin) else return false
  factory = @factories.get(request.factory) else return false
  name == request.factory and factory.has_traits(request.traits) and every field: F {
    if factory.rule_for(request, field) is some(rule) {
      rule.is_followed(field, contents, steps, earlier, start)
    } else {
      not contents.has(field) and every (asked, _) in steps { asked != field }
    }
  }
}

// The request that a link's record is built from.
spec fn Session.request_of(self, link: Link<F, V>) -> Request<F, V>? {
  match link {
    :fresh(request) => request
    :shared(name) => @shared_requests.get(name)
    :existing(_) => none
  }
}

// Whether a field holds what its rule says, or has the step that asks `derive` for that.
spec fn Rule.is_followed(
  self,
  field: F,
  contents: Map<F, Content<V>>,
  steps: [(F, Step<F>)],
  origins: [Link<F, V>],
  start: Int,
) -> Bool {
  content = contents.get(field)
  match self {
    :value(wanted) => content is some(:value(held)) and identical(held, wanted)
    :counter(name) => any (asked, step) in steps {
      asked == field and step is :counter(drawn, _) and drawn == name
    }
    :derived(formula, dependencies) => any (asked, step) in steps {
      asked == field and identical(step, :derived(formula, dependencies))
    }
    :one(link) => content is some(:one(reference)) and link.leads_to(reference, origins, start)
    :many(links) =>
      content is some(:many(references)) and all_lead_to(links, references, origins, start)
    :inherit(_, _) => true
  }
}

// Whether a reference is one that a link asks for. A fresh record can't come before `start`.
spec fn Link.leads_to(self, reference: Ref, origins: [Link<F, V>], start: Int) -> Bool {
  match self {
    :fresh(_) =>
      start <= reference.index < origins.size and identical(origins[reference.index], self)
    :shared(name) => is_shared_as(name, reference, origins)
    :existing(known) => reference == known
  }
}

spec fn all_lead_to<F: Key + Copy + Owned, V: Copy + Owned>(
  links: [Link<F, V>],
  references: [Ref],
  origins: [Link<F, V>],
  start: Int,
) -> Bool {
  references.size == links.size
    and every at, link in links { link.leads_to(references[at], origins, start) }
}

// Whether a record was built to be the shared one of this name.
spec fn is_shared_as<F: Key + Copy + Owned, V: Copy + Owned>(
  name: Str,
  reference: Ref,
  origins: [Link<F, V>],
) -> Bool {
  reference.index < origins.size and origins[reference.index] is :shared(asked) and asked == name
}

spec fn Request.overrides_are_met(self, contents: Map<F, Content<V>>) -> Bool {
  every position, (field, rule) in @overrides {
    if is_last_for_field(@overrides, position) { rule.is_met(field, contents) }
  }
}

// Whether a field holds the value or the existing record that its rule gives. For other rules, this
// says nothing.
spec fn Rule.is_met(self, field: F, contents: Map<F, Content<V>>) -> Bool {
  match self {
    :value(wanted) => contents.get(field) is some(:value(held)) and identical(held, wanted)
    :one(:existing(wanted)) => contents.get(field) is some(:one(held)) and held == wanted
    else => true
  }
}
