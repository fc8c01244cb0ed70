// The terms that the claims are written in. None of this is compiled.

part of factories

// Every reference in a field.
spec fn Content.references(self) -> [Ref] {
  match self {
    :value(_) => []
    :one(reference) => [reference]
    :many(references) => references
  }
}

// Whether a reference is that of an entry before position `end`.
spec fn is_entry_before<F: Key + Copy + Owned, V: Copy + Owned, R: Copy + Owned>(
  reference: Ref,
  entries: [Entry<F, V, R>],
  end: Int,
) -> Bool {
  reference.index < end
    and reference.index < entries.size
    and entries[reference.index].reference == reference
}

// Whether every reference in these entries points to an entry that comes before its own.
spec fn all_point_back<F: Key + Copy + Owned, V: Copy + Owned, R: Copy + Owned>(
  entries: [Entry<F, V, R>],
) -> Bool {
  every position, entry in entries {
    every _, content in entry.contents {
      every reference in content.references() { is_entry_before(reference, entries, position) }
    }
  }
}

// Whether the rule at a position is the last in its list for that field.
spec fn is_last_for_field<F: Key + Copy + Owned, V: Copy + Owned>(
  rules: [(F, Rule<F, V>)],
  position: Int,
) -> Bool {
  0 <= position < rules.size
    and every later in position + 1..rules.size { rules[later].0 != rules[position].0 }
}

// Whether a field holds the value or the existing record that its rule gives. For other rules, this
// says nothing.
spec fn Rule.is_met(self, field: F, contents: Map<F, Content<V>>) -> Bool {
  match self {
    :value(wanted) => contents.get(field) is some(:value(held)) and identical(held, wanted)
    :one(:existing(wanted)) => contents.get(field) is some(:one(held)) and held == wanted
    else => true
  }
}

spec fn Request.overrides_are_met(self, contents: Map<F, Content<V>>) -> Bool {
  every position, (field, rule) in @overrides {
    if is_last_for_field(@overrides, position) { rule.is_met(field, contents) }
  }
}

// The rule that has to decide a field, or none if the record mustn't have that field.
spec fn Factory.rule_for(self, request: Request<F, V>, field: F) -> Rule<F, V>? {
  last_rule(request.overrides, field) else @catalog_rule(request.traits, field)
}

// A field's rule in the last of these traits that has one, or else its default.
spec fn Factory.catalog_rule(self, traits: [Text], field: F) -> Rule<F, V>? {
  name = traits.last() else return last_rule(@defaults, field)
  chosen = try @traits.first_where(it => it.name == name)
  last_rule(chosen.rules, field) else @catalog_rule(traits[..traits.size - 1], field)
}

spec fn last_rule<F: Key + Copy + Owned, V: Copy + Owned>(
  rules: [(F, Rule<F, V>)],
  field: F,
) -> Rule<F, V>? {
  (named, rule) = try rules.last()
  if named == field { rule } else { last_rule(rules[..rules.size - 1], field) }
}

spec fn rule_in<F: Key + Copy + Owned, V: Copy + Owned>(
  winners: Map<F, Winner<F, V>>,
  field: F,
) -> Rule<F, V>? {
  (try winners.get(field)).rule
}

spec fn Factory.has_traits(self, names: [Text]) -> Bool {
  every name in names {
    any declared in @traits { declared.name == name }
  }
}

// Whether a request names a factory that exists, and a trait that it doesn't have.
spec fn Session.lacks_a_trait(self, request: Request<F, V>) -> Bool {
  @factories.get(request.factory) is some(factory) and not factory.has_traits(request.traits)
}

spec fn Rule.dependencies(self) -> [F] {
  if self is :derived(_, fields) { fields } else { [] }
}

spec fn comes_before<T: Exact>(items: [T], first: T, second: T) -> Bool {
  any later, item in items {
    identical(item, second) and any at in 0..later { identical(items[at], first) }
  }
}

// The request that a link's record is built from.
spec fn Session.request_of(self, link: Link<F, V>) -> Request<F, V>? {
  match link {
    :fresh(request) => request
    :shared(name) => @shared_requests.get(name)
    :existing(_) => none
  }
}

// Whether a record's factory and traits exist, and each field holds what its winning rule says.
// `start` is how many records there were before the build.
spec fn Session.follows_rules(self, position: Int, start: Int) -> Bool {
  entry = @entries.get(position) else return false
  origin = @origins.get(position) else return false
  @asks_for(
    origin,
    entry.reference.factory,
    entry.contents,
    entry.steps,
    @origins[..position],
    start,
  )
}

spec fn Session.asks_for(
  self,
  origin: Link<F, V>,
  name: Str,
  contents: Map<F, Content<V>>,
  steps: [(F, Step<F>)],
  earlier: [Link<F, V>],
  start: Int,
) -> Bool {
  request = @request_of(origin) else return false
  factory = @factories.get(request.factory) else return false
  name == request.factory and factory.has_traits(request.traits) and every field: F {
    if factory.rule_for(request, field) is some(rule) {
      rule.is_followed(field, contents, steps, earlier, start)
    } else {
      not contents.has(field) and every (asked, _) in steps { asked != field }
    }
  }
}

// Whether a field holds what its rule says, or has the step that asks `derive` for that.
spec fn Rule.is_followed(
  self,
  field: F,
  contents: Map<F, Content<V>>,
  steps: [(F, Step<F>)],
  origins: [Link<F, V>],
  start: Int,
) -> Bool {
  content = contents.get(field)
  match self {
    :value(wanted) => content is some(:value(held)) and identical(held, wanted)
    :counter(name) => any (asked, step) in steps {
      asked == field and step is :counter(drawn, _) and drawn == name
    }
    :derived(formula, dependencies) => any (asked, step) in steps {
      asked == field and identical(step, :derived(formula, dependencies))
    }
    :one(link) => content is some(:one(reference)) and link.leads_to(reference, origins, start)
    :many(links) =>
      content is some(:many(references)) and all_lead_to(links, references, origins, start)
  }
}

// Whether a reference is one that a link asks for. A fresh record can't come before `start`.
spec fn Link.leads_to(self, reference: Ref, origins: [Link<F, V>], start: Int) -> Bool {
  match self {
    :fresh(_) =>
      start <= reference.index < origins.size and identical(origins[reference.index], self)
    :shared(name) => is_shared_as(name, reference, origins)
    :existing(known) => reference == known
  }
}

spec fn all_lead_to<F: Key + Copy + Owned, V: Copy + Owned>(
  links: [Link<F, V>],
  references: [Ref],
  origins: [Link<F, V>],
  start: Int,
) -> Bool {
  references.size == links.size
    and every at, link in links { link.leads_to(references[at], origins, start) }
}

// Whether a record was built to be the shared one of this name.
spec fn is_shared_as<F: Key + Copy + Owned, V: Copy + Owned>(
  name: Str,
  reference: Ref,
  origins: [Link<F, V>],
) -> Bool {
  reference.index < origins.size and origins[reference.index] is :shared(asked) and asked == name
}

// Whether a later record points to the one at this position.
spec fn is_associated<F: Key + Copy + Owned, V: Copy + Owned, R: Copy + Owned>(
  entries: [Entry<F, V, R>],
  position: Int,
) -> Bool {
  entry = entries.get(position) else return false
  any later in position + 1..entries.size {
    holds_reference(entries[later].contents, entry.reference)
  }
}

spec fn holds_reference<F: Key + Copy + Owned, V: Copy + Owned>(
  contents: Map<F, Content<V>>,
  reference: Ref,
) -> Bool {
  any _, content in contents { content.references().has(reference) }
}

// Whether the user's functions, given an entry's final fields, return just what it holds.
spec fn Entry.was_made_by<F, V, R, E>(
  self,
  derive: fn(Question<F, V, R>) -> V fails E,
  assemble: fn(Str, Fields<F, V, R>) -> R fails E,
  earlier: [Entry<F, V, R>],
) -> Bool {
  (every (field, step) in @steps { step.gave(field, @contents, derive, earlier) })
    and assemble(@reference.factory, Fields { contents: @contents, earlier }) returns record
    and identical(record, @record)
}

// Whether a field holds what `derive` makes of a step's number, or of its dependencies in
// `contents`.
spec fn Step.gave<F, V: Copy + Owned, R: Copy + Owned, E>(
  self,
  field: F,
  contents: Map<F, Content<V>>,
  derive: fn(Question<F, V, R>) -> V fails E,
  earlier: [Entry<F, V, R>],
) -> Bool {
  contents.get(field) is some(:value(held)) and @gives(held, contents, derive, earlier)
}

spec fn Step.gives<F, V: Copy + Owned, R: Copy + Owned, E>(
  self,
  held: V,
  contents: Map<F, Content<V>>,
  derive: fn(Question<F, V, R>) -> V fails E,
  earlier: [Entry<F, V, R>],
) -> Bool {
  opaque

  match self {
    :counter(name, number) =>
      derive(:counter(name, number)) returns value and identical(value, held)
    :derived(formula, dependencies) => any inputs: Map<F, Content<V>> {
      are_inputs(inputs, dependencies, contents)
        and derive(:derived(formula, Fields { contents: inputs, earlier })) returns value
        and identical(value, held)
    }
  }
}

// Whether `inputs` has each dependency as it is in `contents`, and no other field.
spec fn are_inputs<F: Key + Copy + Owned, V: Copy + Owned>(
  inputs: Map<F, Content<V>>,
  dependencies: [F],
  contents: Map<F, Content<V>>,
) -> Bool {
  (every field in dependencies { inputs.has(field) }) and every field, content in inputs {
    dependencies.has(field) and identical(contents.get(field), some(content))
  }
}

spec fn Session.follows_rules_from(self, start: Int) -> Bool {
  every position in start..@entries.size { @follows_rules(position, start) }
}

spec fn Session.uses_final_values_from<F, V, R, E>(
  self,
  start: Int,
  derive: fn(Question<F, V, R>) -> V fails E,
  assemble: fn(Str, Fields<F, V, R>) -> R fails E,
) -> Bool {
  every position, entry in @entries {
    if position >= start { entry.was_made_by(derive, assemble, @entries[..position]) }
  }
}

// Whether a session has the name, the catalog and all the records of an earlier one.
spec fn Session.continues(self, earlier: Session<F, V, R>) -> Bool {
  @name == earlier.name
    and identical(@factories, earlier.factories)
    and identical(@shared_requests, earlier.shared_requests)
    and earlier.entries.is_prefix_of(@entries)
    and earlier.origins.is_prefix_of(@origins)
}

// Whether a result is a record of this session that was built for a request.
spec fn Session.answers(self, request: Request<F, V>, built: Built<R>) -> Bool {
  @has(built.reference)
    and identical(@entries[built.reference.index].record, built.record)
    and @origins.get(built.reference.index) is some(:fresh(asked))
    and identical(asked, request)
}

spec fn Session.answers_all(
  self,
  requests: [Request<F, V>],
  built: [Built<R>],
  start: Int,
) -> Bool {
  opaque

  built.size == requests.size
    and (every at, request in requests {
      @answers(request, built[at]) and built[at].reference.index >= start
    })
    and every at in 1..built.size { built[at - 1].reference.index < built[at].reference.index }
}

// Whether each record from `start` on is one that was asked for, or is held by a later one.
spec fn Session.has_no_spare_from(self, start: Int, built: [Built<R>]) -> Bool {
  opaque

  every position in start..@entries.size {
    is_associated(@entries, position) or any asked in built { asked.reference.index == position }
  }
}

// Whether no two steps of these entries have the same number from the same counter, and none has a
// number that its counter has yet to reach.
spec fn numbers_are_unique<F: Key + Copy + Owned, V: Copy + Owned, R: Copy + Owned>(
  entries: [Entry<F, V, R>],
  counters: Map<Text, Int>,
) -> Bool {
  opaque

  (every entry in entries {
    numbers_differ(entry.steps) and every (_, step) in entry.steps {
      if step is :counter(name, number) { number <= (counters.get(name) else 0) }
    }
  })
    and every later, entry in entries {
      every at in 0..later { share_no_number(entries[at].steps, entry.steps) }
    }
}

spec fn numbers_differ<F: Key + Copy + Owned>(steps: [(F, Step<F>)]) -> Bool {
  every later, (_, step) in steps {
    every at in 0..later { not steps[at].1.repeats(step) }
  }
}

spec fn share_no_number<F: Key + Copy + Owned>(
  steps: [(F, Step<F>)],
  others: [(F, Step<F>)],
) -> Bool {
  every (_, step) in steps {
    every (_, other) in others { not step.repeats(other) }
  }
}

spec fn Step.repeats(self, other: Step<F>) -> Bool {
  self is :counter(_, _) and identical(self, other)
}

spec fn Session.has_catalog(self, catalog: Catalog<F, V>) -> Bool {
  @factories.size == catalog.factories.size
    and @shared_requests.size == catalog.shared.size
    and (every factory in catalog.factories {
      identical(@factories.get(factory.name), some(factory))
    })
    and every (name, request) in catalog.shared {
      identical(@shared_requests.get(name), some(request))
    }
}
