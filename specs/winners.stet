// The claims' terms for which rule decides a field, and in what order. None of this is compiled.

part of factories

// The rule that has to decide a field, or none if the record mustn't have that field.
spec fn Factory.rule_for(self, request: Request<F, V>, field: F) -> Rule<F, V>? {
  last_rule(request.overrides, field) else @catalog_rule(request.traits, field)
}

// A field's rule in the last of these traits that has one, or else its default.
spec fn Factory.catalog_rule(self, traits: [Text], field: F) -> Rule<F, V>? {
  name = traits.last() else return last_rule(@defaults, field)
  chosen = try @traits.first_where(it => it.name == name)
  last_rule(chosen.rules, field) else @catalog_rule(traits[..traits.size - 1], field)
}

// The rule that's left once each inherit of a field that isn't offered has given way to its
// fallback, or none if the fallbacks run out.
spec fn Rule.in_effect(self, offered: [F]) -> Rule<F, V>? {
  match self {
    :inherit(sought, fallback) if not offered.has(sought) => (try fallback).in_effect(offered)
    else => self
  }
}

spec fn last_rule<F: Key + Copy + Owned, V: Copy + Owned>(
  rules: [(F, Rule<F, V>)],
  field: F,
) -> Rule<F, V>? {
  (named, rule) = try rules.last()
  if named == field { rule } else { last_rule(rules[..rules.size - 1], field) }
}

// Whether the rule at a position is the last in its list for that field.
spec fn is_last_for_field<F: Key + Copy + Owned, V: Copy + Owned>(
  rules: [(F, Rule<F, V>)],
  position: Int,
) -> Bool {
  0 <= position < rules.size
    and every later in position + 1..rules.size { rules[later].0 != rules[position].0 }
}

spec fn rule_in<F: Key + Copy + Owned, V: Copy + Owned>(
  winners: Map<F, Winner<F, V>>,
  field: F,
) -> Rule<F, V>? {
  (try winners.get(field)).rule
}

spec fn Factory.has_traits(self, names: [Text]) -> Bool {
  every name in names {
    any declared in @traits { declared.name == name }
  }
}

// Whether a request names a factory that exists, and a trait that it doesn't have.
spec fn Session.lacks_a_trait(self, request: Request<F, V>) -> Bool {
  @factories.get(request.factory) is some(factory) and not factory.has_traits(request.traits)
}

spec fn Rule.dependencies(self) -> [F] {
  if self is :derived(_, fields) { fields } else { [] }
}

spec fn comes_before<T: Exact>(items: [T], first: T, second: T) -> Bool {
  any later, item in items {
    identical(item, second) and any at in 0..later { identical(items[at], first) }
  }
}
