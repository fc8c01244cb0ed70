// The terms that the claims are written in. None of this is compiled.

part of factories

// Every reference in a field.
spec fn Content.references(self) -> [Ref] {
  match self {
    :value(_) => []
    :one(reference) => [reference]
    :many(references) => references
  }
}

// Whether a reference is that of an entry before position `end`.
spec fn is_entry_before<F: Key + Copy + Owned, V: Copy + Owned, R: Copy + Owned>(
  reference: Ref,
  entries: [Entry<F, V, R>],
  end: Int,
) -> Bool {
  reference.index < end
    and reference.index < entries.size
    and entries[reference.index].reference == reference
}

// Whether every reference in these entries points to an entry that comes before its own.
spec fn all_point_back<F: Key + Copy + Owned, V: Copy + Owned, R: Copy + Owned>(
  entries: [Entry<F, V, R>],
) -> Bool {
  every position, entry in entries {
    every _, content in entry.contents {
      every reference in content.references() { is_entry_before(reference, entries, position) }
    }
  }
}

// Whether a reference is that of one of the session's records, or of one of the first `end` drafts.
spec fn is_known<F: Key + Copy + Owned, V: Copy + Owned, R: Copy + Owned>(
  reference: Ref,
  session: Session<F, V, R>,
  drafts: [Draft<F, V>],
  end: Int,
) -> Bool {
  at = reference.index - session.entries.size
  if at < 0 {
    session.entries[reference.index].reference == reference
  } else {
    at < end and at < drafts.size and drafts[at].reference == reference
  }
}

// Whether all of a plan's references will resolve, once its drafts are added to the session.
spec fn Plan.resolves<F, V, R: Copy + Owned>(self, session: Session<F, V, R>) -> Bool {
  (every position, draft in @drafts {
    every _, content in draft.contents {
      every reference in content.references() { is_known(reference, session, @drafts, position) }
    }
  })
    and every _, reference in @shared_records {
      is_known(reference, session, @drafts, @drafts.size)
    }
}

// Whether a plan has kept the drafts of an earlier one.
spec fn Plan.extends(self, earlier: Plan<F, V>) -> Bool {
  @drafts.size >= earlier.drafts.size
    and every position, draft in earlier.drafts { @drafts[position].reference == draft.reference }
}

// Whether the rule at a position is the last in its list for that field.
spec fn is_last_for_field<F: Key + Copy + Owned, V: Copy + Owned>(
  rules: [(F, Rule<F, V>)],
  position: Int,
) -> Bool {
  0 <= position < rules.size
    and every later in position + 1..rules.size { rules[later].0 != rules[position].0 }
}

// Whether a field holds the value or the existing record that its rule gives. For other rules, this
// says nothing.
spec fn Rule.is_met(self, field: F, contents: Map<F, Content<V>>) -> Bool {
  match self {
    :value(wanted) => contents.get(field) is some(:value(held)) and identical(held, wanted)
    :one(:existing(wanted)) => contents.get(field) is some(:one(held)) and held == wanted
    else => true
  }
}

spec fn Request.overrides_are_met(self, contents: Map<F, Content<V>>) -> Bool {
  every position, (field, rule) in @overrides {
    if is_last_for_field(@overrides, position) { rule.is_met(field, contents) }
  }
}

// Whether a draft's steps leave alone the fields that it already has.
spec fn Draft.only_fills_gaps(self) -> Bool {
  every (field, _) in @steps { not @contents.has(field) }
}

// The rule that has to decide a field, or none if the record mustn't have that field.
spec fn Factory.rule_for(self, request: Request<F, V>, field: F) -> Rule<F, V>? {
  last_rule(request.overrides, field) else @catalog_rule(request.traits, field)
}

// A field's rule in the last of these traits that has one, or else its default.
spec fn Factory.catalog_rule(self, traits: [Text], field: F) -> Rule<F, V>? {
  name = traits.last() else return last_rule(@defaults, field)
  chosen = try @traits.first_where(it => it.name == name)
  last_rule(chosen.rules, field) else @catalog_rule(traits[..traits.size - 1], field)
}

spec fn last_rule<F: Key + Copy + Owned, V: Copy + Owned>(
  rules: [(F, Rule<F, V>)],
  field: F,
) -> Rule<F, V>? {
  (named, rule) = try rules.last()
  if named == field { rule } else { last_rule(rules[..rules.size - 1], field) }
}

spec fn rule_in<F: Key + Copy + Owned, V: Copy + Owned>(
  winners: Map<F, Winner<F, V>>,
  field: F,
) -> Rule<F, V>? {
  (try winners.get(field)).rule
}

spec fn Factory.has_traits(self, names: [Text]) -> Bool {
  every name in names {
    any declared in @traits { declared.name == name }
  }
}

// Whether a request names a factory that exists, and a trait that it doesn't have.
spec fn Session.lacks_a_trait(self, request: Request<F, V>) -> Bool {
  @factories.get(request.factory) is some(factory) and not factory.has_traits(request.traits)
}

spec fn Rule.dependencies(self) -> [F] {
  if self is :derived(_, fields) { fields } else { [] }
}

spec fn comes_before<T: Exact>(items: [T], first: T, second: T) -> Bool {
  any later, item in items {
    identical(item, second) and any at in 0..later { identical(items[at], first) }
  }
}
