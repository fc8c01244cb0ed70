// Chooses the rule that decides each of a record's fields.

part of factories

// The rule that a field ends up with, and where it was written. Its progress is kept here too, so
// that a record that's being planned needs only one map.
type Winner<F: Key + Copy + Owned, V: Copy + Owned> {
  rule: read Rule<F, V>,
  source: Source,
  progress: Progress = :untouched,
}

type Source = defaults | from_trait(Str) | overrides

// Chooses one rule for each field. The rules that lose are never run, so they cost nothing.
fn Factory.winning_rules(self, request: Request<F, V>) -> Map<F, Winner<F, V>> fails Refusal<F> {
  // An override always wins. This doesn't use `rule_for`, so it also checks that definition.
  claim if succeeds {
    every position, (field, rule) in request.overrides {
      if is_last_for_field(request.overrides, position) {
        result.get(field) is some(winner) and identical(winner.rule, rule)
      }
    }
  }

  claim if succeeds {
    every field: F { identical(rule_in(result, field), @rule_for(request, field)) }
  }

  claim if succeeds {
    every _, winner in result { winner.progress is :untouched }
  }

  // It refuses an unknown trait or field, and nothing else.
  claim (fails :unknown_trait(_, _)) == not @has_traits(request.traits)
  claim succeeds
    == (@has_traits(request.traits)
      and every (field, _) in request.overrides { @can_override(request, field) })

  var winners = Map<F, Winner<F, V>>()
  winners.reserve(@defaults.size)
  for done, (field, rule) in @defaults {
    invariant every other: F {
      identical(rule_in(winners, other), last_rule(@defaults[..done], other))
    }

    winners[field] = Winner { rule, source: :defaults }
  }

  for applied, name in request.traits {
    invariant every other: F {
      identical(rule_in(winners, other), @catalog_rule(request.traits[..applied], other))
    }

    chosen = @traits.first_where(it => it.name == name) else fail :unknown_trait(@name, name)
    for done, (field, rule) in chosen.rules {
      invariant every other: F {
        identical(
          rule_in(winners, other),
          last_rule(chosen.rules[..done], other)
            else @catalog_rule(request.traits[..applied], other),
        )
      }

      winners[field] = Winner { rule, source: :from_trait(name) }
    }
  }

  for done, (field, rule) in request.overrides {
    invariant every position in 0..done {
      if is_last_for_field(request.overrides, position) {
        winners.get(request.overrides[position].0) is some(winner)
          and identical(winner.rule, request.overrides[position].1)
      }
    }

    invariant every other: F {
      identical(
        rule_in(winners, other),
        last_rule(request.overrides[..done], other) else @catalog_rule(request.traits, other),
      )
    }

    // Nothing says that such a field is read, so the override could be lost without a word.
    if not @can_override(request, field) { fail :unknown_field(@name, field) }
    winners[field] = Winner { rule, source: :overrides }
  }

  winners
}

// Whether a default or any trait gives the field a rule, or any formula depends on it.
fn Factory.can_override(self, request: Request<F, V>, field: F) -> Bool {
  @defaults.any(pair => pair.0 == field or pair.1.depends_on(field))
    or @traits.any(it => it.rules.any(pair => pair.0 == field or pair.1.depends_on(field)))
    or request.overrides.any(pair => pair.1.depends_on(field))
}

fn Rule.depends_on(self, field: F) -> Bool {
  match self {
    :derived(_, fields) => fields.has(field)
    :inherit(_, some(fallback)) => fallback.depends_on(field)
    else => false
  }
}

// Puts its fallback in place of each inherit that the parent can't meet, and returns whether there
// were any.
fn fall_back<F: Key + Copy + Owned, V: Copy + Owned>(
  factory: Str,
  edit winners: Map<F, Winner<F, V>>,
  parent: read Map<F, Winner<F, V>>?,
) -> Bool fails Refusal<F> {
  spec offered = fields_in(parent)

  claim if succeeds { all_replace(winners, old winners, offered) }

  var has_fallen_back = false
  for field, edit winner in winners {
    spec written = winner
    while winner.rule is :inherit(sought, fallback)
        and not (parent is some(fields) and fields.has(sought)) {
      invariant identical(winner.rule.in_effect(offered), written.rule.in_effect(offered))
      invariant winner.progress == written.progress

      winner.rule = fallback else fail :nothing_to_inherit(factory, field, copy sought)
      has_fallen_back = true
    }

    prove winner.replaces(written, offered)
  }

  has_fallen_back
}
