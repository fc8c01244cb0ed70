// The plain data that describes records, and which of its rules wins for each field.

part of factories

// Everything that a session can build.
pub data Catalog<F: Key + Copy + Owned, V: Copy + Owned> {
  factories: List<Factory<F, V>>,
  // The name of each shared record, and how to build it. Defining it here, and not where it's used,
  // means that two users of it can't ask for different things.
  shared: List<(Text, Request<F, V>)> = [],
}

// How to build one kind of record.
pub data Factory<F: Key + Copy + Owned, V: Copy + Owned> {
  name: Text,
  defaults: List<(F, Rule<F, V>)> = [],
  traits: List<Trait<F, V>> = [],
}

// A named bundle of rules that a request can ask for. It may add fields that have no default.
pub data Trait<F: Key + Copy + Owned, V: Copy + Owned> { name: Text, rules: List<(F, Rule<F, V>)> }

// Where a field's content comes from.
pub type Rule<F: Key + Copy + Owned, V: Copy + Owned> =
  | value(V)
  // The next number of the counter with this name, which your `derive` turns into a value. Counters
  // start at 1 unless they're set, and all of a session's fields that name the same one draw from
  // it.
  | counter(Text)
  // The name of a formula that your `derive` knows, and the fields that it depends on.
  | derived(Text, List<F>)
  // An association with another record.
  | one(Link<F, V>)
  // An association with a list of records, such as an invoice's lines.
  | many(List<Link<F, V>>)
  // A field of the record whose fresh association builds this one, and the rule to fall back on if
  // there's no such record or it lacks that field.
  | inherit(F, Rule<F, V>?)

// Which record an association points to.
pub type Link<F: Key + Copy + Owned, V: Copy + Owned> =
  // A new one, each time that the rule is used.
  | fresh(Request<F, V>)
  // The catalog's shared record of this name, which is built when it's first needed.
  | shared(Text)
  // One that this session has already built.
  | existing(Ref)

// Asks for one record. Its traits beat the factory's defaults, a later trait beats an earlier one,
// and its overrides beat them all.
pub data Request<F: Key + Copy + Owned, V: Copy + Owned> {
  factory: Text,
  traits: List<Text> = [],
  overrides: List<(F, Rule<F, V>)> = [],
}

// The rule that a field ends up with, and where it was written.
type Winner<F: Key + Copy + Owned, V: Copy + Owned> {
  rule: read Rule<F, V>,
  source: Source,
  progress: Progress = :untouched,
}

type Source = defaults | from_trait(Str) | overrides

// A name that's used twice is refused, since one of its owners could never be asked for.
fn Catalog.factories_by_name(self) -> Map<Text, Factory<F, V>> fails Refusal<F> {
  claim if succeeds {
    result.size == @factories.size
      and every factory in @factories { identical(result.get(factory.name), some(factory)) }
  }

  var by_name = Map<Text, Factory<F, V>>()
  for factory in @factories {
    if by_name.has(factory.name) { fail :duplicate_factory(factory.name) }
    var traits = Set<Text>()
    for declared in factory.traits {
      if not traits.add(declared.name) { fail :duplicate_trait(factory.name, declared.name) }
    }

    by_name[factory.name] = factory
  }

  by_name
}

fn Catalog.shared_by_name(self) -> Map<Text, Request<F, V>> fails Refusal<F> {
  claim if succeeds {
    result.size == @shared.size
      and every (name, request) in @shared { identical(result.get(name), some(request)) }
  }

  var by_name = Map<Text, Request<F, V>>()
  for (name, request) in @shared {
    if by_name.has(name) { fail :duplicate_shared(name) }
    by_name[name] = request
  }

  by_name
}

// Chooses one rule for each field. The rules that lose are never run, so they cost nothing.
fn Factory.winning_rules(self, request: Request<F, V>) -> Map<F, Winner<F, V>> fails Refusal<F> {
  // An override always wins. This doesn't use `rule_for`, so it also checks that definition.
  claim if succeeds {
    every position, (field, rule) in request.overrides {
      if is_last_for_field(request.overrides, position) {
        result.get(field) is some(winner) and identical(winner.rule, rule)
      }
    }
  }

  claim if succeeds {
    every field: F { identical(rule_in(result, field), @rule_for(request, field)) }
  }

  claim if succeeds {
    every _, winner in result { winner.progress is :untouched }
  }

  // It refuses an unknown trait or field, and nothing else.
  claim (fails :unknown_trait(_, _)) == not @has_traits(request.traits)
  claim succeeds
    == (@has_traits(request.traits)
      and every (field, _) in request.overrides { @can_override(request, field) })

  var winners = Map<F, Winner<F, V>>()
  winners.reserve(@defaults.size)
  for done, (field, rule) in @defaults {
    invariant every other: F {
      identical(rule_in(winners, other), last_rule(@defaults[..done], other))
    }

    winners[field] = Winner { rule, source: :defaults }
  }

  for applied, name in request.traits {
    invariant every other: F {
      identical(rule_in(winners, other), @catalog_rule(request.traits[..applied], other))
    }

    chosen = @traits.first_where(it => it.name == name) else fail :unknown_trait(@name, name)
    for done, (field, rule) in chosen.rules {
      invariant every other: F {
        identical(
          rule_in(winners, other),
          last_rule(chosen.rules[..done], other)
            else @catalog_rule(request.traits[..applied], other),
        )
      }

      winners[field] = Winner { rule, source: :from_trait(name) }
    }
  }

  for done, (field, rule) in request.overrides {
    invariant every position in 0..done {
      if is_last_for_field(request.overrides, position) {
        winners.get(request.overrides[position].0) is some(winner)
          and identical(winner.rule, request.overrides[position].1)
      }
    }

    invariant every other: F {
      identical(
        rule_in(winners, other),
        last_rule(request.overrides[..done], other) else @catalog_rule(request.traits, other),
      )
    }

    // Nothing says that such a field is read, so the override could be lost without a word.
    if not @can_override(request, field) { fail :unknown_field(@name, field) }
    winners[field] = Winner { rule, source: :overrides }
  }

  winners
}

// Whether a default or any trait gives the field a rule, or any formula depends on it.
fn Factory.can_override(self, request: Request<F, V>, field: F) -> Bool {
  @defaults.any(pair => pair.0 == field or pair.1.depends_on(field))
    or @traits.any(it => it.rules.any(pair => pair.0 == field or pair.1.depends_on(field)))
    or request.overrides.any(pair => pair.1.depends_on(field))
}

fn Rule.depends_on(self, field: F) -> Bool {
  match self {
    :derived(_, fields) => fields.has(field)
    :inherit(_, some(fallback)) => fallback.depends_on(field)
    else => false
  }
}
