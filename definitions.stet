// The plain data that describes records, and which of its rules wins for each field.

part of factories

// Everything that a session can build.
pub data Catalog<F: Key + Copy + Owned, V: Copy + Owned> { factories: List<Factory<F, V>> }

// How to build one kind of record.
pub data Factory<F: Key + Copy + Owned, V: Copy + Owned> {
  name: Text,
  defaults: List<(F, Rule<F, V>)> = [],
}

// Where a field's content comes from.
pub type Rule<F: Key + Copy + Owned, V: Copy + Owned> = | value(V)

// Asks for one record. Its overrides beat the factory's defaults.
pub data Request<F: Key + Copy + Owned, V: Copy + Owned> {
  factory: Text,
  overrides: List<(F, Rule<F, V>)> = [],
}

// Two factories with one name are refused, since one of them could never be asked for.
fn Catalog.factories_by_name(self) -> Map<Text, Factory<F, V>> fails Refusal<F> {
  var by_name = Map<Text, Factory<F, V>>()
  for factory in @factories {
    if by_name.has(factory.name) { fail :duplicate_factory(factory.name) }
    by_name[factory.name] = factory
  }

  by_name
}

// Chooses one rule for each field. The rules that lose are never run, so they cost nothing.
fn Factory.winning_rules(self, request: Request<F, V>) -> Map<F, Rule<F, V>> fails Refusal<F> {
  var winners = Map<F, Rule<F, V>>()
  for (field, rule) in @defaults { winners[field] = rule }
  for (field, rule) in request.overrides {
    // The assembler wouldn't read such a field, so the override would be lost without a word.
    if not winners.has(field) { fail :unknown_field(@name, field) }
    winners[field] = rule
  }

  winners
}
