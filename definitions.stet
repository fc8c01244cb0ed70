// The plain data that you write to describe records, and to ask for them.

part of factories

// Everything that a session can build.
pub data Catalog<F: Key + Copy + Owned, V: Copy + Owned> {
  factories: List<Factory<F, V>>,
  // The name of each shared record, and how to build it. Defining it here, and not where it's used,
  // means that two users of it can't ask for different things.
  shared: List<(Text, Request<F, V>)> = [],
}

// How to build one kind of record.
pub data Factory<F: Key + Copy + Owned, V: Copy + Owned> {
  name: Text,
  defaults: List<(F, Rule<F, V>)> = [],
  traits: List<Trait<F, V>> = [],
}

// A named bundle of rules that a request can ask for. It may add fields that have no default.
pub data Trait<F: Key + Copy + Owned, V: Copy + Owned> { name: Text, rules: List<(F, Rule<F, V>)> }

// Where a field's content comes from.
pub type Rule<F: Key + Copy + Owned, V: Copy + Owned> =
  | value(V)
  // The next number of the counter with this name, which your `derive` turns into a value. Counters
  // start at 1 unless they're set, and all of a session's fields that name the same one draw from
  // it.
  | counter(Text)
  // The name of a formula that your `derive` knows, and the fields that it depends on.
  | derived(Text, List<F>)
  // An association with another record.
  | one(Link<F, V>)
  // An association with a list of records, such as an invoice's lines.
  | many(List<Link<F, V>>)
  // A field of the record whose fresh association builds this one, and the rule to fall back on if
  // there's no such record or it lacks that field.
  | inherit(F, Rule<F, V>?)

// Which record an association points to.
pub type Link<F: Key + Copy + Owned, V: Copy + Owned> =
  // A new one, each time that the rule is used.
  | fresh(Request<F, V>)
  // The catalog's shared record of this name, which is built when it's first needed.
  | shared(Text)
  // One that this session has already built.
  | existing(Ref)

// Asks for one record. Its traits beat the factory's defaults, a later trait beats an earlier one,
// and its overrides beat them all.
pub data Request<F: Key + Copy + Owned, V: Copy + Owned> {
  factory: Text,
  traits: List<Text> = [],
  overrides: List<(F, Rule<F, V>)> = [],
}
