// Why a catalog or a build is refused.

part of factories

pub type Refusal<F: Key + Copy + Owned> =
  | duplicate_factory(Text)
  // A factory, and a name that two of its traits have.
  | duplicate_trait(Text, Text)
  | duplicate_shared(Text)
  | unknown_factory(Text)
  | unknown_shared(Text)
  // A factory, and a trait that it doesn't have.
  | unknown_trait(Text, Text)
  // A factory, and an overridden field that it doesn't have.
  | unknown_field(Text, F)
  // A factory, a derived field, and a dependency of it that has no rule in this build.
  | missing_dependency(Text, F, F)
  // A factory, and fields that each depend on the next. The last depends on the first.
  | derivation_cycle(Text, List<F>)
  // A reference to a record that this session hasn't built.
  | dangling_reference(Ref)
  // Associations that each lead to the next. The last leads back to the first.
  | association_cycle(List<Hop<F>>)

// An association, by where it's written in the catalog.
pub type Hop<F: Key + Copy + Owned> =
  // A factory, and a field.
  | by_default(Text, F)
  // A factory, a trait and a field.
  | by_trait(Text, Text, F)
  // A shared record's name.
  | by_sharing(Text)
