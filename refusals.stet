// Why a catalog or a build is refused.

part of factories

pub type Refusal<F: Key + Copy + Owned> =
  | duplicate_factory(Text)
  // A factory, and a name that two of its traits have.
  | duplicate_trait(Text, Text)
  | unknown_factory(Text)
  // A factory, and a trait that it doesn't have.
  | unknown_trait(Text, Text)
  // A factory, and an overridden field that it doesn't have.
  | unknown_field(Text, F)
