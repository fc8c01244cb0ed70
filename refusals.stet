// Why a catalog, a build or a counter's setting is refused.

part of factories

pub type Refusal<F: Key + Copy + Owned> =
  | duplicate_factory(Text)
  // A factory, and a name that two of its traits have.
  | duplicate_trait(Text, Text)
  | duplicate_shared(Text)
  | unknown_factory(Text)
  | unknown_shared(Text)
  // A factory, and a trait that it doesn't have.
  | unknown_trait(Text, Text)
  // A factory, and an overridden field that it has no rule for and that no formula depends on.
  | unknown_field(Text, F)
  // A factory, a derived field, and a dependency of it that has no rule in this build.
  | missing_dependency(Text, F, F)
  // A factory, and fields that each depend on the next. The last depends on the first.
  | derivation_cycle(Text, List<F>)
  // A reference to a record that this session hasn't built.
  | dangling_reference(Ref)
  // Associations that each lead to the next. The last leads back to the first.
  | association_cycle(List<Hop<F>>)
  // A factory, a field with no fallback left, and the field that it sought in a parent.
  | nothing_to_inherit(Text, F, F)
  // Factories and fields that each wait for the next. The last waits for the first.
  | inheritance_cycle(List<(Text, F)>)
  // A counter, and a number that it can't be set to.
  | counter_out_of_range(Text, Int)
  // A counter, and a number that it has given and would have to give again.
  | repeated_number(Text, Int)

// An association, by where it's written in the catalog.
pub type Hop<F: Key + Copy + Owned> =
  // A factory, and a field.
  | by_default(Text, F)
  // A factory, a trait and a field.
  | by_trait(Text, Text, F)
  // A shared record's name.
  | by_sharing(Text)

Refusal<F: Key + Copy + Owned + Shown> is Shown {
  fn text(self) -> Text {
    match self {
      :duplicate_factory(name) => "two factories are named {name}"
      :duplicate_trait(factory, name) => "two traits of {factory} are named {name}"
      :duplicate_shared(name) => "two shared records are named {name}"
      :unknown_factory(name) => "no factory is named {name}"
      :unknown_shared(name) => "no shared record is named {name}"
      :unknown_trait(factory, name) => "{factory} has no trait named {name}"
      :unknown_field(factory, field) => "{factory} has no field {field} to override"
      :missing_dependency(factory, field, dependency) =>
        "{factory}.{field} depends on {dependency}, which nothing sets"
      :derivation_cycle(factory, fields) => "fields of {factory} form a cycle: {cycle_text(fields)}"
      :dangling_reference(reference) => "{reference} isn't a record of this session"
      :association_cycle(hops) => "associations form a cycle: {cycle_text(hops)}"
      :nothing_to_inherit(factory, field, sought) =>
        "{factory}.{field} has no parent with a field {sought} to inherit, and no fallback"
      :inheritance_cycle(fields) => {
        names = fields.map(((factory, field)) => "{factory}.{field}")
        "inheriting forms a cycle: {cycle_text(names)}"
      }
      :counter_out_of_range(name, number) =>
        "counter {name} can't be set to {number}, which isn't from 1 to {max_setting}"
      :repeated_number(name, number) => "counter {name} has already given {number}"
    }
  }
}

Hop<F: Key + Copy + Owned + Shown> is Shown {
  fn text(self) -> Text {
    match self {
      :by_default(factory, field) => "{factory}.{field}"
      :by_trait(factory, name, field) => "{factory}.{field} (trait {name})"
      :by_sharing(name) => "shared {name}"
    }
  }
}

// Lists a cycle's members, and then its first one again.
fn cycle_text<T: Shown>(members: [T]) -> Text {
  names = members.map(member => "{member}")
  (names + names.first_items(1)).join(" -> ")
}
