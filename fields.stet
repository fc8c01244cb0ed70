// How your functions read a record's fields.

part of factories

// What a field holds once its rule has been run.
pub type Content<V: Copy + Owned> = | value(V)

// The final fields of one record. For a formula, it has only those that were declared as its
// dependencies.
pub type Fields<F: Key + Copy + Owned, V: Copy + Owned> { contents: read Map<F, Content<V>> }

// What your `derive` is asked to make a value of.
pub type Question<F: Key + Copy + Owned, V: Copy + Owned> =
  // A counter's name, and its next number.
  | counter(Str, Int)
  // A formula's name, and the fields that its rule depends on.
  | derived(Str, Fields<F, V>)

// One of your functions asked for something that its Fields don't hold.
pub type ReadError<F: Key + Copy + Owned> = | missing(F)

// Returns what a field holds, or none if there's no such field.
pub fn Fields.get(self, field: F) -> read Content<V>? { @contents.get(field) }

pub fn Fields.value(self, field: F) -> V fails ReadError<F> {
  :value(value) = @content(field)
  value
}

fn Fields.content(self, field: F) -> read Content<V> fails ReadError<F> {
  @get(field) else fail :missing(field)
}
