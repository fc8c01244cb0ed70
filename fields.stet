// How your functions read a record's fields.

part of factories

// What a field holds once its rule has been run.
pub type Content<V: Copy + Owned> = value(V) | one(Ref) | many(List<Ref>)

// A content is made once. The fields that inherit it, the formulas that read it and the copies of
// its session all share it, so its size costs them nothing.
type Stored<V: Copy + Owned> = Frozen<Content<V>>

// The final fields of one record. For a formula, it has only those that were declared as its
// dependencies.
pub type Fields<F: Key + Copy + Owned, V: Copy + Owned, R: Copy + Owned> {
  contents: read Map<F, Stored<V>>,
  // The records that its associations can point to.
  earlier: [Entry<F, V, R>],
}

// What your `derive` is asked to make a value of.
pub type Question<F: Key + Copy + Owned, V: Copy + Owned, R: Copy + Owned> =
  // A counter's name, and its next number.
  | counter(Str, Int)
  // A formula's name, and the fields that its rule depends on.
  | derived(Str, Fields<F, V, R>)

// One of your functions asked for something that its Fields don't hold.
pub type ReadError<F: Key + Copy + Owned> =
  | missing(F)
  | not_a_value(F)
  | not_one_record(F)
  | not_many_records(F)

ReadError<F: Key + Copy + Owned + Shown> is Shown {
  fn text(self) -> Text {
    match self {
      :missing(field) => "{field} isn't set, or isn't among the formula's dependencies"
      :not_a_value(field) => "{field} holds an association, and not a value"
      :not_one_record(field) => "{field} isn't an association with one record"
      :not_many_records(field) => "{field} isn't an association with a list of records"
    }
  }
}

// Returns what a field holds, or none if there's no such field.
pub fn Fields.get(self, field: F) -> read Content<V>? { (try @contents.get(field)).value }

pub fn Fields.value(self, field: F) -> V fails ReadError<F> {
  :value(value) = @content(field) else fail :not_a_value(field)
  value
}

// The reference that an association holds.
pub fn Fields.reference(self, field: F) -> Ref fails ReadError<F> {
  :one(reference) = @content(field) else fail :not_one_record(field)
  reference
}

// The record that an association points to.
pub fn Fields.record(self, field: F) -> R fails ReadError<F> { @entry(@reference(field)).record }

// The fields of the record that an association points to, as in `linked(:customer).value(:name)`.
pub fn Fields.linked(self, field: F) -> Fields<F, V, R> fails ReadError<F> {
  @fields_of(@reference(field))
}

// These three do the same for an association with many records.
pub fn Fields.references(self, field: F) -> [Ref] fails ReadError<F> {
  :many(references) = @content(field) else fail :not_many_records(field)
  references
}

pub fn Fields.records(self, field: F) -> List<R> fails ReadError<F> {
  @references(field).map(reference => @entry(reference).record)
}

pub fn Fields.all_linked(self, field: F) -> List<Fields<F, V, R>> fails ReadError<F> {
  @references(field).map(reference => @fields_of(reference))
}

fn Fields.fields_of(self, reference: Ref) -> Fields<F, V, R> {
  from self

  Fields { contents: @entry(reference).contents, earlier: @earlier }
}

fn Fields.entry(self, reference: Ref) -> read Entry<F, V, R> {
  from self

  @earlier.get(reference.index) else panic("an association points to an earlier record")
}

fn Fields.content(self, field: F) -> read Content<V> fails ReadError<F> {
  @get(field) else fail :missing(field)
}
