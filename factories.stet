// Factories for test data. A test names the few fields that it cares about, and a factory fills in
// the rest.
//
// Throughout, F is your type of field names, V your type of values, and R your type of records.

pub module

part definitions, fields, refusals

// The records that have been built so far, and the catalog that they're built from.
pub type Session<F: Key + Copy + Owned, V: Copy + Owned, R: Copy + Owned> {
  factories: Map<Text, Factory<F, V>>,
  entries: List<Entry<F, V, R>> = [],
}

// A record, with the fields that it was assembled from.
type Entry<F: Key + Copy + Owned, V: Copy + Owned, R: Copy + Owned> {
  contents: Map<F, Content<V>>,
  record: R,
}

// What one request made.
pub data Built<R: Copy + Owned> { record: R }

// Starts a session with no records.
pub fn Session.new(catalog: Catalog<F, V>) -> Session<F, V, R> fails Refusal<F> {
  Session { factories: catalog.factories_by_name() }
}

// How many records have been built.
pub fn Session.size(self) -> Size { @entries.size }

// Every record that has been built, oldest first.
pub fn Session.records(self) -> List<R> { @entries.map(entry => entry.record) }

// Builds a record, and adds it to the session. `assemble` is given the name of a factory and the
// final fields, and makes your record of them. If the build fails, the session is left as it was.
pub fn Session.build<F, V, R, E>(
  edit self,
  request: Request<F, V>,
  assemble: fn(Str, Fields<F, V>) -> R fails E,
) -> Built<R> fails Refusal<F> | E {
  factory = @factories.get(request.factory) else fail Refusal<F>.unknown_factory(request.factory)
  var contents = Map<F, Content<V>>()
  for field, rule in factory.winning_rules(request) {
    match rule {
      :value(value) => contents[field] = :value(value)
    }
  }

  record = assemble(factory.name, Fields { contents })
  @entries.push(Entry { contents, record })
  Built { record }
}
