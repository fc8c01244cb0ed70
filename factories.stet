// Factories for test data. A test names the few fields that it cares about, and a factory fills in
// the rest.
//
// Throughout, F is your type of field names, V your type of values, and R your type of records.

pub module

import graph

part definitions, fields, planning, refusals

// The records that have been built so far, and the catalog that they're built from.
pub type Session<F: Key + Copy + Owned, V: Copy + Owned, R: Copy + Owned> {
  factories: Map<Text, Factory<F, V>>,
  entries: List<Entry<F, V, R>> = [],
  counters: Map<Text, Int> = Map(),
}

// A record, with the fields that it was assembled from.
type Entry<F: Key + Copy + Owned, V: Copy + Owned, R: Copy + Owned> {
  contents: Map<F, Content<V>>,
  record: R,
}

// What one request made.
pub data Built<R: Copy + Owned> { record: R }

// Starts a session with no records.
pub fn Session.new(catalog: Catalog<F, V>) -> Session<F, V, R> fails Refusal<F> {
  Session { factories: catalog.factories_by_name() }
}

// How many records have been built.
pub fn Session.size(self) -> Size { @entries.size }

// Every record that has been built, oldest first.
pub fn Session.records(self) -> List<R> { @entries.map(entry => entry.record) }

// The last number that a counter gave, or 0 if it hasn't been used.
pub fn Session.counter(self, name: Str) -> Int { @counters.get(name) else 0 }

// Builds a record, and adds it to the session. If the build fails, the session is left as it was.
//
// `derive` computes the values that aren't in the factory. `assemble` is given the name of a
// factory and the final fields, and makes your record of them. Either may fail in its own way.
pub fn Session.build<F, V, R, E>(
  edit self,
  request: Request<F, V>,
  derive: fn(Question<F, V>) -> V fails E,
  assemble: fn(Str, Fields<F, V>) -> R fails E,
) -> Built<R> fails Refusal<F> | E {
  var plan = Plan<F, V> {}
  draft = plan.draft(self, request)
  entry = finish(draft, derive, assemble)

  // Nothing can fail from here on.
  for name, number in plan.counters { @counters[name] = number }
  @entries.push(entry)
  Built { record: entry.record }
}

// Computes the fields that a draft lacks, and assembles its record.
fn finish<F: Key + Copy + Owned, V: Copy + Owned, R: Copy + Owned, E>(
  draft: Draft<F, V>,
  derive: fn(Question<F, V>) -> V fails E,
  assemble: fn(Str, Fields<F, V>) -> R fails E,
) -> Entry<F, V, R> fails E {
  var contents = draft.contents
  for (field, step) in draft.steps {
    value = match step {
      :counter(name, number) => derive(:counter(name, number))
      :derived(formula, dependencies) => {
        // A formula sees only what it declared, or its answer could depend on the order of fields.
        inputs = Map.of(dependencies, input => (input, contents[input]))
        derive(:derived(formula, Fields { contents: inputs }))
      }
    }

    contents[field] = :value(value)
  }

  record = assemble(draft.factory, Fields { contents })
  Entry { contents, record }
}
