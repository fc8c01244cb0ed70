// Factories for test data. A test names the few fields that it cares about, and a factory fills in
// the rest.
//
// Throughout, F is your type of field names, V your type of values, and R your type of records.

pub module

import clock
import graph

part catalogs, counters, definitions, fields, finishing, refusals
part planning, planning/cells, planning/links, planning/ordering
part planning/trail, planning/waiting, planning/winners
part specs/counters, specs/references, specs/rules, specs/sessions, specs/values, specs/winners
part proofs/answers, proofs/batches, proofs/ledgers, proofs/numbers, proofs/plans, proofs/records

// The records that have been built so far, and the catalog that they're built from.
pub type Session<F: Key + Copy + Owned, V: Copy + Owned, R: Copy + Owned> {
  pub readonly name: Text,
  factories: Map<Text, Factory<F, V>>,
  shared_requests: Map<Text, Request<F, V>>,
  entries: List<Entry<F, V, R>> = [],
  // One less than each counter's next number.
  counters: Map<Text, Int> = Map(),
  // Only the counters that have been set have one, so the others cost a build nothing more.
  settings: Map<Text, Setting> = Map(),
  shared_records: Map<Text, Ref> = Map(),
  // What asked for each record. A request that's passed to `build` counts as a fresh link.
  origins: ProofOnly<List<Link<F, V>>> = proof_only([]),
}
  // Every reference points to a record that was built earlier in this session.
  claim all_point_back(@entries)
  claim every _, reference in @shared_records {
    is_entry_before(reference, @entries, @entries.size)
  }
  // Every record has an origin, and a shared record's is its name.
  claim @origins.size == @entries.size
  claim every name, reference in @shared_records { is_shared_as(name, reference, @origins) }
  // A shared record is built once: any that was built for a name is the session's one of that name.
  claim every position, origin in @origins {
    if origin is :shared(name) {
      @shared_records.get(name) is some(reference) and reference.index == position
    }
  }
  // A counter never gives the same number twice, since it remembers each one that it has given.
  claim numbers_are_unique(@entries, @counters, @settings)
  claim every name: Text {
    first_number(@settings, name) <= (@counters.get(name) else 0) + 1
  }

// Points to a record. `index` is its position in `Session.records`, so it can serve as an id.
pub type Ref {
  pub readonly session: Text,
  pub readonly factory: Text,
  pub readonly index: Size,
  // Drawn at random by the build that made the record. A session is a value that can be copied, so
  // two of them may have different records with the same names and position.
  stamp: Int,
}

Ref is Equal

Ref is Shown {
  fn text(self) -> Text { "{@session}/{@factory}#{@index}" }
}

// What one request made.
pub data Built<R: Copy + Owned> {
  record: R,
  reference: Ref,
  // The other records that had to be built for it, oldest first.
  associated: List<R>,
}

// What a list of requests made, in their order, and the session that holds it.
pub data Batch<F: Key + Copy + Owned, V: Copy + Owned, R: Copy + Owned> {
  built: List<Built<R>>,
  session: Session<F, V, R>,
}

// Starts a session with no records. Its name is shown in its references.
pub fn Session.new(name: Str, catalog: Catalog<F, V>) -> Session<F, V, R> fails Refusal<F> {
  // The factories and shared records that the other claims speak of are just the catalog's.
  claim if succeeds {
    result.name == name and result.size() == 0 and result.has_catalog(catalog)
  }

  Session {
    name,
    factories: catalog.factories_by_name(),
    shared_requests: catalog.shared_by_name(),
  }
}

// Copies the session under a new name. The references made so far work in both, and from here on
// each refuses the other's.
pub fn Session.fork(self, name: Str) -> Session<F, V, R> {
  // Only the name differs.
  claim result.name == name and identical(Session { ..result, name: @name }, self)

  // So the fork doesn't give a number again, or build a shared record again.
  claim every counter: Text { result.counter(counter) == @counter(counter) }
  claim every shared: Text { result.shared_record(shared) == @shared_record(shared) }

  Session { ..self, name }
}

// Whether a reference points to a record of this session.
pub fn Session.has(self, reference: Ref) -> Bool {
  reference.index < @entries.size and @entries[reference.index].reference == reference
}

// The record that a reference points to, or none if it isn't one of this session's.
pub fn Session.get(self, reference: Ref) -> read R? {
  if @has(reference) { @entries[reference.index].record } else { none }
}

// The fields that a record was assembled from, or none if it isn't one of this session's.
pub fn Session.fields(self, reference: Ref) -> Fields<F, V, R>? {
  if not @has(reference) { return none }
  Fields { contents: @entries[reference.index].contents, earlier: @entries }
}

// How many records have been built.
pub fn Session.size(self) -> Size { @entries.size }

// Every record that has been built, oldest first.
pub fn Session.records(self) -> List<R> { @entries.map(entry => entry.record) }

// The last number that a counter gave, or 0 if it hasn't been used. If it has been set since, this
// is one less than that setting.
pub fn Session.counter(self, name: Str) -> Int { @counters.get(name) else 0 }

// Sets the number that a counter gives next, from 1 to 10^18. A counter never repeats, so a number
// that it has given is refused, and so is a later build that counts up to one.
pub fn Session.set_counter(edit self, name: Str, next: Int) fails Refusal<F> {
  spec is_in_range = 1 <= next <= 1_000_000_000_000_000_000

  claim if fails { identical(self, old self) }
  claim if succeeds { @counter(name) == next - 1 }

  // Only a number that's out of range or remembered as given is refused.
  claim succeeds == (is_in_range and not has_given(old @counters, old @settings, name, next))
  claim if not is_in_range { fails :counter_out_of_range(name, next) }

  // No record and no other counter changes, and no number is forgotten or counted as given.
  claim identical(self, Session { ..old self, counters: @counters, settings: @settings })
  claim every other: Text {
    other == name or @counter(other) == (old self).counter(other)
  }

  claim every counter: Text, number: Int {
    has_given(@counters, @settings, counter, number)
      == has_given(old @counters, old @settings, counter, number)
  }

  if next < 1 or next > max_setting { fail :counter_out_of_range(name, next) }
  first = @settings.get(name)?.first else 1
  last = @counter(name)
  if first <= next <= last or @gave_before_setting(name, next) { fail :repeated_number(name, next) }

  @settings.get_or_insert(name, Setting {}).restart(last, next)
  @counters[name] = next - 1
}

// The shared record of this name, or none if no build has needed it yet.
pub fn Session.shared_record(self, name: Str) -> Ref? { @shared_records.get(name) }

// Builds a record and its associations, and adds them to the session. If the build fails, the
// session is left as it was.
//
// `derive` computes the values that aren't in the factory. `assemble` is given the name of a
// factory and the final fields, and makes your record of them. Either may fail in its own way.
pub fn Session.build<F, V, R, E>(
  edit self,
  request: Request<F, V>,
  derive: fn(Question<F, V, R>) -> V fails E,
  assemble: fn(Str, Fields<F, V, R>) -> R fails E,
) -> Built<R> fails Refusal<F> | E uses Random {
  claim if fails { identical(self, old self) }

  // An override of any kind wins, even inside an association's request. After it come the traits,
  // and then the defaults. An inherited field holds what the finished parent does.
  claim if succeeds {
    @fulfills(request, result) and @follows_rules_from(old @size())
  }

  // A value or an existing record that you set is what you get. This follows from the claim above,
  // but doesn't use `rule_for`, `in_effect` or `is_followed`. So it stops being proved if a slip in
  // one of those lets an override be lost.
  claim if succeeds {
    request.overrides_are_met(@entries[result.reference.index].contents)
  }

  // A child never disagrees with its parent. This doesn't use `in_effect`, so it also checks that.
  claim if succeeds {
    every position in old @size()..@size() { @agrees_with_parent(position) }
  }

  // Derived fields, and your record itself, are made from final values.
  claim if succeeds { @uses_final_values_from(old @size(), derive, assemble) }

  // No spare record is built. Each one but the last is held by a field of a later one, and so by a
  // rule that won.
  claim if succeeds {
    every position in old @size()..result.reference.index { is_associated(@entries, position) }
  }

  // Its numbers come after what each counter read before it, and so from any setting on.
  claim if succeeds { @counts_on_from(old self) }

  // An unknown trait is refused.
  claim if (old self).lacks_a_trait(request) { fails :unknown_trait(_, _) }

  // A build only adds records, and the last of them is the one that was asked for.
  claim @continues(old self)
  claim if succeeds {
    @has(result.reference)
      and result.reference.factory == request.factory
      and old @entries.size <= result.reference.index == @entries.size - 1
      and identical(result.record, @entries[result.reference.index].record)
  }

  claim if succeeds {
    identical(result.associated, @entries[old @size()..@size() - 1].map(entry => entry.record))
  }

  var plan = Plan<F, V>.after(self)
  reference = plan.add_request(self, request)
  additions = plan.into_additions()
  start = @entries.size
  prove additions.suit(self) and additions.ledger.start == start
  @add(additions, derive, assemble)
  proof {
    request_is_fulfilled(self, additions, request, reference)
    overrides_follow(self, request, reference.index, start)
  }

  @built_from(start, reference)
}

// Builds several requests, all or none, and adds them to the session. If any of them fails, the
// session is left as it was. Its cost doesn't depend on what the session already holds.
pub fn Session.build_batch<F, V, R, E>(
  edit self,
  requests: [Request<F, V>],
  derive: fn(Question<F, V, R>) -> V fails E,
  assemble: fn(Str, Fields<F, V, R>) -> R fails E,
) -> List<Built<R>> fails Refusal<F> | E uses Random {
  claim if fails { identical(self, old self) }

  // There's one result for each request, in order.
  claim if succeeds { @fulfills_all(requests, result, old @size()) }

  // The rest are `build`'s claims about the records that it adds. Unlike those, they say nothing of
  // `associated`, or of which refusal an unknown trait gets.
  claim @continues(old self)
  claim if succeeds { @follows_rules_from(old @size()) }
  claim if succeeds {
    every position in old @size()..@size() { @agrees_with_parent(position) }
  }

  claim if succeeds { @uses_final_values_from(old @size(), derive, assemble) }
  claim if succeeds { @has_no_spare_from(old @size(), result) }
  claim if succeeds { @counts_on_from(old self) }
  claim if any request in requests { (old self).lacks_a_trait(request) } { fails }

  var plan = Plan<F, V>.after(self)
  references = plan.add_requests(self, requests)
  additions = plan.into_additions()
  var start = @entries.size
  prove additions.suit(self) and additions.ledger.start == start
  @add(additions, derive, assemble)

  var built = List<Built<R>>()
  for done, reference in references {
    // Each result so far has its request's reference and record.
    invariant @holds_all(references[..done], built)

    built.push(@built_from(start, reference))
    start = reference.index + 1
  }

  proof batch_is_fulfilled(self, additions, requests, references, built)
  built
}

// Builds several requests, all or none, and returns their records with an updated session. The one
// that you pass is never changed, so all of it is copied if you use it again, even just after a
// failure. `build_batch` copies none of it.
pub fn build_all<F: Key + Copy + Owned, V: Copy + Owned, R: Copy + Owned, E>(
  take session: Session<F, V, R>,
  requests: [Request<F, V>],
  derive: fn(Question<F, V, R>) -> V fails E,
  assemble: fn(Str, Fields<F, V, R>) -> R fails E,
) -> Batch<F, V, R> fails Refusal<F> | E uses Random {
  spec start = (old session).size()

  // There's one result for each request, in order.
  claim if succeeds { result.session.fulfills_all(requests, result.built, start) }

  // The rest are like `build_batch`'s, with two left out. `agrees_with_parent` follows from
  // `follows_rules_from`. There's no `counts_on_from`, so it's only tested that this follows a
  // counter's setting.
  claim if succeeds { result.session.continues(old session) }
  claim if succeeds { result.session.follows_rules_from(start) }
  claim if succeeds {
    result.session.uses_final_values_from(start, derive, assemble)
  }

  claim if succeeds { result.session.has_no_spare_from(start, result.built) }
  claim if any request in requests { (old session).lacks_a_trait(request) } { fails }

  var updated = session, built = List<Built<R>>()
  for done, request in requests {
    // What each build claims of its own records holds of the batch so far.
    invariant updated.follows_rules_from(start) and updated.has_no_spare_from(start, built)

    spec before = updated
    next = updated.build(request, derive, assemble)
    proof {
      results_add_up(before, updated, requests[..done], request, built, next, start)
      rules_add_up(before, updated, start)
    }

    built.push(next)
  }

  Batch { built, session: updated }
}
