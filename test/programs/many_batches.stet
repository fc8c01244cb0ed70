// Goes on after each of many batches that may fail. None may get slower as the session grows, or
// this wouldn't finish in its script's time.
import factories { Catalog, Factory, Fields, Question, Request, Session }

type Field = id | customer
type Shop = Session<Field, Int, Int>

type Ending = built | refused | derive_fails | assemble_fails
type Mishap {}

const batches = 100_000

fn derive(question: Question<Field, Int, Int>) -> Int {
  if question is :counter(_, number) { number } else { fail Mishap {} }
}

fn assemble(_factory: Str, fields: Fields<Field, Int, Int>) -> Int { fields.value(:id) }

// Returns whether the batch was built.
fn try_batch(edit session: Shop, requests: [Request<Field, Int>]) -> Bool {
  _ = session.build_batch(requests, derive, assemble) catch _ { return false }
  true
}

fn refuse_every_tenth() {
  var session = Shop.new("shop", Catalog {
    factories: [Factory { name: "customer", defaults: [(:id, :counter("customers"))] }],
  })

  var refused = 0
  for turn in 1..=batches {
    first = Request<Field, Int> { factory: "customer" }
    second = Request { ..first, traits: if turn % 10 == 0 { ["unknown"] } else { [] } }
    if not try_batch(edit session, [first, second]) { refused += 1 }
  }

  if refused != 10_000 { panic("{refused} batches were refused") }
  if session.records() != List.filled_by(180_000, i => i + 1) { panic("the ids are wrong") }
}

// Each part of the session grows: its records, shared records, counters and settings. Its catalog
// is large too.
fn end_in_every_way() {
  var session = Shop.new("shop", Catalog {
    factories: List.filled_by(batches, turn => Factory {
      name: "{turn}",
      defaults: [(:id, :counter("{turn}")), (:customer, :one(:shared("{turn}")))],
    }),
    shared: List.filled_by(
      batches,
      turn => ("{turn}", Request { factory: "{turn}", overrides: [(:customer, :value(0))] }),
    ),
  })

  for turn in 0..batches {
    name = "{turn}"
    ending = Ending.all[turn % 4]
    first = Request<Field, Int> { factory: name }
    second = match ending {
      :built => first
      :refused => Request { ..first, traits: ["unknown"] }
      :derive_fails => Request { ..first, overrides: [(:id, :derived("unknown", []))] }
      :assemble_fails => Request { ..first, overrides: [(:id, :many([]))] }
    }

    session.set_counter(name, 101)
    is_built = try_batch(edit session, [first, second])
    if is_built != (ending is :built)
        or is_built != (session.shared_record(name) is not none)
        or session.counter(name) != (if is_built { 103 } else { 100 })
        or session.size() != 3 * (turn / 4 + 1) {
      panic("batch {turn} should have ended as {ending}")
    }
  }
}

fn main() {
  end_in_every_way()
  refuse_every_tenth()
}
