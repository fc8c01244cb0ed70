// Goes on after each of many batches that may fail. None may get slower as the session grows, or
// this wouldn't finish in its script's time.
import factories { Catalog, Factory, Fields, Question, Request, Session, build_all }

type Field = id | customer
type Shop = Session<Field, Int, Int>

const batches = 100_000

fn derive(question: Question<Field, Int, Int>) -> Int {
  if question is :counter(_, number) { number } else { 0 }
}

fn assemble(_factory: Str, fields: Fields<Field, Int, Int>) -> Int { fields.value(:id) }

// Returns whether the batch was built.
fn try_batch(edit session: Shop, requests: [Request<Field, Int>]) -> Bool {
  batch = build_all(session, requests, derive, assemble) catch _ { return false }
  session = batch.session
  true
}

fn refuse_every_tenth() {
  var session = Shop.new("shop", Catalog {
    factories: [Factory { name: "customer", defaults: [(:id, :counter("customers"))] }],
  })

  var refused = 0
  for turn in 1..=batches {
    first = Request<Field, Int> { factory: "customer" }
    second = Request { ..first, traits: if turn % 10 == 0 { ["unknown"] } else { [] } }
    if not try_batch(edit session, [first, second]) { refused += 1 }
  }

  if refused != 10_000 { panic("{refused} batches were refused") }
  if session.records() != List.filled_by(180_000, i => i + 1) { panic("the ids are wrong") }
}

fn main() { refuse_every_tenth() }
