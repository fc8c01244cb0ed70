// The types and helpers that the tests share.
import factories { Catalog, Content, Factory, Fields, Question, Ref, Request, Rule, Session }

pub type Field = id | name | price | tax | total | owner | parts
pub type World = Session<Field, Int, Row>

// A record just lists what it was assembled from.
pub data Row<F: Key + Copy + Owned = Field, V: Copy + Owned = Int> {
  factory: Text,
  contents: Map<F, Content<V>>,
}

// How a test's own `derive` or `assemble` fails.
pub data Mishap {}

// A type of field names that `assemble` can go through.
pub trait Listed { names() -> List<Self> }

pub Field is Listed {
  fn names() -> List<Field> { copy Field.all }
}

pub fn world_of(factories: List<Factory<Field, Int>>) -> World {
  World.new("test", Catalog { factories })
}

// "sum" adds up the values that it can see, and any other formula doubles the price.
pub fn derive(question: Question<Field, Int, Row>) -> Int {
  match question {
    :counter(_, number) => number
    :derived("sum", inputs) =>
      Field.all.sum(field => if inputs.get(field) is some(:value(n)) { n } else { 0 })
    :derived(_, inputs) => 2 * inputs.value(:price)
  }
}

pub fn assemble<F: Listed + Key + Copy + Owned, V: Copy + Owned>(
  factory: Str,
  fields: Fields<F, V, Row<F, V>>,
) -> Row<F, V> {
  var contents = Map<F, Content<V>>()
  for field in F.names() {
    if fields.get(field) is some(content) { contents[field] = content }
  }

  Row { factory, contents }
}

pub fn make(edit world: World, request: Request<Field, Int>) -> Row {
  world.build(request, derive, assemble).record
}

pub fn make_ref(edit world: World, request: Request<Field, Int>) -> Ref {
  world.build(request, derive, assemble).reference
}

// An association with a new record.
pub fn fresh(factory: Str, traits: List<Text> = []) -> Rule<Field, Int> {
  :one(:fresh(Request { factory, traits }))
}

pub fn Row.value(self, field: F) -> V? {
  :value(value) = try @contents.get(field) else return none
  value
}

pub fn Row.link(self, field: F) -> Ref? {
  :one(reference) = try @contents.get(field) else return none
  reference
}
