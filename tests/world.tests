// The types that the tests bring to the package. A record just lists what it was assembled from.
import factories { Catalog, Content, Factory, Fields, Question, Ref, Request, Rule, Session }

pub type Field = id | name | price | tax | total | owner | parts
pub data Row { factory: Text, contents: Map<Field, Content<Int>> }
pub type World = Session<Field, Int, Row>

pub fn world_of(factories: List<Factory<Field, Int>>) -> World {
  World.new("test", Catalog { factories })
}

// "sum" adds up the values that it can see, and any other formula doubles the price.
pub fn derive(question: Question<Field, Int, Row>) -> Int {
  match question {
    :counter(_, number) => number
    :derived("sum", inputs) =>
      Field.all.sum(field => if inputs.get(field) is some(:value(n)) { n } else { 0 })
    :derived(_, inputs) => 2 * inputs.value(:price)
  }
}

pub fn assemble(factory: Str, fields: Fields<Field, Int, Row>) -> Row {
  var contents = Map<Field, Content<Int>>()
  for field in Field.all {
    if fields.get(field) is some(content) { contents[field] = content }
  }

  Row { factory, contents }
}

pub fn make(edit world: World, request: Request<Field, Int>) -> Row {
  world.build(request, derive, assemble).record
}

pub fn make_ref(edit world: World, request: Request<Field, Int>) -> Ref {
  world.build(request, derive, assemble).reference
}

// An association with a new record.
pub fn fresh(factory: Str, traits: List<Text> = []) -> Rule<Field, Int> {
  :one(:fresh(Request { factory, traits }))
}

pub fn Row.value(self, field: Field) -> Int? {
  :value(value) = try @contents.get(field) else return none
  value
}

pub fn Row.link(self, field: Field) -> Ref? {
  :one(reference) = try @contents.get(field) else return none
  reference
}
