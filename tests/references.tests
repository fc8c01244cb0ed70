import clock { FakeRandom }
import factories { Catalog, Factory, Ref, Request, build_all }
import ./world { Field, World, assemble, derive, make, make_ref, world_of }

fn shop() -> World {
  world_of([
    Factory { name: "person", defaults: [(:name, :value(7))] },
    Factory { name: "item", defaults: [(:id, :counter("items")), (:owner, :value(0))] },
  ])
}

fn item_of(owner: Ref) -> Request<Field, Int> {
  Request { factory: "item", overrides: [(:owner, :one(:existing(owner)))] }
}

test "a record can point to an earlier one" {
  var world = shop()
  ann = make_ref(edit world, Request { factory: "person" })
  item = make_ref(edit world, item_of(ann))
  expect world.get(item)?.link(:owner) == ann and world.size() == 2

  fields = world.fields(item) else panic("it was just built")
  expect fields.reference(:owner) == ann and world.get(ann) == fields.record(:owner)
  expect fields.value(:owner) fails :not_a_value(:owner)
  expect fields.record(:id) fails :not_one_record(:id)
}

test "a formula can read through an association" {
  var world = shop()
  ann = make_ref(edit world, Request { factory: "person" })
  var request = item_of(ann)
  request.overrides.push((:id, :derived("owner's name", [:owner])))
  item = world.build(request, question => {
    :derived(_, inputs) = question else panic("the counter is overridden")
    inputs.linked(:owner).value(:name)
  }, assemble)

  expect item.record.value(:id) == 7
}

test "a reference to a record that isn't there is refused" {
  var world = shop(), later = shop()
  ann = make_ref(edit later, Request { factory: "person" })
  expect make(edit world, item_of(ann)) fails :dangling_reference(_)
  expect world.size() == 0 and world.counter("items") == 0

  // Another kind of record now has that position.
  _ = make(edit world, Request { factory: "item" })
  expect make(edit world, item_of(ann)) fails :dangling_reference(_)
  expect world.get(ann) is none and world.fields(ann) is none
}

test "a fork keeps the references made so far, and refuses later ones of the same shape" {
  var world = shop()
  ann = make_ref(edit world, Request { factory: "person" })
  var other = world.fork("other")
  bo = make_ref(edit world, Request { factory: "person" })
  cy = make_ref(edit other, Request { factory: "person" })
  expect bo.index == cy.index
  expect make(edit other, item_of(ann)).link(:owner) == ann
  expect make(edit other, item_of(bo)) fails :dangling_reference(_)
  expect make(edit world, item_of(cy)) fails :dangling_reference(_)
}

// Builds with the same stamp each time, as a user's fake of Random might.
fn make_alike(edit world: World, request: Request<Field, Int>) -> Ref {
  with Random = FakeRandom.new() { make_ref(edit world, request) }
}

test "if stamps repeat, a reference's session and factory still have to match" {
  var world = shop(), twin = shop(), other = shop().fork("other")
  ann = make_alike(edit world, Request { factory: "person" })
  _ = make_alike(edit twin, Request { factory: "item" })
  _ = make_alike(edit other, Request { factory: "person" })
  expect not twin.has(ann) and not other.has(ann)
}

test "a reference is refused even if the same build would make a record that matches it" {
  var world = shop(), later = shop()
  ann = make_alike(edit later, Request { factory: "person" })
  expect make_alike(edit world, Request {
    factory: "item",
    overrides: [(:owner, :many([:fresh(Request { factory: "person" }), :existing(ann)]))],
  }) fails :dangling_reference(_)
}

test "two batches from one session refuse each other's references" {
  world = shop()
  ann = Request<Field, Int> { factory: "person", overrides: [(:name, :value(1))] }
  bo = Request<Field, Int> { factory: "person", overrides: [(:name, :value(2))] }
  anns = build_all(world, [ann], derive, assemble).built[0].reference
  var with_bo = build_all(world, [bo], derive, assemble).session
  expect make(edit with_bo, item_of(anns)) fails :dangling_reference(_)
  expect with_bo.get(anns) is none and with_bo.size() == 1
}

type Name = north | south

// Each u8 picks one of the sessions so far. No step drops a session, so a batch keeps its source.
type Step = start(Name) | duplicate(u8) | fork(u8, Name) | build(u8) | batch(u8)

// Each reference is tried in each session, so a long list would be slow.
type Steps = List<Step> where it.size <= 32

// Every person has a different id, which is their position in `people`.
type Family { worlds: List<World> = [], people: List<Ref> = [] }

fn Family.start(edit self, name: Name) {
  @worlds.push(World.new(name.name, Catalog {
    factories: [
      Factory { name: "person", defaults: [(:id, :value(0))] },
      Factory { name: "item", defaults: [(:owner, :value(0))] },
    ],
  }))
}

fn Family.run(edit self, step: Step) {
  count = @worlds.size
  person = Request<Field, Int> { factory: "person", overrides: [(:id, :value(@people.size))] }
  match step {
    :start(name) => @start(name)
    :duplicate(pick) => @worlds.push(@worlds[pick % count])
    :fork(pick, name) => @worlds.push(@worlds[pick % count].fork(name.name))
    :build(pick) => @people.push(make_ref(edit @worlds[pick % count], person))
    :batch(pick) => {
      batch = build_all(@worlds[pick % count], [person], derive, assemble)
      @people.push(batch.built[0].reference)
      @worlds.push(batch.session)
    }
  }
}

fn expect_own_record_or_none(world: World, reference: Ref, id: Int) {
  own = world.records().first_where(row => row.value(:id) == id)
  expect world.has(reference) == (own is not none)
  expect world.get(reference) == own
  expect world.fields(reference).map(it => assemble("person", it)) == own

  var scratch = copy world
  item = Request<Field, Int> { factory: "item", overrides: [(:owner, :one(:existing(reference)))] }
  if own is none {
    expect make(edit scratch, item) fails :dangling_reference(_)
  } else {
    built = make_ref(edit scratch, item)
    expect (scratch.fields(built) else panic("it was just built")).record(:owner) == own
  }
}

// However sessions were made or named, a reference finds the record that it was made for, or none.
test "a reference works in just the sessions that hold its record" (steps: Steps) {
  var family = Family {}
  family.start(:north)
  for step in steps { family.run(step) }
  for world in family.worlds {
    for id, reference in family.people { expect_own_record_or_none(world, reference, id) }
  }
}

// A test that has a parameter is also given generated random numbers, which tend to repeat.
test "copies of a session never make the same reference, even in a generated test" (name: Name) {
  var family = Family {}
  family.start(name)
  for _ in 0..100 { family.run(:batch(0)) }
  expect Set.of(family.people).size == 100
}
