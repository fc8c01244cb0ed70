import clock { FakeRandom }
import factories { Factory, Ref, Request, build_all }
import ./world { Field, World, assemble, derive, make, make_ref, world_of }

fn shop() -> World {
  world_of([
    Factory { name: "person", defaults: [(:name, :value(7))] },
    Factory { name: "item", defaults: [(:id, :counter("items")), (:owner, :value(0))] },
  ])
}

fn item_of(owner: Ref) -> Request<Field, Int> {
  Request { factory: "item", overrides: [(:owner, :one(:existing(owner)))] }
}

test "a record can point to an earlier one" {
  var world = shop()
  ann = make_ref(edit world, Request { factory: "person" })
  item = make_ref(edit world, item_of(ann))
  expect world.get(item)?.link(:owner) == ann and world.size() == 2

  fields = world.fields(item) else panic("it was just built")
  expect fields.reference(:owner) == ann and world.get(ann) == fields.record(:owner)
  expect fields.value(:owner) fails :not_a_value(:owner)
  expect fields.record(:id) fails :not_one_record(:id)
}

test "a formula can read through an association" {
  var world = shop()
  ann = make_ref(edit world, Request { factory: "person" })
  var request = item_of(ann)
  request.overrides.push((:id, :derived("owner's name", [:owner])))
  item = world.build(request, question => {
    :derived(_, inputs) = question else panic("the counter is overridden")
    inputs.linked(:owner).value(:name)
  }, assemble)

  expect item.record.value(:id) == 7
}

test "a reference to a record that isn't there is refused" {
  var world = shop(), later = shop()
  ann = make_ref(edit later, Request { factory: "person" })
  expect make(edit world, item_of(ann)) fails :dangling_reference(_)
  expect world.size() == 0 and world.counter("items") == 0

  // Another kind of record now has that position.
  _ = make(edit world, Request { factory: "item" })
  expect make(edit world, item_of(ann)) fails :dangling_reference(_)
  expect world.get(ann) is none and world.fields(ann) is none
}

test "a fork keeps the references made so far, and refuses later ones of the same shape" {
  var world = shop()
  ann = make_ref(edit world, Request { factory: "person" })
  var other = world.fork("other")
  bo = make_ref(edit world, Request { factory: "person" })
  cy = make_ref(edit other, Request { factory: "person" })
  expect bo.index == cy.index
  expect make(edit other, item_of(ann)).link(:owner) == ann
  expect make(edit other, item_of(bo)) fails :dangling_reference(_)
  expect make(edit world, item_of(cy)) fails :dangling_reference(_)
}

// Builds with the same stamp each time, as a user's fake of Random might.
fn make_alike(edit world: World, request: Request<Field, Int>) -> Ref {
  with Random = FakeRandom.new() { make_ref(edit world, request) }
}

test "if stamps repeat, a reference's session and factory still have to match" {
  var world = shop(), twin = shop(), other = shop().fork("other")
  ann = make_alike(edit world, Request { factory: "person" })
  _ = make_alike(edit twin, Request { factory: "item" })
  _ = make_alike(edit other, Request { factory: "person" })
  expect not twin.has(ann) and not other.has(ann)
}

test "a reference is refused even if the same build would make a record that matches it" {
  var world = shop(), later = shop()
  ann = make_alike(edit later, Request { factory: "person" })
  expect make_alike(edit world, Request {
    factory: "item",
    overrides: [(:owner, :many([:fresh(Request { factory: "person" }), :existing(ann)]))],
  }) fails :dangling_reference(_)
}

test "two batches from one session refuse each other's references" {
  world = shop()
  ann = Request<Field, Int> { factory: "person", overrides: [(:name, :value(1))] }
  bo = Request<Field, Int> { factory: "person", overrides: [(:name, :value(2))] }
  anns = build_all(world, [ann], derive, assemble).built[0].reference
  var with_bo = build_all(world, [bo], derive, assemble).session
  expect make(edit with_bo, item_of(anns)) fails :dangling_reference(_)
  expect with_bo.get(anns) is none and with_bo.size() == 1
}
