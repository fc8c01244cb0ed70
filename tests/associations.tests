import factories { Factory, Request }
import ./world { Field, Mishap, World, assemble, derive, fresh, make, make_ref, world_of }

fn shop() -> World {
  world_of([
    Factory { name: "person", defaults: [(:id, :counter("people"))] },
    Factory { name: "item", defaults: [(:id, :counter("items")), (:owner, fresh("person"))] },
    Factory {
      name: "box",
      defaults: [
        (:parts, :many([:fresh(Request { factory: "item" }), :fresh(Request { factory: "item" })])),
      ],
    },
  ])
}

test "a fresh association is built first, and anew each time" {
  var world = shop()
  first = world.build(Request { factory: "item" }, derive, assemble)
  second = world.build(Request { factory: "item" }, derive, assemble)
  expect world.records().map(row => row.factory) == ["person", "item", "person", "item"]
  expect first.record.link(:owner)?.index == 0 and second.record.link(:owner)?.index == 2
  expect second.associated == [world.records()[2]] and second.reference.index == 3
}

test "overriding an association builds no spare record" {
  var world = shop()
  ann = make_ref(edit world, Request { factory: "person" })
  _ = make(edit world, Request { factory: "item", overrides: [(:owner, :one(:existing(ann)))] })
  _ = make(edit world, Request { factory: "item", overrides: [(:owner, :value(0))] })
  bo = Request<Field, Int> { factory: "person", overrides: [(:id, :value(9))] }
  _ = make(edit world, Request { factory: "item", overrides: [(:owner, :one(:fresh(bo)))] })
  expect world.records().map(row => row.factory) == ["person", "item", "item", "person", "item"]
  expect world.records()[3].value(:id) == 9 and world.counter("people") == 1
}

test "using an association twice isn't a cycle" {
  var world = shop()
  _ = make(edit world, Request {
    factory: "item",
    overrides: [(:id, fresh("item")), (:owner, fresh("item"))],
  })

  expect world.size() == 5
}

test "a refusal in an association comes before any of the user's code runs" {
  var world = shop()
  request = Request<Field, Int> {
    factory: "item",
    overrides: [(:id, fresh("person")), (:owner, fresh("person", ["tall"]))],
  }

  expect world.build(
    request,
    _ => panic("derived"),
    (_, _) => panic("assembled"),
  ) fails :unknown_trait("person", "tall")
}

test "an association may hold many records, in order" {
  var world = shop()
  box = make_ref(edit world, Request { factory: "box" })
  fields = world.fields(box) else panic("it was just built")
  expect fields.references(:parts).map(part => part.index) == [1, 3]
  expect fields.records(:parts) == [world.records()[1], world.records()[3]]
  expect fields.all_linked(:parts).map(part => part.linked(:owner).value(:id)) == [1, 2]
  expect fields.linked(:parts) fails :not_one_record(:parts)
  expect fields.all_linked(:parts)[0].records(:owner) fails :not_many_records(:owner)
}

test "if the last record can't be assembled, its associations are taken back" {
  var world = shop()
  _ = make(edit world, Request { factory: "item" })
  before = world.records()
  expect world.build(Request { factory: "item" }, derive, (factory, fields) => {
    if factory == "item" { fail Mishap {} }
    assemble(factory, fields)
  }) fails Mishap {}

  expect world.records() == before and world.counter("people") == 1
}
