import factories { Catalog, Factory, Request }
import ./world { Mishap, World, assemble, derive, make }

fn shop() -> World {
  World.new("shop", Catalog {
    factories: [
      Factory { name: "person", defaults: [(:id, :counter("people")), (:owner, :value(0))] },
      Factory { name: "item", defaults: [(:owner, :one(:shared("ann"))), (:name, :value(0))] },
    ],
    shared: [
      ("ann", Request { factory: "person" }),
      ("bo", Request { factory: "person", overrides: [(:id, :value(70))] }),
      ("loner", Request { factory: "person", overrides: [(:owner, :one(:shared("loner")))] }),
    ],
  })
}

test "a shared record is built once, when it's first needed" {
  var world = shop()
  expect world.shared_record("ann") is none
  first = make(edit world, Request { factory: "item" })
  second = make(edit world, Request { factory: "item" })
  expect world.records().map(row => row.factory) == ["person", "item", "item"]
  ann = world.shared_record("ann") else panic("an item needed her")
  expect first.link(:owner) == ann and second.link(:owner) == ann
}

test "two uses in one build get the same record" {
  var world = shop()
  item = make(edit world, Request { factory: "item", overrides: [(:name, :one(:shared("ann")))] })
  expect item.link(:name) == item.link(:owner) and world.size() == 2
}

test "overriding a shared association doesn't build it" {
  var world = shop()
  _ = make(edit world, Request { factory: "item", overrides: [(:owner, :one(:shared("bo")))] })
  expect world.records().map(row => row.value(:id)) == [70, none]
  expect world.shared_record("ann") is none
}

test "a shared record that's unknown or needs itself is refused" {
  var world = shop()
  expect make(edit world, Request {
    factory: "item",
    overrides: [(:name, :one(:shared("cy")))],
  }) fails :unknown_shared("cy")

  expect make(edit world, Request {
    factory: "item",
    overrides: [(:name, :one(:shared("loner")))],
  }) fails :association_cycle([:by_sharing("loner")])

  expect world.size() == 0 and world.shared_record("ann") is none
}

test "a shared record from a build that failed is forgotten" {
  var world = shop()
  expect world.build(Request { factory: "item" }, derive, (factory, fields) => {
    if factory == "item" { fail Mishap {} }
    assemble(factory, fields)
  }) fails Mishap {}

  expect world.shared_record("ann") is none
  expect make(edit world, Request { factory: "item" }).link(:owner)?.index == 0
}

test "two shared records can't have one name" {
  expect World.new("shop", Catalog {
    factories: [],
    shared: [("ann", Request { factory: "a" }), ("ann", Request { factory: "b" })],
  }) fails :duplicate_shared("ann")
}
