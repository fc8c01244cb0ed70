import factories { Catalog, Factory, Request }
import ./world { World, make }

fn shop() -> World {
  World.new("shop", Catalog {
    factories: [
      Factory { name: "person" },
      Factory {
        name: "item",
        defaults: [(:id, :counter("items")), (:owner, :one(:shared("ann")))],
      },
    ],
    shared: [("ann", Request { factory: "person" })],
  })
}

test "a fork doesn't repeat a number that its records already have" {
  var world = shop()
  _ = make(edit world, Request { factory: "item" })
  var other = world.fork("other")
  expect other.counter("items") == 1
  expect make(edit other, Request { factory: "item" }).value(:id) == 2

  // From here on, each counts by itself.
  expect make(edit world, Request { factory: "item" }).value(:id) == 2
}

test "a fork doesn't build a shared record again" {
  var world = shop()
  first = make(edit world, Request { factory: "item" })
  var other = world.fork("other")
  expect make(edit other, Request { factory: "item" }).link(:owner) == first.link(:owner)
  expect other.records().map(row => row.factory) == ["person", "item", "item"]
}

test "a shared record that's first needed after a fork is built on each side" {
  var world = shop()
  var other = world.fork("other")
  expect make(edit other, Request { factory: "item" }).link(:owner)?.session == "other"
  expect world.shared_record("ann") is none
  expect make(edit world, Request { factory: "item" }).link(:owner)?.session == "shop"
}
