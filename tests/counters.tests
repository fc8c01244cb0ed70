import factories { Factory, Request }
import ./world { Mishap, World, assemble, derive, make, world_of }

fn shop() -> World {
  world_of([
    Factory { name: "item", defaults: [(:id, :counter("stock"))] },
    Factory { name: "pair", defaults: [(:id, :counter("stock")), (:name, :counter("stock"))] },
    Factory { name: "shelf", defaults: [(:id, :counter("shelves"))] },
  ])
}

test "each counter counts from 1, across every field that names it" {
  var world = shop()
  expect make(edit world, Request { factory: "item" }).value(:id) == 1
  expect make(edit world, Request { factory: "shelf" }).value(:id) == 1
  pair = make(edit world, Request { factory: "pair" })
  expect pair.value(:id) == 2 and pair.value(:name) == 3
  expect world.counter("stock") == 3 and world.counter("unused") == 0
}

test "an overridden counter draws no number" {
  var world = shop()
  expect make(edit world, Request { factory: "item", overrides: [(:id, :value(50))] }).value(:id)
    == 50
  expect make(edit world, Request { factory: "item" }).value(:id) == 1
}

test "a build that fails gives its numbers back" {
  var world = shop()
  expect world.build(Request { factory: "pair" }, question => {
    if question is :counter("stock", 2) { fail Mishap {} }
    derive(question)
  }, assemble) fails Mishap {}

  expect world.size() == 0
  expect make(edit world, Request { factory: "item" }).value(:id) == 1
}
