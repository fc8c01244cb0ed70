import factories { Factory, Request }
import ./world { Row, World, derive, make, world_of }

fn shop() -> World {
  world_of([Factory { name: "item", defaults: [(:price, :value(100)), (:tax, :value(20))] }])
}

test "a factory fills in what the request leaves out" {
  var world = shop()
  item = make(edit world, Request { factory: "item", overrides: [(:tax, :value(0))] })
  expect item.value(:price) == 100 and item.value(:tax) == 0
  expect world.records() == [item]
}

test "an override lasts for one build" {
  var world = shop()
  _ = make(edit world, Request { factory: "item", overrides: [(:tax, :value(0))] })
  expect make(edit world, Request { factory: "item" }).value(:tax) == 20
}

test "the last of two overrides of a field wins" {
  var world = shop()
  item =
    make(edit world, Request { factory: "item", overrides: [(:tax, :value(1)), (:tax, :value(2))] })
  expect item.value(:tax) == 2
}

test "an unknown factory or field is refused" {
  var world = shop()
  expect make(edit world, Request { factory: "itme" }) fails :unknown_factory("itme")
  expect make(edit world, Request {
    factory: "item",
    overrides: [(:name, :value(1))],
  }) fails :unknown_field("item", :name)

  expect world.size() == 0
}

test "two factories can't have one name" {
  expect world_of([Factory { name: "item" }, Factory { name: "item" }]) fails :duplicate_factory(
    "item"
  )
}

test "an assembler's failure reaches the caller, and adds no record" {
  var world = shop()
  expect world.build(Request { factory: "item" }, derive, (factory, fields) => {
    Row { factory, contents: Map.of_pairs([(:name, :value(fields.value(:name)))]) }
  }) fails :missing(:name)

  expect world.size() == 0
}
