import factories { Factory, Request, Trait }
import ./world { World, make, world_of }

fn shop() -> World {
  world_of([
    Factory {
      name: "item",
      defaults: [(:price, :value(100)), (:tax, :value(20))],
      traits: [
        Trait { name: "cheap", rules: [(:price, :value(1)), (:tax, :value(0))] },
        Trait { name: "dear", rules: [(:price, :value(900))] },
        Trait { name: "named", rules: [(:name, :value(7))] },
      ],
    },
    Factory { name: "shelf" },
  ])
}

test "a trait changes only the fields that it names" {
  var world = shop()
  item = make(edit world, Request { factory: "item", traits: ["dear"] })
  expect item.value(:price) == 900 and item.value(:tax) == 20 and item.value(:name) is none
}

test "where traits conflict, the last one that was asked for wins" {
  var world = shop()
  dear = make(edit world, Request { factory: "item", traits: ["cheap", "dear"] })
  expect dear.value(:price) == 900 and dear.value(:tax) == 0
  expect make(edit world, Request { factory: "item", traits: ["dear", "cheap"] }).value(:price) == 1
}

test "an override beats every trait" {
  var world = shop()
  item = make(edit world, Request {
    factory: "item",
    traits: ["cheap", "dear"],
    overrides: [(:price, :value(5))],
  })

  expect item.value(:price) == 5
}

test "a field that only a trait has can be overridden without that trait" {
  var world = shop()
  expect make(edit world, Request { factory: "item", traits: ["named"] }).value(:name) == 7
  expect make(edit world, Request { factory: "item", overrides: [(:name, :value(8))] }).value(:name)
    == 8
}

test "an unknown trait is refused, even if another factory has it" {
  var world = shop()
  expect make(edit world, Request {
    factory: "item",
    traits: ["cheap", "free"],
  }) fails :unknown_trait("item", "free")

  expect make(edit world, Request { factory: "shelf", traits: ["cheap"] }) fails :unknown_trait(
    "shelf",
    "cheap",
  )
  expect world.size() == 0
}

test "two traits of a factory can't have one name" {
  expect world_of([
    Factory {
      name: "item",
      traits: [Trait { name: "a", rules: [] }, Trait { name: "a", rules: [] }],
    },
  ]) fails :duplicate_trait("item", "a")
}
