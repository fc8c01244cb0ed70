// With inheritance, an association can be used twice on one path and still come to an end.
import factories { Factory, Request, Rule, Trait }
import ./world { Field, World, fresh, make, world_of }

// A part builds a box of its own, unless the box that it's in has a price.
fn shop(next_box: Rule<Field, Int>) -> World {
  world_of([
    Factory {
      name: "box",
      defaults: [(:parts, fresh("part"))],
      traits: [
        Trait { name: "priced", rules: [(:price, :value(5))] },
        Trait { name: "named", rules: [(:name, :value(1))] },
      ],
    },
    Factory { name: "part", defaults: [(:owner, :inherit(:price, next_box))] },
  ])
}

test "a chain that ends by inheriting is built, though it repeats an association" {
  var world = shop(fresh("box", ["priced"]))
  _ = make(edit world, Request { factory: "box" })
  expect world.records().map(row => row.factory) == ["part", "box", "part", "box"]
  expect world.records()[0].value(:owner) == 5
}

test "a chain that always falls back is refused" {
  var world = shop(fresh("box", each([], ["named"])))
  expect make(edit world, Request { factory: "box" }) fails :association_cycle([
    :by_default("part", :owner),
    :by_default("box", :parts),
  ])

  expect world.size() == 0
}

test "a fallback that leads to its own factory ends when the child inherits it" {
  var world = world_of([
    Factory {
      name: "part",
      defaults: [(:owner, :inherit(:price, fresh("part", ["priced"])))],
      traits: [Trait { name: "priced", rules: [(:price, :value(5))] }],
    },
  ])

  _ = make(edit world, Request { factory: "part" })
  expect world.records().map(row => row.value(:owner)) == [5, none, none]
}

// A box's part inherits its owner, which is built while the part waits.
fn boxes_owned_by(owner: Request<Field, Int>) -> World {
  world_of([
    Factory { name: "box", defaults: [(:parts, fresh("part")), (:owner, :one(:fresh(owner)))] },
    Factory { name: "part", defaults: [(:owner, :inherit(:owner, none))] },
  ])
}

test "what a parent builds early may use the association that led to the waiting child" {
  var world = boxes_owned_by(Request { factory: "box", overrides: [(:owner, :value(0))] })
  _ = make(edit world, Request { factory: "box" })
  expect world.records().map(row => row.factory) == ["part", "box", "part", "box"]
}

test "an endless association is refused when a child is the first to ask for it" {
  var world = boxes_owned_by(Request { factory: "box" })
  expect make(edit world, Request { factory: "box" }) fails :association_cycle([
    :by_default("box", :owner),
  ])
}
