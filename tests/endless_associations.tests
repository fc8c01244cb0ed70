// Which chains of associations are refused as cycles, and which come to an end and are built.
import factories { Catalog, Factory, Request, Rule, Session, Trait }
import ./world { Field, World, fresh, make, world_of }

fn farm() -> World {
  world_of([
    Factory {
      name: "clerk",
      defaults: [(:owner, fresh("clerk", ["manager"]))],
      traits: [
        Trait { name: "manager", rules: [(:owner, fresh("clerk", ["director"]))] },
        Trait { name: "director", rules: [(:owner, :value(0))] },
        Trait { name: "farmer", rules: [(:owner, fresh("hen"))] },
        Trait { name: "own boss", rules: [(:owner, fresh("clerk", ["own boss"]))] },
      ],
    },
    Factory { name: "tree", defaults: [(:parts, :many([:fresh(Request { factory: "tree" })]))] },
    Factory { name: "hen", defaults: [(:owner, fresh("egg"))] },
    Factory { name: "egg", defaults: [(:owner, fresh("hen"))] },
  ])
}

test "a factory may lead back to itself, if that comes to an end" {
  var world = farm()
  _ = make(edit world, Request { factory: "clerk" })
  expect world.records().map(row => row.link(:owner)?.index) == [none, 0, 1]
}

test "a cycle is refused and named, unless an override breaks it" {
  var world = farm()
  expect make(edit world, Request {
    factory: "clerk",
    traits: ["farmer"],
  }) fails :association_cycle([:by_default("hen", :owner), :by_default("egg", :owner)])

  expect make(edit world, Request {
    factory: "clerk",
    traits: ["own boss"],
  }) fails :association_cycle([:by_trait("clerk", "own boss", :owner)])

  expect world.size() == 0
  _ = make(edit world, Request { factory: "hen", overrides: [(:owner, :value(0))] })
  expect world.size() == 1
}

test "a list of associations can form a cycle, and can be overridden" {
  var world = farm()
  expect make(edit world, Request { factory: "tree" }) fails :association_cycle([
    :by_default("tree", :parts),
  ])
  _ = make(edit world, Request { factory: "tree", overrides: [(:parts, :many([]))] })
  expect world.size() == 1
}

type Numbered = Session<Int, Int, Int>

fn leading_to(name: Int, next: Int) -> Factory<Int, Int> {
  Factory { name: "{name}", defaults: [(0, :one(:fresh(Request { factory: "{next}" })))] }
}

test "a long chain of associations isn't mistaken for a cycle" {
  factories = List.filled_by(1000, i => leading_to(i, i + 1)) + [Factory { name: "1000" }]
  var session = Numbered.new("chain", Catalog { factories })
  built = session.build(
    Request { factory: "0" },
    _ => 0,
    (_, fields) => {
      if fields.get(0) is none { 0 } else { fields.record(0) + 1 }
    },
  )

  expect built.record == 1000 and built.associated.size == 1000
}

test "a long cycle of associations is found whole" {
  var session = Numbered.new("ring", Catalog {
    factories: List.filled_by(1000, i => leading_to(i, (i + 1) % 1000)),
  })

  length = {
    _ = session.build(Request { factory: "0" }, _ => 0, (_, _) => 0)
    0
  } catch :association_cycle(hops) {
    hops.size
  }

  expect length == 1000
}

// With inheriting, an association can be used twice on one path and still come to an end. Here a
// part builds a box of its own, unless the box that it's in has a price.
fn shop(next_box: Rule<Field, Int>) -> World {
  world_of([
    Factory {
      name: "box",
      defaults: [(:parts, fresh("part"))],
      traits: [
        Trait { name: "priced", rules: [(:price, :value(5))] },
        Trait { name: "named", rules: [(:name, :value(1))] },
      ],
    },
    Factory { name: "part", defaults: [(:owner, :inherit(:price, next_box))] },
  ])
}

test "a chain that ends by inheriting is built, though it repeats an association" {
  var world = shop(fresh("box", ["priced"]))
  _ = make(edit world, Request { factory: "box" })
  expect world.records().map(row => row.factory) == ["part", "box", "part", "box"]
  expect world.records()[0].value(:owner) == 5
}

test "a chain that always falls back is refused" {
  var world = shop(fresh("box", each([], ["named"])))
  expect make(edit world, Request { factory: "box" }) fails :association_cycle([
    :by_default("part", :owner),
    :by_default("box", :parts),
  ])

  expect world.size() == 0
}

test "a fallback that leads to its own factory ends when the child inherits it" {
  var world = world_of([
    Factory {
      name: "part",
      defaults: [(:owner, :inherit(:price, fresh("part", ["priced"])))],
      traits: [Trait { name: "priced", rules: [(:price, :value(5))] }],
    },
  ])

  _ = make(edit world, Request { factory: "part" })
  expect world.records().map(row => row.value(:owner)) == [5, none, none]
}

// A box's part inherits its owner, which is built while the part waits.
fn boxes_owned_by(owner: Request<Field, Int>) -> World {
  world_of([
    Factory { name: "box", defaults: [(:parts, fresh("part")), (:owner, :one(:fresh(owner)))] },
    Factory { name: "part", defaults: [(:owner, :inherit(:owner, none))] },
  ])
}

test "what a parent builds early may use the association that led to the waiting child" {
  var world = boxes_owned_by(Request { factory: "box", overrides: [(:owner, :value(0))] })
  _ = make(edit world, Request { factory: "box" })
  expect world.records().map(row => row.factory) == ["part", "box", "part", "box"]
}

test "an endless association is refused when a child is the first to ask for it" {
  var world = boxes_owned_by(Request { factory: "box" })
  expect make(edit world, Request { factory: "box" }) fails :association_cycle([
    :by_default("box", :owner),
  ])
}
