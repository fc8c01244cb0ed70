// Batches, which are all or none. `build_batch` builds in place, and `build_all` in a new session.
import factories { Catalog, Factory, Ref, Request, Trait, build_all }
import ./world { Field, Mishap, World, assemble, derive, fresh, make, world_of }

const credit = Request<Field, Int> { factory: "credit" }
const customer = Request<Field, Int> { factory: "customer" }

fn empty_shop() -> World {
  World.new("shop", Catalog {
    factories: [
      Factory { name: "customer", defaults: [(:id, :counter("customers"))] },
      Factory {
        name: "credit",
        defaults: [(:id, :counter("credits")), (:owner, :one(:shared("house")))],
      },
    ],
    shared: [("house", customer)],
  })
}

// It has one customer, and the next is number 100.
fn shop() -> World {
  var world = empty_shop()
  _ = make(edit world, customer)
  world.set_counter("customers", 100)
  world
}

fn expect_untouched(world: World) {
  expect world.size() == 1 and world.shared_record("house") is none
  expect world.counter("customers") == 99 and world.counter("credits") == 0
}

test "a batch's shared record is associated with just the first request that needs it" {
  var world = empty_shop()
  built = world.build_batch([credit, customer, credit], derive, assemble)
  expect built.map(it => it.record.factory) == ["credit", "customer", "credit"]
  expect built.map(it => it.record.value(:id)) == [1, 2, 2]

  house = world.get(world.shared_record("house") else panic("a credit needed it"))
  expect house?.value(:id) == 1
  expect built[0].associated == [world.records()[0]] and house == world.records()[0]
  expect built[1].associated.is_empty() and built[2].associated.is_empty() and world.size() == 4
}

test "a batch that counts up to a number that was given uses up none" {
  var world = empty_shop()
  world.set_counter("customers", 10)
  _ = make(edit world, customer)
  world.set_counter("customers", 8)
  expect world.build_batch(List.filled(3, customer), derive, assemble) fails :repeated_number(
    "customers",
    10,
  )
  expect world.size() == 1 and world.counter("customers") == 7

  built = world.build_batch([customer, customer], derive, assemble)
  expect built.map(it => it.record.value(:id)) == [8, 9]
}

test "a batch that fails in its last record leaves nothing behind" {
  var world = shop()
  var kept = List<Ref>()
  expect world.build_batch([credit, customer], derive, (factory, fields) => {
    if factory == "credit" { kept.push(fields.reference(:owner)) }
    if fields.value(:id) == 101 { fail Mishap {} }
    assemble(factory, fields)
  }) fails Mishap {}

  expect_untouched(world)

  built = world.build_batch([credit, customer], derive, assemble)
  expect built.map(it => it.record.value(:id)) == [1, 101]
  expect built.map(it => it.associated.map(row => row.value(:id))) == [[100], []]
  expect built[0].record.link(:owner) == world.shared_record("house")

  [house] = kept else panic("one credit was assembled")
  stale = Request { ..credit, overrides: [(:owner, :one(:existing(house)))] }
  expect house.index == 1 and not world.has(house)
  expect make(edit world, stale) fails :dangling_reference(house)
  expect world.build_batch([stale], derive, assemble) fails :dangling_reference(house)
}

test "a batch is refused before either function is called" {
  var world = shop()
  expect world.build_batch(
    [credit, Request { ..customer, traits: ["unknown"] }],
    _ => panic("derive was called"),
    (_, _) => panic("assemble was called"),
  ) fails :unknown_trait("customer", "unknown")
  expect_untouched(world)
}

test "an empty batch builds nothing" {
  var world = shop()
  expect world.build_batch([], derive, assemble).is_empty()
  expect_untouched(world)
}

test "build_all returns its records and an updated session, and leaves the first one alone" {
  world = shop()
  batch = build_all(world, [credit, credit], derive, assemble)
  expect batch.built.map(built => built.associated.size) == [1, 0]
  expect batch.session.size() == 4 and batch.session.counter("customers") == 100
  expect batch.built[1].record.link(:owner) == batch.session.shared_record("house")
  expect_untouched(world)
}

test "build_all is refused as a whole" {
  world = shop()
  requests = [credit, Request { ..credit, factory: "itme" }]
  expect build_all(world, requests, derive, assemble) fails :unknown_factory("itme")
  expect_untouched(world)
}

test "build_all finishes each request before it judges the next" {
  requests = [credit, Request { ..customer, traits: ["unknown"] }]
  expect build_all(shop(), requests, _ => fail Mishap {}, assemble) fails Mishap {}
}

test "an earlier request's fallback doesn't change how a cycle is listed" {
  var world = world_of([
    Factory { name: "customer", defaults: [(:id, :inherit(:id, :value(0)))] },
    Factory {
      name: "box",
      defaults: [(:parts, fresh("part"))],
      traits: [Trait { name: "named", rules: [(:name, :value(1))] }],
    },
    Factory { name: "part", defaults: [(:owner, fresh("box", ["named"]))] },
  ])

  requests = List.filled(each(0, 1), customer) + [Request { factory: "box" }]
  expect world.build_batch(requests, derive, assemble) fails :association_cycle([
    :by_default("box", :parts),
    :by_default("part", :owner),
  ])
}
