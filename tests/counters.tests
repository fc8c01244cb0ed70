// Counters, and setting the number that one gives next.
import factories { Catalog, Factory, Link, Request, build_all }
import ./world { Field, Mishap, Row, World, assemble, derive, fresh, make, world_of }

fn shop() -> World {
  world_of([
    Factory { name: "item", defaults: [(:id, :counter("stock"))] },
    Factory { name: "pair", defaults: [(:id, :counter("stock")), (:name, :counter("stock"))] },
    Factory { name: "shelf", defaults: [(:id, :counter("shelves"))] },
  ])
}

test "each counter counts from 1, across every field that names it" {
  var world = shop()
  expect make(edit world, Request { factory: "item" }).value(:id) == 1
  expect make(edit world, Request { factory: "shelf" }).value(:id) == 1
  pair = make(edit world, Request { factory: "pair" })
  expect pair.value(:id) == 2 and pair.value(:name) == 3
  expect world.counter("stock") == 3 and world.counter("unused") == 0
}

test "the last rule for a field takes the turn of the first" {
  var world = world_of([
    Factory {
      name: "item",
      defaults: [(:id, :value(0)), (:name, :counter("stock")), (:id, :counter("stock"))],
    },
  ])

  item = make(edit world, Request { factory: "item" })
  expect item.value(:id) == 1 and item.value(:name) == 2 and world.counter("stock") == 2
}

test "an overridden counter draws no number" {
  var world = shop()
  expect make(edit world, Request { factory: "item", overrides: [(:id, :value(50))] }).value(:id)
    == 50
  expect make(edit world, Request { factory: "item" }).value(:id) == 1
}

test "a build that fails gives its numbers back" {
  var world = shop()
  expect world.build(Request { factory: "pair" }, question => {
    if question is :counter("stock", 2) { fail Mishap {} }
    derive(question)
  }, assemble) fails Mishap {}

  expect world.size() == 0
  expect make(edit world, Request { factory: "item" }).value(:id) == 1
}

const highest = 1_000_000_000_000_000_000

// An invoice's customer is its `owner`, and its lines are its `parts`. A line's invoice id is its
// `name`.
fn billing() -> World {
  line: Link<Field, Int> = :fresh(Request { factory: "line" })
  World.new("billing", Catalog {
    factories: [
      Factory { name: "customer", defaults: [(:id, :counter("customers"))] },
      Factory { name: "line", defaults: [(:name, :inherit(:id, none))] },
      Factory {
        name: "invoice",
        defaults: [
          (:id, :counter("invoices")),
          (:owner, fresh("customer")),
          (:parts, :many([line, line])),
        ],
      },
      Factory {
        name: "credit",
        defaults: [(:id, :counter("invoices")), (:owner, :one(:shared("house")))],
      },
    ],
    shared: [("house", Request { factory: "customer" })],
  })
}

fn next_id(edit world: World, factory: Str) -> Int? {
  make(edit world, Request { factory }).value(:id)
}

fn customer_of(world: World, row: Row) -> Int? { (try world.get(try row.link(:owner))).value(:id) }

fn customers(count: Size) -> List<Request<Field, Int>> {
  List.filled(count, Request<Field, Int> { factory: "customer" })
}

test "a setting applies to direct, associated and shared records" {
  var world = billing()
  world.set_counter("customers", 5001)
  expect world.counter("customers") == 5000 and world.size() == 0
  expect next_id(edit world, "customer") == 5001
  invoice = make(edit world, Request { factory: "invoice" })
  expect invoice.value(:id) == 1 and customer_of(world, invoice) == 5002
  credit = make(edit world, Request { factory: "credit" })
  expect credit.value(:id) == 2 and customer_of(world, credit) == 5003
  expect world.counter("customers") == 5003
}

test "a setting between builds leaves the earlier records alone" {
  var world = billing()
  earlier = List.filled_by(2, _ => world.build(Request { factory: "invoice" }, derive, assemble))
  world.set_counter("invoices", 9999)
  invoice = world.build(Request { factory: "invoice" }, derive, assemble)
  expect invoice.record.value(:id) == 9999 and customer_of(world, invoice.record) == 3
  expect invoice.associated.filter_map(it => it.value(:name)) == [9999, 9999]
  expect next_id(edit world, "credit") == 10_000
  for at, built in earlier {
    expect built.record.value(:id) == at + 1 and world.get(built.reference) == built.record
    expect customer_of(world, built.record) == at + 1
  }
}

test "the latest setting counts, in a batch too" {
  var world = billing()
  world.set_counter("customers", 700)
  world.set_counter("customers", 40)
  expect world.counter("customers") == 39
  batch = build_all(world, customers(3), derive, assemble)
  expect batch.built.filter_map(it => it.record.value(:id)) == [40, 41, 42]
}

test "neither an override nor a build that fails uses up a setting" {
  var world = billing()
  world.set_counter("customers", 100)
  expect make(edit world, Request { factory: "customer", overrides: [(:id, :value(7))] }).value(:id)
    == 7
  expect world.build(Request { factory: "invoice" }, derive, (factory, fields) => {
    if factory == "invoice" { fail Mishap {} }
    assemble(factory, fields)
  }) fails Mishap {}

  expect world.counter("customers") == 99
  expect next_id(edit world, "customer") == 100
}

test "a fork or a copy starts from the same setting, and then has its own" {
  var world = billing()
  world.set_counter("customers", 100)
  var a = world.fork("a"), b = world.fork("b"), duplicate = copy world
  b.set_counter("customers", 200)
  expect next_id(edit a, "customer") == 100
  expect next_id(edit b, "customer") == 200
  expect next_id(edit world, "customer") == 100
  world.set_counter("customers", 300)
  expect next_id(edit duplicate, "customer") == 100
}

test "a setting is from 1 to 10^18, and counting goes on past that" {
  var world = billing()
  for number in [0, -1, highest + 1, Int.min_value(), Int.max_value()] {
    expect world.set_counter("customers", number) fails :counter_out_of_range("customers", number)
  }

  expect next_id(edit world, "customer") == 1
  world.set_counter("customers", highest)
  expect next_id(edit world, "customer") == highest
  expect next_id(edit world, "customer") == highest + 1
}

test "a number that's out of range is refused for that, even if it has been given" {
  var world = billing()
  world.set_counter("customers", highest)
  _ = world.build_batch(customers(2), derive, assemble)
  expect world.set_counter("customers", highest + 1) fails :counter_out_of_range(
    "customers",
    highest + 1,
  )
  expect world.set_counter("customers", highest) fails :repeated_number("customers", highest)
  expect next_id(edit world, "customer") == highest + 2
}

test "a counter can be set to a number that an override used, and gives it" {
  var world = billing()
  _ = make(edit world, Request { factory: "customer", overrides: [(:id, :value(5001))] })
  world.set_counter("customers", 5001)
  expect next_id(edit world, "customer") == 5001
}

test "a counter that no factory names can be set" {
  var world = billing()
  world.set_counter("legacy", 50)
  request = Request<Field, Int> { factory: "customer", overrides: [(:id, :counter("legacy"))] }
  expect make(edit world, request).value(:id) == 50
  expect world.counter("legacy") == 50 and world.counter("customers") == 0
}

// Its customers have the ids 1, 2, 100 and 101.
fn with_a_gap() -> World {
  var world = billing()
  for start in [1, 100] {
    world.set_counter("customers", start)
    world = build_all(world, customers(2), derive, assemble).session
  }

  world
}

test "a counter can't be set to a number that it has given, even in a fork" {
  var world = if each(false, true) { with_a_gap().fork("other") } else { with_a_gap() }
  number = each(1, 2, 100, 101)
  expect world.set_counter("customers", number) fails :repeated_number("customers", number)
  expect next_id(edit world, "customer") == 102
}

test "a counter can be set to any number that it hasn't given, even a lower one" {
  var world = with_a_gap()
  number = each(3, 50, 99, 102)
  world.set_counter("customers", number)
  expect next_id(edit world, "customer") == number
}

test "a build that counts up to a number that was given is refused" {
  var world = with_a_gap()
  world.set_counter("customers", 98)
  expect build_all(world, customers(3), derive, assemble) fails :repeated_number("customers", 100)
  expect next_id(edit world, "customer") == 98 and next_id(edit world, "customer") == 99
  expect next_id(edit world, "invoice") fails :repeated_number("customers", 100)
  expect world.size() == 6 and world.counter("customers") == 99 and world.counter("invoices") == 0

  // Setting it past those numbers lets builds go on.
  world.set_counter("customers", 102)
  expect next_id(edit world, "customer") == 102
}

// Each u8 picks a number. They're few, and some are at the top of the range.
type Step = set(u8) | set_high(u8) | build(u8) | fork
type Steps = List<Step> where it.size <= 64

test "ids count up from each setting, and only a repeat is refused" (steps: Steps) {
  var world = billing(), next = 1, given = List<Int>()
  for step in steps {
    match step {
      :fork => world = world.fork("other")
      :set(pick) | :set_high(pick) => {
        number = if step is :set(_) { 1 + Int(pick % 16) } else { highest - Int(pick % 4) }
        if given.has(number) {
          expect world.set_counter("customers", number) fails :repeated_number("customers", number)
        } else {
          world.set_counter("customers", number)
          next = number
        }
      }
      :build(pick) => {
        ids = List.filled_by(pick % 4, at => next + at)
        if ids.first_where(id => given.has(id)) is some(repeat) {
          expect build_all(world, customers(ids.size), derive, assemble) fails :repeated_number(
            "customers",
            repeat,
          )
        } else {
          world = build_all(world, customers(ids.size), derive, assemble).session
          given += ids
          next += ids.size
        }
      }
    }

    expect world.counter("customers") == next - 1
  }

  ids = world.records().filter_map(row => row.value(:id))
  expect ids == given and Set.of(ids).size == ids.size
}
