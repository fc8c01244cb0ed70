import factories { Catalog, Factory, Link, Request, Rule, Trait }
import ./calls { calls_of }
import ./world { Field, Mishap, World, assemble, derive, fresh, make, world_of }

type Rules = List<(Field, Rule<Field, Int>)>

fn family(box: Rules, part: Rules) -> World {
  world_of([
    Factory { name: "box", defaults: box },
    Factory { name: "part", defaults: part },
    Factory { name: "person", defaults: [(:id, :counter("stock"))] },
  ])
}

fn box() -> Request<Field, Int> { Request { factory: "box" } }

fn part(overrides: Rules = []) -> Link<Field, Int> {
  :fresh(Request { factory: "part", overrides })
}

type Kind = value | counter | formula | one | many | fallback

test "children hold just what the parent does, even if `derive` never repeats itself" (kind: Kind) {
  rule: Rule<Field, Int> = match kind {
    :value => :value(7)
    :counter => :counter("stock")
    :formula => :derived("sum", [:id])
    :one => fresh("person")
    :many => :many([:fresh(Request { factory: "person" }), :fresh(Request { factory: "person" })])
    :fallback => :inherit(:price, :counter("stock"))
  }

  // The second part has a part of its own, which inherits at second hand.
  parts: Rule<Field, Int> = :many([part(), part([(:parts, :one(part()))])])
  var rest: Rules = [(:price, rule), (:parts, parts), (:id, :counter("boxes"))]
  defaults = [each(0..3), each(0..2), 0].map(at => rest.remove(at))
  var world = family(defaults, [(:parts, :value(0)), (:price, :inherit(:price, none))])
  var calls = 0
  built = world.build(box(), _ => {
    calls += 1
    1000 * Random.below(1000) + calls
  }, assemble)

  children = built.associated.filter(row => row.factory == "part")
  expect children.size == 3
  expect children.all(row => row.contents[:price] == built.record.contents[:price])
  expect (calls, built.associated.size - 3) == match kind {
    :value => (1, 0)
    :counter | :formula | :fallback => (2, 0)
    :one => (2, 1)
    :many => (3, 2)
  }
}

test "an inherited field takes its turn, and settles its dependencies in the order listed" {
  var world = family(
    [
      (:parts, :one(part())),
      (:name, :counter("stock")),
      (:id, :counter("stock")),
      (:owner, fresh("person")),
      (:price, :counter("stock")),
      (:total, :derived("sum", [:price, :owner, :id])),
    ],
    [(:id, :counter("stock")), (:total, :inherit(:total, none)), (:name, :counter("stock"))],
  )

  expect calls_of(edit world, box(), derive) == [
    "stock 3", "assemble person",
    "stock 1", "stock 2", "stock 4", "sum", "stock 5", "assemble part",
    "stock 6", "assemble box",
  ]

  rows = world.records()
  expect [Field.id, :total, :name].map(it => rows[1].value(it)) == [1, 6, 5]
  expect [Field.price, :id, :total, :name].map(it => rows[2].value(it)) == [2, 4, 6, 6]
}

test "a child's formula sees what it inherited" {
  var world = family(
    [(:parts, :one(part())), (:total, :value(21))],
    [(:tax, :derived("double", [:price])), (:price, :inherit(:total, :value(0)))],
  )

  _ = make(edit world, box())
  expect world.records()[0].value(:tax) == 42
}

test "fallbacks are tried in order, and only against the direct parent" {
  price: Rule<Field, Int> = :inherit(:name, :inherit(:total, :inherit(:tax, :value(1))))
  var world = family(
    [(:parts, :one(part([(:parts, :one(part()))]))), (:total, :value(2)), (:tax, :value(3))],
    [(:price, price), (:parts, :value(0))],
  )

  _ = make(edit world, box())
  expect world.records().map(row => row.value(:price)) == [1, 2, none]
}

test "the refusal names the last field that was sought" {
  var world = family([(:parts, :one(part()))], [(:price, :inherit(:tax, :inherit(:total, none)))])
  expect make(edit world, box()) fails :nothing_to_inherit("part", :price, :total)
}

test "a mistake in an unused fallback isn't reported" {
  broken: Rule<Field, Int> =
    each(fresh("nothing"), :derived("sum", [:name]), :derived("sum", [:price]))
  var world = family([(:parts, :one(part())), (:id, :value(4))], [(:price, :inherit(:id, broken))])
  _ = make(edit world, box())
  expect world.records().map(row => row.value(:price)) == [4, none]
  expect make(edit world, Request { factory: "part" }) fails _
}

test "overriding an inherited association builds no spare record, on the parent or the child" {
  var world = family(
    [(:parts, :one(part())), (:owner, fresh("person"))],
    [(:owner, :inherit(:owner, fresh("person")))],
  )

  _ = make(edit world, Request { factory: "box", overrides: [(:owner, :value(8))] })
  _ = make(edit world, Request { factory: "part", overrides: [(:owner, :value(9))] })
  expect world.records().map(row => row.value(:owner)) == [8, 8, 9]
}

test "a fallback's formula lets a test override its dependency, and a child's inherit doesn't" {
  var world = family(
    [(:parts, :one(part()))],
    [(:tax, :inherit(:tax, :inherit(:total, :derived("double", [:price]))))],
  )

  expect make(edit world, Request { factory: "part" }) fails :missing_dependency(
    "part",
    :tax,
    :price,
  )
  expect make(edit world, Request { factory: "part", overrides: [(:price, :value(4))] }).value(:tax)
    == 8
  expect make(edit world, Request {
    factory: "box",
    overrides: [(:tax, :value(1))],
  }) fails :unknown_field("box", :tax)
}

test "a shared record has no parent, and is the parent of its own fresh associations" {
  var world = World.new("test", Catalog {
    factories: [
      Factory { name: "box", defaults: [(:price, :value(1)), (:parts, :one(:shared("kit")))] },
      Factory {
        name: "part",
        defaults: [(:price, :inherit(:price, :value(2)))],
        traits: [
          Trait { name: "kit", rules: [(:parts, :one(part([(:price, :inherit(:price, none))])))] },
        ],
      },
    ],
    shared: [("kit", Request { factory: "part", traits: ["kit"] })],
  })

  _ = make(edit world, box())
  expect world.records().map(row => row.value(:price)) == [2, 2, 1]
}

test "a child can't inherit the association that holds it" {
  var world = family([(:parts, :many([part()]))], [(:owner, :inherit(:parts, :value(0)))])
  expect make(edit world, box()) fails :inheritance_cycle([("box", :parts), ("part", :owner)])
}

test "a child can inherit a sibling, unless that in turn inherits it" {
  siblings: Rules = [
    (:parts, :one(part([(:name, :inherit(:owner, none))]))),
    (:owner, :one(part())),
  ]
  var world = family(siblings, [(:name, :inherit(:parts, none))])
  expect make(edit world, box()) fails :inheritance_cycle([
    ("box", :parts),
    ("part", :name),
    ("box", :owner),
    ("part", :name),
  ])

  whole = make(edit world, Request {
    factory: "box",
    overrides: [(:owner, :one(part([(:name, :value(0))])))],
  })

  expect world.size() == 3 and whole.link(:owner)?.index == 0 and whole.link(:parts)?.index == 1
  expect world.records()[1].link(:name) == whole.link(:owner)
}

test "if a field that's settled early can't be derived, the session is left as it was" {
  var world = family(
    [(:parts, :one(part())), (:owner, fresh("person")), (:total, :derived("sum", [:owner]))],
    [(:total, :inherit(:total, none))],
  )

  _ = make(edit world, box())
  before = world.records()
  expect world.build(box(), question => {
    if question is :derived(_, _) { fail Mishap {} }
    derive(question)
  }, assemble) fails Mishap {}

  expect world.records() == before and world.counter("stock") == 1
}
