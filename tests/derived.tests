import factories { Catalog, Factory, Request, Rule, Session, Trait }
import ./world { Field, World, assemble, derive, make, world_of }

fn item_rules() -> List<(Field, Rule<Field, Int>)> {
  [
    (:total, :derived("sum", [:price, :tax, :id])),
    (:tax, :derived("double", [:price])),
    (:price, :value(100)),
    (:id, :counter("items")),
  ]
}

fn shop() -> World {
  world_of([
    Factory {
      name: "item",
      defaults: item_rules(),
      traits: [
        Trait { name: "cheap", rules: [(:price, :value(10))] },
        Trait { name: "circular", rules: [(:price, :derived("sum", [:total]))] },
        Trait { name: "named", rules: [(:name, :value(7))] },
      ],
    },
  ])
}

test "the order of declaration doesn't matter" {
  var rest = item_rules(), defaults = List<(Field, Rule<Field, Int>)>()
  for at in [each(0..4), each(0..3), each(0..2), 0] { defaults.push(rest.remove(at)) }
  var world = world_of([Factory { name: "item", defaults }])
  item = make(edit world, Request { factory: "item" })
  expect item.value(:tax) == 200 and item.value(:total) == 301
}

test "a derived field sees what traits and overrides set" {
  var world = shop()
  expect make(edit world, Request { factory: "item", traits: ["cheap"] }).value(:total) == 31
  item =
    make(edit world, Request { factory: "item", traits: ["cheap"], overrides: [(:tax, :value(0))] })
  expect item.value(:tax) == 0 and item.value(:total) == 12
}

test "an overridden formula is never run" {
  var world = shop()
  item = world.build(
    Request {
      factory: "item",
      overrides: [(:total, :value(1)), (:tax, :value(2)), (:id, :value(3))],
    },
    _ => panic("there's nothing to derive"),
    assemble,
  )

  expect item.record.value(:total) == 1
}

test "a formula can't read a field that it didn't declare" {
  var world = shop()
  expect make(edit world, Request {
    factory: "item",
    overrides: [(:tax, :derived("double", [:id]))],
  }) fails :missing(:price)
}

test "a dependency has to have a rule in this build" {
  var world = shop()
  request = Request<Field, Int> { factory: "item", overrides: [(:tax, :derived("sum", [:name]))] }
  expect make(edit world, request) fails :missing_dependency("item", :tax, :name)
  expect make(edit world, Request { ..request, traits: ["named"] }).value(:tax) == 7
}

test "a field can't depend on itself" {
  var world = shop()
  expect make(edit world, Request {
    factory: "item",
    overrides: [(:tax, :derived("sum", [:tax]))],
  }) fails :derivation_cycle("item", [:tax])
}

test "a cycle is refused, unless an override breaks it" {
  var world = shop()
  request = Request<Field, Int> { factory: "item", traits: ["circular"] }
  expect make(edit world, request) fails :derivation_cycle("item", [:total, :price])
  expect world.size() == 0 and world.counter("items") == 0
  expect make(edit world, Request { ..request, overrides: [(:total, :value(4))] }).value(:tax) == 8
}

// The proof of this leaves out a `derive` that has effects.
test "a formula is run once, so its dependents see what's stored even if it's random" (price: u8) {
  var world = shop()
  request = Request<Field, Int> { factory: "item", overrides: [(:price, :value(price))] }
  item = world.build(request, question => {
    if question is :derived("sum", _) { derive(question) } else { Random.below(1_000_000) }
  }, assemble).record

  inputs = [Field.price, :tax, :id].map(field => item.value(field) else panic("it has a default"))
  expect item.value(:total) == inputs.sum()
}

test "a test can supply a dependency that has no default" {
  var world = world_of([Factory { name: "item", defaults: [(:tax, :derived("double", [:price]))] }])
  expect make(edit world, Request { factory: "item" }) fails :missing_dependency(_, :tax, :price)
  item = make(edit world, Request { factory: "item", overrides: [(:price, :value(4))] })
  expect item.value(:price) == 4 and item.value(:tax) == 8
}

type Place = defaults | in_trait | overrides

// A "sum" formula, and where it's written. The dependencies may be ones that nothing sets.
data Formula { place: Place, field: Field, dependencies: List<Field> }

fn rules_in(formulas: [Formula], place: Place) -> List<(Field, Rule<Field, Int>)> {
  formulas.filter(it => it.place == place).map(it => (it.field, :derived("sum", it.dependencies)))
}

// A refusal for a missing dependency tells the user what to supply, so supplying it has to work.
test "a dependency that's reported missing can be set by an override" (formulas: List<Formula>) {
  // A formula may only depend on later fields, so that there's no cycle.
  acyclic = formulas.map(it => Formula {
    ..it,
    dependencies: it.dependencies.filter(other => Int(other) > Int(it.field)),
  })

  // Each formula's own field has a default, so only its dependencies can be unknown.
  blanks = acyclic.map(it => (it.field, Rule<Field, Int>.value(0)))
  var world = world_of([
    Factory {
      name: "item",
      defaults: blanks + rules_in(acyclic, :defaults),
      traits: [Trait { name: "x", rules: rules_in(acyclic, :in_trait) }],
    },
  ])

  var request = Request { factory: "item", traits: ["x"], overrides: rules_in(acyclic, :overrides) }
  var supplied = List<Field>()
  loop {
    item = make(edit world, request) catch :missing_dependency(_, _, dependency) {
      expect not supplied.has(dependency)
      supplied.push(dependency)
      request.overrides.push((dependency, :value(7)))
      continue
    }

    expect supplied.all(field => item.value(field) == 7)
    return
  }
}

test "ten thousand fields can each depend on the one declared next" {
  var defaults = List<(Int, Rule<Int, Int>)>()
  for i in 0..10_000 { defaults.push((i, :derived("{i + 1}", [i + 1]))) }
  defaults.push((10_000, :value(0)))
  var session =
    Session<Int, Int, Int>.new("wide", Catalog { factories: [Factory { name: "row", defaults }] })
  built = session.build(
    Request { factory: "row" },
    question => {
      :derived(next, inputs) = question else panic("there are no counters")
      inputs.value(next.to_int() else panic("a formula is named for its input")) + 1
    },
    (_, fields) => fields.value(0),
  )
  expect built.record == 10_000
}
