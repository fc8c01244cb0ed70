// Sizes that the generated tests never reach.
import factories { Catalog, Factory, Request, Rule, Session }

type Numbered = Session<Int, Int, Int>

fn leading_to(name: Int, next: Int) -> Factory<Int, Int> {
  Factory { name: "{name}", defaults: [(0, :one(:fresh(Request { factory: "{next}" })))] }
}

test "a long chain of associations isn't mistaken for a cycle" {
  factories = List.filled_by(1000, i => leading_to(i, i + 1)) + [Factory { name: "1000" }]
  var session = Numbered.new("chain", Catalog { factories })
  built = session.build(
    Request { factory: "0" },
    _ => 0,
    (_, fields) => {
      if fields.get(0) is none { 0 } else { fields.record(0) + 1 }
    },
  )

  expect built.record == 1000 and built.associated.size == 1000
}

test "a long cycle of associations is found whole" {
  var session = Numbered.new("ring", Catalog {
    factories: List.filled_by(1000, i => leading_to(i, (i + 1) % 1000)),
  })

  length = {
    _ = session.build(Request { factory: "0" }, _ => 0, (_, _) => 0)
    0
  } catch :association_cycle(hops) {
    hops.size
  }

  expect length == 1000
}

test "ten thousand fields can each depend on the one declared next" {
  var defaults = List<(Int, Rule<Int, Int>)>()
  for i in 0..10_000 { defaults.push((i, :derived("{i + 1}", [i + 1]))) }
  defaults.push((10_000, :value(0)))
  var session = Numbered.new("wide", Catalog { factories: [Factory { name: "row", defaults }] })
  built = session.build(
    Request { factory: "row" },
    question => {
      :derived(next, inputs) = question else panic("there are no counters")
      inputs.value(next.to_int() else panic("a formula is named for its input")) + 1
    },
    (_, fields) => fields.value(0),
  )
  expect built.record == 10_000
}
