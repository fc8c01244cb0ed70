// Tries every kind of override against every kind of rule, wherever a request can be written.
import clock { FakeRandom }
import factories { Catalog, Factory, Request, Rule, Trait }
import ./world { Field, Row, World, fresh, make }

type Kind = value | counter | formula | fresh | shared | list | inherited
type Place = top | in_fresh | in_list | in_shared

// Rules with different tags give different values, and use different counters and factories.
fn rule(kind: Kind, tag: Str) -> Rule<Field, Int> {
  match kind {
    :value => :value(if tag == "winner" { 70 } else { 80 })
    :counter => :counter(tag)
    :formula => :derived(if tag == "winner" { "double" } else { "sum" }, [:price])
    :fresh => fresh(tag)
    :shared => :one(:shared(tag))
    :list => :many([:fresh(Request { factory: tag }), :shared(tag)])
    :inherited => :inherit(if tag == "winner" { :id } else { :name }, fresh(tag))
  }
}

// Builds an item whose tax has these rules, and returns all that the session then holds.
fn outcome(
  place: Place,
  in_catalog: Rule<Field, Int>,
  overrides: List<(Field, Rule<Field, Int>)>,
) -> (List<Row>, List<Int>) {
  item = Request { factory: "item", traits: ["taxed"], overrides }
  var world = World.new("test", Catalog {
    factories: [
      Factory { name: "winner" },
      Factory { name: "loser" },
      Factory {
        name: "box",
        defaults: [(:parts, :value(0)), (:id, :value(1)), (:name, :value(2))],
      },
      Factory {
        name: "item",
        defaults: [(:tax, in_catalog), (:price, :value(5)), (:total, :derived("sum", [:tax]))],
        traits: [Trait { name: "taxed", rules: [(:tax, in_catalog)] }],
      },
    ],
    shared: [
      ("winner", Request { factory: "winner" }),
      ("loser", Request { factory: "loser" }),
      ("item", item),
    ],
  })

  request = match place {
    :top => item
    :in_fresh => box_of(:one(:fresh(item)))
    :in_list => box_of(:many([:fresh(item), :fresh(item)]))
    :in_shared => box_of(:one(:shared("item")))
  }

  // Every outcome draws the same stamp, so that their references can be compared.
  _ = with Random = FakeRandom.new() { make(edit world, request) }
  (world.records(), [world.counter("winner"), world.counter("loser")])
}

fn box_of(parts: Rule<Field, Int>) -> Request<Field, Int> {
  Request { factory: "box", overrides: [(:parts, parts)] }
}

test "an override builds just what it would if the rule that it beat weren't there" {
  place = each(Place.all)
  winner = rule(each(Kind.all), "winner")
  loser = rule(each(Kind.all), "loser")
  overridden = outcome(place, loser, [(:tax, winner)])
  expect overridden == outcome(place, winner, [])
  expect overridden != outcome(place, loser, [])
}
