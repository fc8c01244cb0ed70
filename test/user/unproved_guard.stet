// Has one guard that can't be proved, since its formula may overflow. test/own_guard.sh finds that
// line by its multiplication, and then takes the multiplication out.

must only panic explicitly

import test/factories { Catalog, Factory, Fields, Question, Request, Session, Trait }

type Field = id | level | health | leader
data Hero { id: Int, health: Int, leader_id: Int? }

fn catalog() -> Catalog<Field, Int> {
  Catalog {
    factories: [
      Factory {
        name: "hero",
        defaults: [
          (:id, :counter("heroes")),
          (:health, :derived("health", [:level])),
          (:level, :value(1)),
        ],
        traits: [
          Trait { name: "veteran", rules: [(:level, :value(20))] },
          Trait { name: "guard", rules: [(:leader, :one(:shared("queen")))] },
        ],
      },
    ],
    shared: [("queen", Request { factory: "hero", overrides: [(:id, :value(900))] })],
  }
}

fn derive(question: Question<Field, Int, Hero>) -> Int {
  match question {
    :counter(_, number) => number
    :derived("health", inputs) => 10 * inputs.value(:level)
    :derived(_, _) => 0
  }
}

fn assemble(_factory: Str, fields: Fields<Field, Int, Hero>) -> Hero {
  Hero {
    id: fields.value(:id),
    health: fields.value(:health),
    leader_id: if fields.get(:leader) is none { none } else { fields.record(:leader).id },
  }
}

fn main() {
  var session = Session<Field, Int, Hero>.new("castle", catalog())
  guard = session.build(
    Request { factory: "hero", traits: ["veteran", "guard"], overrides: [(:level, :value(7))] },
    derive,
    assemble,
  )

  Console.print("{guard.record.health}")
}
