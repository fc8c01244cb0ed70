// Hands a field down the 50,000 links that NOTES.md promises. If it's declared after the link, the
// last record asks for it while all the others are still unfinished.
import factories { Catalog, Factory, Link, Request, Rule, Session }

const links = 50_000

type Field = next | base | level
type Shape = direct | in_lists | by_formula

const level: Rule<Field, Int> = :inherit(:level, :value(7))

fn factory_at(position: Int, shape: Shape) -> Factory<Field, Int> {
  link: Link<Field, Int> = :fresh(Request { factory: "{position + 1}" })
  Factory {
    name: "{position}",
    defaults: match shape {
      :direct => [(:next, :one(link)), (:level, level)]
      :in_lists => [(:next, :many([link])), (:level, level)]
      :by_formula => [
        (:next, :one(link)),
        (:base, :inherit(:level, :value(6))),
        (:level, :derived("one more", [:base])),
      ]
    },
  }
}

fn build_chain(shape: Shape) {
  var session = Session<Field, Int, Int>.new("chain", Catalog {
    factories: List.filled_by(links, i => factory_at(i, shape))
      + [Factory { name: "{links}", defaults: [(:level, level)] }],
  })

  _ = session.build(
    Request { factory: "0" },
    question => if question is :derived(_, inputs) { inputs.value(:base) + 1 } else { 0 },
    (_, fields) => fields.value(:level),
  )

  levels = List.filled_by(links + 1, i => if shape is :by_formula { min(7 + i, 50_006) } else { 7 })
  if session.records().reversed() != levels { panic("{shape}: the levels are wrong") }
}

fn main() {
  for shape in Shape.all { build_chain(shape) }
}
