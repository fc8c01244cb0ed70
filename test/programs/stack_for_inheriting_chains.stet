// Hands a field down the 50,000 links that README.md promises. If it's declared after the link, the
// last record asks for it while all the others are still unfinished.
import factories { Catalog, Factory, Link, Request, Rule, Session }

const links = 50_000

type Field = next | base | level

// A factory's fields in the order that they're declared. With a base, a formula gives the level.
data Shape { fields: List<Field>, is_in_list: Bool = false }

const level: Rule<Field, Int> = :inherit(:level, :value(7))

fn factory_at(position: Int, shape: Shape) -> Factory<Field, Int> {
  link: Link<Field, Int> = :fresh(Request { factory: "{position + 1}" })
  Factory {
    name: "{position}",
    defaults: shape.fields.map(field => (field, shape.rule_for(field, link))),
  }
}

fn Shape.rule_for(self, field: Field, link: Link<Field, Int>) -> Rule<Field, Int> {
  match field {
    :next => if @is_in_list { :many([link]) } else { :one(link) }
    :base => :inherit(:level, :value(6))
    :level => if @fields.has(:base) { :derived("one more", [:base]) } else { level }
  }
}

fn build_chain(shape: Shape) {
  var session = Session<Field, Int, Int>.new("chain", Catalog {
    factories: List.filled_by(links, i => factory_at(i, shape))
      + [Factory { name: "{links}", defaults: [(:level, level)] }],
  })

  _ = session.build(
    Request { factory: "0" },
    question => if question is :derived(_, inputs) { inputs.value(:base) + 1 } else { 0 },
    (_, fields) => fields.value(:level),
  )

  levels =
    List.filled_by(links + 1, i => if shape.fields.has(:base) { min(7 + i, 50_006) } else { 7 })
  if session.records().reversed() != levels { panic("{shape}: the levels are wrong") }
}

// Every order of two fields or of three is a rotation of them, forward or backward.
fn build_every_shape(fields: [Field]) {
  for start in 0..fields.size {
    rotated = fields[start..] + fields[..start]
    for is_in_list in [false, true] {
      build_chain(Shape { fields: copy rotated, is_in_list })
      if fields.size == 3 {
        build_chain(Shape { fields: rotated.reversed(), is_in_list })
      }
    }
  }
}

// With any argument, it tries every shape, which takes minutes.
fn main() {
  if Env.args().is_empty() {
    build_chain(Shape { fields: [:next, :level] })
    build_chain(Shape { fields: [:next, :level], is_in_list: true })
    build_chain(Shape { fields: [:next, :base, :level] })
  } else {
    build_every_shape([:next, :base, :level])
    build_every_shape([:next, :level])
  }
}
