// Sets a counter before each of many builds, and after a long run of numbers. Neither a setting nor
// a build may get slower as the counter remembers more, or this wouldn't finish.
import factories { Catalog, Factory, Request, Session }

const builds = 500_000
const highest = 1_000_000_000_000_000_000

fn expect_next(edit session: Session<Int, Int, Int>, expected: Int) {
  built = session.build(
    Request { factory: "row" },
    question => if question is :counter(_, number) { number } else { 0 },
    (_, fields) => fields.value(0),
  )

  if built.record != expected { panic("the counter gave {built.record}, and not {expected}") }
}

fn main() {
  var session = Session<Int, Int, Int>.new("many", Catalog {
    factories: [Factory { name: "row", defaults: [(0, :counter("rows"))] }],
  })

  for number in 1..=builds { expect_next(edit session, number) }
  for step in 0..builds {
    session.set_counter("rows", highest - 2 * step)
    expect_next(edit session, highest - 2 * step)
  }
}
