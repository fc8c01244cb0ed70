// Builds a world whose 10,000 characters each inherit its 1,000 regions.
import factories { Catalog, Factory, Ref, Request, Rule, Session }

type Field = regions | characters
type World = Session<Field, Int, Int>

fn many(count: Size, factory: Str) -> Rule<Field, Int> {
  :many(List.filled_by(count, _ => :fresh(Request { factory })))
}

fn regions_of(session: World, reference: Ref) -> List<Ref> {
  (session.fields(reference) else panic("{reference} was built")).references(:regions)
}

fn main() {
  var session = World.new("game", Catalog {
    factories: [
      Factory {
        name: "world",
        defaults: [(:regions, many(1000, "region")), (:characters, many(10_000, "character"))],
      },
      Factory { name: "region" },
      Factory { name: "character", defaults: [(:regions, :inherit(:regions, none))] },
    ],
  })

  world = session.build(Request { factory: "world" }, _ => 0, (_, _) => 0).reference
  if session.size() != 11_001 { panic("there are {session.size()} records") }
  regions = regions_of(session, world)
  if regions.map(it => Int(it.index)) != List.filled_by(1000, i => Int(i)) {
    panic("the world's regions are wrong")
  }

  characters = (session.fields(world) else panic("it was just built")).references(:characters)
  fork = session.fork("fork")
  for character in [characters[0], characters[9999]] {
    if regions_of(session, character) != regions or regions_of(fork, character) != regions {
      panic("{character} doesn't have the world's regions")
    }
  }
}
