// Has 10,000 children inherit a long list, of each kind and by each route. Any of these would pass
// the script's limit on memory if the children had their own copies.
import factories { Catalog, Factory, Ref, Request, Rule, Session }

type Field = regions | characters | visited
type Value = List<Int>
type World = Session<Field, Value, Int>

// The kind of rule that gives the parent its list.
type Source = links | value | counter | formula

type Route = direct | declared_late | through_a_guild | by_fallback | read_by_a_formula

fn many(count: Size, factory: Str) -> Rule<Field, Value> {
  :many(List.filled_by(count, _ => :fresh(Request { factory })))
}

fn regions_of(session: World, reference: Ref) -> List<Ref> {
  (session.fields(reference) else panic("{reference} was built")).references(:regions)
}

fn build_world() {
  var session = World.new("game", Catalog {
    factories: [
      Factory {
        name: "world",
        defaults: [(:regions, many(1000, "region")), (:characters, many(10_000, "character"))],
      },
      Factory { name: "region" },
      Factory { name: "character", defaults: [(:regions, :inherit(:regions, none))] },
    ],
  })

  world = session.build(Request { factory: "world" }, _ => [], (_, _) => 0).reference
  if session.size() != 11_001 { panic("there are {session.size()} records") }
  regions = regions_of(session, world)
  if regions.map(it => Int(it.index)) != List.filled_by(1000, i => Int(i)) {
    panic("the world's regions are wrong")
  }

  characters = (session.fields(world) else panic("it was just built")).references(:characters)
  fork = session.fork("fork")
  for character in [characters[0], characters[9999]] {
    if regions_of(session, character) != regions or regions_of(fork, character) != regions {
      panic("{character} doesn't have the world's regions")
    }
  }
}

fn hand_down(source: Source, route: Route) {
  long = List.filled_by(4000, i => Int(i))
  regions: Rule<Field, Value> = match source {
    :links => many(400, "region")
    :value => :value(long)
    :counter => :counter("maps")
    :formula => :derived("map", [])
  }

  children = many(10_000, if route is :through_a_guild { "guild" } else { "character" })
  var world = Factory {
    name: "world",
    defaults: [(Field.regions, regions), (Field.characters, children)],
  }

  if route is :declared_late { world.defaults.reverse() }

  inherit: Rule<Field, Value> = :inherit(:regions, none)
  character = Factory<Field, Value> {
    name: "character",
    defaults: match route {
      :by_fallback => [(:regions, :inherit(:visited, inherit))]
      :read_by_a_formula => [(:regions, inherit), (:visited, :derived("nowhere", [:regions]))]
      else => [(:regions, inherit)]
    },
  }

  var session = World.new("game", Catalog {
    factories: [
      world,
      character,
      Factory { name: "region" },
      Factory {
        name: "guild",
        defaults: [(:regions, inherit), (:characters, many(1, "character"))],
      },
    ],
  })

  var characters = List<Ref>()
  built = session.build(
    Request { factory: "world" },
    question => if question is :derived("nowhere", _) { [] } else { long },
    (_, fields) => {
      if fields.get(:characters) is some(:many(references)) { characters.extend(references) }
      0
    },
  )

  fork = session.fork("fork")
  parent = fork.fields(built.reference) else panic("the world was built")
  for reference in [characters[0], characters[9999]] {
    child = fork.fields(reference) else panic("{reference} was built")
    if child.get(:regions) != parent.get(:regions) { panic("{source}, {route}: the lists differ") }
  }
}

fn main() {
  build_world()
  for source in Source.all {
    for route in Route.all { hand_down(source, route) }
  }
}
