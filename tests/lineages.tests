// However sessions were made or named, a reference finds the record that it was made for, or none.
import factories { Catalog, Factory, Ref, Request, build_all }
import ./world { Field, World, assemble, derive, make, make_ref }

type Name = north | south

// Each u8 picks one of the sessions so far. No step drops a session, so a batch keeps its source.
type Step = start(Name) | duplicate(u8) | fork(u8, Name) | build(u8) | batch(u8)

// Each reference is tried in each session, so a long list would be slow.
type Steps = List<Step> where it.size <= 32

// Every person has a different id, which is their position in `people`.
type Family { worlds: List<World> = [], people: List<Ref> = [] }

fn Family.start(edit self, name: Name) {
  @worlds.push(World.new(name.name, Catalog {
    factories: [
      Factory { name: "person", defaults: [(:id, :value(0))] },
      Factory { name: "item", defaults: [(:owner, :value(0))] },
    ],
  }))
}

fn Family.run(edit self, step: Step) {
  count = @worlds.size
  person = Request<Field, Int> { factory: "person", overrides: [(:id, :value(@people.size))] }
  match step {
    :start(name) => @start(name)
    :duplicate(pick) => @worlds.push(@worlds[pick % count])
    :fork(pick, name) => @worlds.push(@worlds[pick % count].fork(name.name))
    :build(pick) => @people.push(make_ref(edit @worlds[pick % count], person))
    :batch(pick) => {
      batch = build_all(@worlds[pick % count], [person], derive, assemble)
      @people.push(batch.built[0].reference)
      @worlds.push(batch.session)
    }
  }
}

fn expect_own_record_or_none(world: World, reference: Ref, id: Int) {
  own = world.records().first_where(row => row.value(:id) == id)
  expect world.has(reference) == (own is not none)
  expect world.get(reference) == own
  expect world.fields(reference).map(it => assemble("person", it)) == own

  var scratch = copy world
  item = Request<Field, Int> { factory: "item", overrides: [(:owner, :one(:existing(reference)))] }
  if own is none {
    expect make(edit scratch, item) fails :dangling_reference(_)
  } else {
    built = make_ref(edit scratch, item)
    expect (scratch.fields(built) else panic("it was just built")).record(:owner) == own
  }
}

test "a reference works in just the sessions that hold its record" (steps: Steps) {
  var family = Family {}
  family.start(:north)
  for step in steps { family.run(step) }
  for world in family.worlds {
    for id, reference in family.people { expect_own_record_or_none(world, reference, id) }
  }
}

// A test that has a parameter is also given generated random numbers, which tend to repeat.
test "copies of a session never make the same reference, even in a generated test" (name: Name) {
  var family = Family {}
  family.start(name)
  for _ in 0..100 { family.run(:batch(0)) }
  expect Set.of(family.people).size == 100
}
