// Runs random catalogs, requests, batches, forks and settings through both the package and the
// model.
import factories { Built, Factory, Ref, Refusal, Request, build_all }
import random
import ./dice { Call, Dice, Mix, shared_names, trait_names }
import ./model { Cell, Model, Record, Refused }
import ./world { Field, Row, World, assemble, derive, make_ref, world_of }

fn as_record(row: Row) -> Record {
  var cells = Map<Field, Cell>()
  for field, content in row.contents {
    cells[field] = match content {
      :value(n) => :number(n)
      :one(reference) => :one(reference.index)
      :many(references) => :many(references.map(it => it.index))
    }
  }

  Record { factory: row.factory, cells }
}

fn kind_of(refusal: Refusal<Field>) -> Refused {
  match refusal {
    :unknown_factory(_) => :factory
    :unknown_trait(_, _) => :name_of_trait
    :unknown_field(_, _) => :field
    :unknown_shared(_) => :shared
    :missing_dependency(_, _, _) => :dependency
    :derivation_cycle(_, _) => :derivation
    :association_cycle(_) => :association
    :dangling_reference(_) => :dangling
    :nothing_to_inherit(_, _, _) => :nothing_to_inherit
    :inheritance_cycle(_) => :inheritance
    :counter_out_of_range(_, _) => :out_of_range
    :repeated_number(_, _) => :repeated
    :duplicate_factory(_) | :duplicate_trait(_, _) | :duplicate_shared(_) =>
      panic("not from a build")
  }
}

// A session, beside the model of it.
type Branch { world: World, model: Model }

fn requests_of(call: Call) -> List<Request<Field, Int>> {
  match call {
    :build(request) => [request]
    :build_all(requests) | :build_batch(requests) => requests
    :set(_, _) => []
  }
}

fn run(call: Call, edit world: World) -> List<Built<Row>> {
  match call {
    :build(request) => [world.build(request, derive, assemble)]
    :build_all(requests) => {
      batch = build_all(world, requests, derive, assemble)
      world = batch.session
      batch.built
    }
    :build_batch(requests) => world.build_batch(requests, derive, assemble)
    :set(counter, number) => {
      world.set_counter(counter, number)
      []
    }
  }
}

// The model goes further down an endless chain than the package does, so it may stop at a second
// fault. It draws more numbers on the way, and can reach one that was given. With inheriting, it
// can reach a fault of any kind.
fn may_be_down_a_chain(fault: Refused, mix: Mix) -> Bool { fault is :repeated or mix.has_inherits }

// Makes a call of both, and returns why it was refused, or none if it succeeded.
fn Branch.compare_call(edit self, call: Call, mix: Mix, edit references: List<Ref>) -> Refused? {
  var attempt = @model, positions = List<Int>(), next = @model.records.size
  expected: Refused? = {
    if call is :set(counter, number) { attempt.set_counter(counter, number) }
    for request in requests_of(call) { positions.push(attempt.build(request)) }
    @model = attempt
    none
  } catch refused {
    some(refused)
  }

  results = run(call, edit @world) catch Refusal(refusal) {
    if refusal is :association_cycle(_)
        and expected is some(fault)
        and may_be_down_a_chain(fault, mix) {
      expect @model.never_ends(requests_of(call)[positions.size])
      return :association
    }

    expect kind_of(refusal) == expected
    return expected
  }

  expect expected is none and results.map(it => Int(it.reference.index)) == positions
  for built in results {
    position = built.reference.index
    expect as_record(built.record) == @model.records[position]
    expect built.associated.map(as_record) == @model.records[next..position]
    expect built.reference.session == @model.name
    references.push(built.reference)
    next = position + 1
  }

  none
}

fn Branch.compare_state(self, references: [Ref]) {
  expect @world.records().map(as_record) == @model.records
  expect trait_names.all(name => @world.counter(name) == @model.next_number(name) - 1)
  expect shared_names.all(name => @world.shared_record(name)?.index == @model.shared.get(name))
  for reference in references {
    expected: Record? = if @model.has(reference) { @model.records[reference.index] } else { none }
    expect @world.get(reference).map(as_record) == expected
    expect @world.fields(reference).map(it => as_record(assemble(reference.factory, it)))
      == expected
  }
}

// How a call ended, where `refused` is none if it succeeded.
data Ending { call: Call, is_in_fork: Bool, refused: Refused? }

fn compare_with_model(seed: u64, mix: Mix) -> List<Ending> {
  var elsewhere = world_of([Factory { name: "a" }]).fork("elsewhere")
  foreign = make_ref(edit elsewhere, Request { factory: "a" })

  // All the branches draw from these references, so each is offered the others'.
  var dice = Dice { rng: random.new(seed), mix, references: [foreign] }
  catalog = dice.catalog()

  var branches = List<Branch>(), endings = List<Ending>()
  branches.push(Branch {
    world: World.new("test", catalog),
    model: Model { name: "test", catalog },
  })

  for turn in 0..20 {
    if dice.rng.below(8) == 0 {
      parent = branches[dice.rng.below(branches.size)]
      name = "fork {turn}"
      branches.push(Branch {
        world: parent.world.fork(name),
        model: Model { ..parent.model, name },
      })
    }

    call = dice.call()
    at = dice.rng.below(branches.size)
    refused = branches[at].compare_call(call, mix, edit dice.references)
    branches[at].compare_state(dice.references)
    endings.push(Ending { call, is_in_fork: at > 0, refused })
  }

  for branch in branches { branch.compare_state(dice.references) }
  endings
}

fn endings_of(seeds: Size, mix: Mix) -> List<Ending> {
  List.filled_by(seeds, seed => compare_with_model(u64(seed), mix)).flat_map(it => it)
}

test "a session and its forks agree with the model" (seed: u64) {
  _ = compare_with_model(seed, Mix {})
}

test "the generated builds, batches and forks often succeed, and meet every kind of refusal" {
  endings = endings_of(300, Mix {})
  builds = endings.filter(it => it.call is :build(_))
  batches = endings.filter(it => requests_of(it.call).size > 1)
  in_forks = builds.filter(it => it.is_in_fork)
  for (group, successes) in [(builds, 500), (batches, 100), (in_forks, 200)] {
    expect group.count(it => it.refused is none) > successes
    for refused in Refused.all {
      count = group.count(it => it.refused == refused)
      is_possible = refused is not :nothing_to_inherit | :inheritance | :out_of_range | :repeated
      expect if is_possible { count >= 3 } else { count == 0 }
    }
  }
}

test "a session whose rules inherit agrees with the model" (seed: u64) {
  _ = compare_with_model(seed, Mix { has_inherits: true })
}

test "the generated calls that inherit often succeed, and meet every kind of refusal" {
  endings = endings_of(500, Mix { has_inherits: true })
  expect endings.count(it => it.refused is none) > 1500
  for refused in Refused.all {
    count = endings.count(it => it.refused == refused)
    expect if refused is :out_of_range | :repeated { count == 0 } else { count >= 20 }
  }
}

test "a session whose counters are set agrees with the model" (seed: u64, has_inherits: Bool) {
  _ = compare_with_model(seed, Mix { has_inherits, has_settings: true })
}

test "the generated settings often succeed, and both they and builds are refused for repeating" {
  endings = endings_of(500, Mix { has_settings: true })
  settings = endings.filter(it => it.call is :set(_, _))
  expect settings.count(it => it.refused is none) > 1500
  expect settings.count(it => it.refused == :out_of_range) >= 20
  expect settings.count(it => it.refused == :repeated) >= 20
  expect endings.count(it => it.call is :build(_) and it.refused == :repeated) >= 20
  expect endings.count(it => it.call is :build_all(_) and it.refused == :repeated) >= 5
}

test "batches that are built in place agree with the model" (seed: u64, has_inherits: Bool) {
  _ = compare_with_model(seed, Mix {
    has_inherits,
    has_settings: each(false, true),
    batch: :in_place,
  })
}

test "an endless chain that hands down a growing sum is refused" {
  _ = compare_with_model(8389874294753742945, Mix { has_inherits: true })
}
