// Runs random catalogs, requests, batches, forks and settings through both the package and the
// model.
import factories { Built, Catalog, Factory, Link, Ref, Refusal, Request, Rule, Trait, build_all }
import random
import ./model { Cell, Model, Record, Refused }
import ./world { Field, Row, World, assemble, derive, make_ref, world_of }

// There are few names, so that things collide. The last of each list is never defined.
const factory_names: List<Text> = ["a", "b", "c", "nothing"]
const trait_names: List<Text> = ["x", "y", "nothing"]
const shared_names: List<Text> = ["s", "t", "nothing"]
const field_names: List<Field> = [:id, :price, :tax, :owner, :parts]

type Dice { rng: random.Rng, references: List<Ref>, may_inherit: Bool }

fn Dice.pick<T: Copy>(edit self, names: [T]) -> T {
  if @rng.below(30) == 0 { names[names.size - 1] } else { names[@rng.below(names.size - 1)] }
}

fn Dice.link(edit self, depth: Int) -> Link<Field, Int> {
  match @rng.below(5) {
    0 | 1 => :shared(@pick(shared_names))
    2 if @references.size > 1 => :existing(@pick(@references.reversed()))
    else => :fresh(@request(depth + 1))
  }
}

fn Dice.rule(edit self, depth: Int) -> Rule<Field, Int> {
  if @may_inherit and @rng.below(3) == 0 {
    sought = field_names[@rng.below(field_names.size)]
    return :inherit(sought, if @rng.below(12) == 0 { none } else { @rule(depth) })
  }

  match @rng.below(14) {
    0..=2 => :counter(@pick(trait_names))
    3..=5 => :derived("sum", List.filled_by(@rng.below(3), _ => @pick(field_names)))
    6 | 7 => :one(@link(depth))
    8 => :many(List.filled_by(@rng.below(3), _ => @link(depth)))
    else => :value(@rng.below(1000))
  }
}

fn Dice.rules(edit self, depth: Int) -> List<(Field, Rule<Field, Int>)> {
  List.filled_by(if depth > 2 { 0 } else { @rng.below(3) }, _ => (@pick(field_names), @rule(depth)))
}

fn Dice.request(edit self, depth: Int) -> Request<Field, Int> {
  Request {
    factory: @pick(factory_names),
    traits: List.filled_by(@rng.below(3), _ => @pick(trait_names)),
    overrides: @rules(depth),
  }
}

fn Dice.factory(edit self, name: Str) -> Factory<Field, Int> {
  var defaults = field_names[..4].map(field => (field, @rule(1)))
  @rng.shuffle(edit defaults)

  // Parents have to differ in their fields, so that a rule is sometimes inherited and sometimes
  // not.
  if @may_inherit { defaults.truncate(3 + @rng.below(2)) }
  Factory {
    name,
    defaults,
    traits: trait_names[..2].map(it => Trait { name: it, rules: @rules(1) }),
  }
}

// Most are close together, so that a counter often meets the numbers that it has given.
fn Dice.setting(edit self) -> Int {
  if @rng.below(20) == 0 { 1_000_000_000_000_000_001 } else { @rng.below(12) }
}

fn as_record(row: Row) -> Record {
  var cells = Map<Field, Cell>()
  for field, content in row.contents {
    cells[field] = match content {
      :value(n) => :number(n)
      :one(reference) => :one(reference.index)
      :many(references) => :many(references.map(it => it.index))
    }
  }

  Record { factory: row.factory, cells }
}

fn kind_of(refusal: Refusal<Field>) -> Refused {
  match refusal {
    :unknown_factory(_) => :factory
    :unknown_trait(_, _) => :name_of_trait
    :unknown_field(_, _) => :field
    :unknown_shared(_) => :shared
    :missing_dependency(_, _, _) => :dependency
    :derivation_cycle(_, _) => :derivation
    :association_cycle(_) => :association
    :dangling_reference(_) => :dangling
    :nothing_to_inherit(_, _, _) => :nothing_to_inherit
    :inheritance_cycle(_) => :inheritance
    :counter_out_of_range(_, _) => :out_of_range
    :repeated_number(_, _) => :repeated
    :duplicate_factory(_) | :duplicate_trait(_, _) | :duplicate_shared(_) =>
      panic("not from a build")
  }
}

// A session, beside the model of it.
type Branch { world: World, model: Model }

type Call =
  | build(Request<Field, Int>)
  | build_all(List<Request<Field, Int>>)
  | build_batch(List<Request<Field, Int>>)
  | set(Text, Int)

fn Call.requests(self) -> List<Request<Field, Int>> {
  match self {
    :build(request) => [request]
    :build_all(requests) | :build_batch(requests) => requests
    :set(_, _) => []
  }
}

fn Call.run(self, edit world: World) -> List<Built<Row>> {
  match self {
    :build(request) => [world.build(request, derive, assemble)]
    :build_all(requests) => {
      batch = build_all(world, requests, derive, assemble)
      world = batch.session
      batch.built
    }
    :build_batch(requests) => world.build_batch(requests, derive, assemble)
    :set(counter, number) => {
      world.set_counter(counter, number)
      []
    }
  }
}

// Makes a call of both, and returns why it was refused, or none if it succeeded.
fn Branch.compare_call(
  edit self,
  call: Call,
  may_inherit: Bool,
  edit references: List<Ref>,
) -> Refused? {
  var attempt = @model, positions = List<Int>(), next = @model.records.size
  expected: Refused? = {
    if call is :set(counter, number) { attempt.set_counter(counter, number) }
    for request in call.requests() { positions.push(attempt.build(request)) }
    @model = attempt
    none
  } catch refused {
    some(refused)
  }

  results = call.run(edit @world) catch Refusal(refusal) {
    // The model goes further down an endless chain, where inheriting can bring it to a second
    // fault.
    if may_inherit and expected is not none and refusal is :association_cycle(_) {
      expect @model.never_ends(call.requests()[positions.size])
      return :association
    }

    // It also draws more numbers on the way, so it can reach one that was given.
    if expected == :repeated and refusal is :association_cycle(_) {
      expect @model.never_ends(call.requests()[positions.size])
      return :association
    }

    expect kind_of(refusal) == expected
    return expected
  }

  expect expected is none and results.map(it => Int(it.reference.index)) == positions
  for built in results {
    position = built.reference.index
    expect as_record(built.record) == @model.records[position]
    expect built.associated.map(as_record) == @model.records[next..position]
    expect built.reference.session == @model.name
    references.push(built.reference)
    next = position + 1
  }

  none
}

fn Branch.compare_state(self, references: [Ref]) {
  expect @world.records().map(as_record) == @model.records
  expect trait_names.all(name => @world.counter(name) == @model.next_number(name) - 1)
  expect shared_names.all(name => @world.shared_record(name)?.index == @model.shared.get(name))
  for reference in references {
    expected: Record? = if @model.has(reference) { @model.records[reference.index] } else { none }
    expect @world.get(reference).map(as_record) == expected
    expect @world.fields(reference).map(it => as_record(assemble(reference.factory, it)))
      == expected
  }
}

// How a call ended, where `refused` is none if it succeeded.
data Ending { call: Call, is_in_fork: Bool, refused: Refused? }

fn compare_with_model(
  seed: u64,
  may_inherit: Bool = false,
  may_set: Bool = false,
  batches_in_place: Bool = false,
) -> List<Ending> {
  var elsewhere = world_of([Factory { name: "a" }]).fork("elsewhere")
  foreign = make_ref(edit elsewhere, Request { factory: "a" })

  // All the branches draw from these references, so each is offered the others'.
  var dice = Dice { rng: random.new(seed), references: [foreign], may_inherit }
  catalog = Catalog {
    factories: factory_names[..3].map(name => dice.factory(name)),
    shared: shared_names[..2].map(name => (name, dice.request(1))),
  }

  var branches = List<Branch>(), endings = List<Ending>()
  branches.push(Branch {
    world: World.new("test", catalog),
    model: Model { name: "test", catalog },
  })

  for turn in 0..20 {
    if dice.rng.below(8) == 0 {
      parent = branches[dice.rng.below(branches.size)]
      name = "fork {turn}"
      branches.push(Branch {
        world: parent.world.fork(name),
        model: Model { ..parent.model, name },
      })
    }

    call: Call = if may_set and dice.rng.below(3) == 0 {
      :set(dice.pick(trait_names), dice.setting())
    } else if dice.rng.below(3) == 0 {
      requests = List.filled_by(dice.rng.below(4), _ => dice.request(0))
      if batches_in_place { :build_batch(requests) } else { :build_all(requests) }
    } else {
      :build(dice.request(0))
    }

    at = dice.rng.below(branches.size)
    refused = branches[at].compare_call(call, may_inherit, edit dice.references)
    branches[at].compare_state(dice.references)
    endings.push(Ending { call, is_in_fork: at > 0, refused })
  }

  for branch in branches { branch.compare_state(dice.references) }
  endings
}

test "a session and its forks agree with the model" (seed: u64) { _ = compare_with_model(seed) }

test "the generated builds, batches and forks often succeed, and meet every kind of refusal" {
  endings = List.filled_by(300, seed => compare_with_model(u64(seed))).flat_map(it => it)
  builds = endings.filter(it => it.call is :build(_))
  batches = endings.filter(it => it.call.requests().size > 1)
  in_forks = builds.filter(it => it.is_in_fork)
  for (group, successes) in [(builds, 500), (batches, 100), (in_forks, 200)] {
    expect group.count(it => it.refused is none) > successes
    for refused in Refused.all {
      count = group.count(it => it.refused == refused)
      is_possible = refused is not :nothing_to_inherit | :inheritance | :out_of_range | :repeated
      expect if is_possible { count >= 3 } else { count == 0 }
    }
  }
}

test "a session whose rules inherit agrees with the model" (seed: u64) {
  _ = compare_with_model(seed, may_inherit: true)
}

test "the generated calls that inherit often succeed, and meet every kind of refusal" {
  endings = List.filled_by(500, seed => compare_with_model(u64(seed), true)).flat_map(it => it)
  expect endings.count(it => it.refused is none) > 1500
  for refused in Refused.all {
    count = endings.count(it => it.refused == refused)
    expect if refused is :out_of_range | :repeated { count == 0 } else { count >= 20 }
  }
}

test "a session whose counters are set agrees with the model" (seed: u64, may_inherit: Bool) {
  _ = compare_with_model(seed, may_inherit, may_set: true)
}

test "the generated settings often succeed, and both they and builds are refused for repeating" {
  endings =
    List.filled_by(500, seed => compare_with_model(u64(seed), may_set: true)).flat_map(it => it)
  settings = endings.filter(it => it.call is :set(_, _))
  expect settings.count(it => it.refused is none) > 1500
  expect settings.count(it => it.refused == :out_of_range) >= 20
  expect settings.count(it => it.refused == :repeated) >= 20
  expect endings.count(it => it.call is :build(_) and it.refused == :repeated) >= 20
  expect endings.count(it => it.call is :build_all(_) and it.refused == :repeated) >= 5
}

test "batches that are built in place agree with the model" (seed: u64, may_inherit: Bool) {
  _ = compare_with_model(seed, may_inherit, may_set: each(false, true), batches_in_place: true)
}

test "an endless chain that hands down a growing sum is refused" {
  _ = compare_with_model(8389874294753742945, may_inherit: true)
}
