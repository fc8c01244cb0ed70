// Runs random catalogs and requests through both the package and the model.
import factories { Catalog, Factory, Link, Ref, Refusal, Request, Rule, Trait }
import random
import ./model { Cell, Model, Record, Refused }
import ./world { Field, Row, World, assemble, derive, make_ref, world_of }

// There are few names, so that things collide. The last of each list is never defined.
const factory_names: List<Text> = ["a", "b", "c", "nothing"]
const trait_names: List<Text> = ["x", "y", "nothing"]
const shared_names: List<Text> = ["s", "t", "nothing"]
const field_names: List<Field> = [:id, :price, :tax, :owner, :parts]

type Dice { rng: random.Rng, references: List<Ref> }

fn Dice.pick<T: Copy>(edit self, names: [T]) -> T {
  if @rng.below(30) == 0 { names[names.size - 1] } else { names[@rng.below(names.size - 1)] }
}

fn Dice.link(edit self, depth: Int) -> Link<Field, Int> {
  match @rng.below(5) {
    0 | 1 => :shared(@pick(shared_names))
    2 if @references.size > 1 => :existing(@pick(@references.reversed()))
    else => :fresh(@request(depth + 1))
  }
}

fn Dice.rule(edit self, depth: Int) -> Rule<Field, Int> {
  match @rng.below(14) {
    0..=2 => :counter(@pick(trait_names))
    3..=5 => :derived("sum", List.filled_by(@rng.below(3), _ => @pick(field_names)))
    6 | 7 => :one(@link(depth))
    8 => :many(List.filled_by(@rng.below(3), _ => @link(depth)))
    else => :value(@rng.below(1000))
  }
}

fn Dice.rules(edit self, depth: Int) -> List<(Field, Rule<Field, Int>)> {
  List.filled_by(if depth > 2 { 0 } else { @rng.below(3) }, _ => (@pick(field_names), @rule(depth)))
}

fn Dice.request(edit self, depth: Int) -> Request<Field, Int> {
  Request {
    factory: @pick(factory_names),
    traits: List.filled_by(@rng.below(3), _ => @pick(trait_names)),
    overrides: @rules(depth),
  }
}

fn Dice.factory(edit self, name: Str) -> Factory<Field, Int> {
  var defaults = field_names[..4].map(field => (field, @rule(1)))
  @rng.shuffle(edit defaults)
  Factory {
    name,
    defaults,
    traits: trait_names[..2].map(it => Trait { name: it, rules: @rules(1) }),
  }
}

fn as_record(row: Row) -> Record {
  var cells = Map<Field, Cell>()
  for field, content in row.contents {
    cells[field] = match content {
      :value(n) => :number(n)
      :one(reference) => :one(reference.index)
      :many(references) => :many(references.map(it => it.index))
    }
  }

  Record { factory: row.factory, cells }
}

fn kind_of(refusal: Refusal<Field>) -> Refused {
  match refusal {
    :unknown_factory(_) => :factory
    :unknown_trait(_, _) => :name_of_trait
    :unknown_field(_, _) => :field
    :unknown_shared(_) => :shared
    :missing_dependency(_, _, _) => :dependency
    :derivation_cycle(_, _) => :derivation
    :association_cycle(_) => :association
    :dangling_reference(_) => :dangling
    :duplicate_factory(_) | :duplicate_trait(_, _) | :duplicate_shared(_) =>
      panic("not from a build")
  }
}

// Returns how each of a session's builds ended, which is none for one that succeeded.
fn compare_with_model(seed: u64) -> List<Refused?> {
  var elsewhere = world_of([Factory { name: "a" }]).fork("elsewhere")
  foreign = make_ref(edit elsewhere, Request { factory: "a" })
  var dice = Dice { rng: random.new(seed), references: [foreign] }
  catalog = Catalog {
    factories: factory_names[..3].map(name => dice.factory(name)),
    shared: shared_names[..2].map(name => (name, dice.request(1))),
  }

  var world = World.new("test", catalog), model = Model { catalog }, endings = List<Refused?>()
  for _ in 0..12 {
    request = dice.request(0)
    var attempt = model
    expected: Refused? = {
      _ = attempt.build(request)
      model = attempt
      none
    } catch refused {
      some(refused)
    }

    ending: Refused? = {
      built = world.build(request, derive, assemble)
      expect as_record(built.record) == model.records[built.reference.index]
      dice.references.push(built.reference)
      none
    } catch Refusal(refusal) {
      some(kind_of(refusal))
    }

    expect ending == expected
    expect world.records().map(as_record) == model.records
    expect trait_names.all(name => world.counter(name) == model.draws.count(it => it == name))
    expect shared_names.all(name => world.shared_record(name)?.index == model.shared.get(name))
    endings.push(ending)
  }

  endings
}

test "a session agrees with the model" (seed: u64) { _ = compare_with_model(seed) }

test "the generated builds often succeed, and meet every kind of refusal" {
  endings = List.filled_by(300, seed => compare_with_model(u64(seed))).flat_map(it => it)
  expect endings.count(it => it is none) > 500
  for refused in Refused.all { expect endings.count(it => it == refused) >= 3 }
}
