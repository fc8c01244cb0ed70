// Draws the random catalogs and calls that generated.tests runs.
import factories { Catalog, Factory, Link, Ref, Request, Rule, Trait }
import random
import ./world { Field }

// There are few names, so that things collide. The last of each list is never defined.
const factory_names: List<Text> = ["a", "b", "c", "nothing"]
pub const trait_names: List<Text> = ["x", "y", "nothing"]
pub const shared_names: List<Text> = ["s", "t", "nothing"]
const field_names: List<Field> = [:id, :price, :tax, :owner, :parts]

// What's drawn, besides plain rules and builds.
pub data Mix { has_inherits: Bool = false, has_settings: Bool = false, batch: Batching = :copying }

// Whether a batch is built by `build_all` or by `build_batch`.
pub type Batching = copying | in_place

pub type Call =
  | build(Request<Field, Int>)
  | build_all(List<Request<Field, Int>>)
  | build_batch(List<Request<Field, Int>>)
  | set(Text, Int)

// `references` is what an `:existing` link may point to.
pub data Dice { rng: random.Rng, mix: Mix, references: List<Ref> }

fn Dice.pick<T: Copy>(edit self, names: [T]) -> T {
  if @rng.below(30) == 0 { names[names.size - 1] } else { names[@rng.below(names.size - 1)] }
}

fn Dice.link(edit self, depth: Int) -> Link<Field, Int> {
  match @rng.below(5) {
    0 | 1 => :shared(@pick(shared_names))
    2 if @references.size > 1 => :existing(@pick(@references.reversed()))
    else => :fresh(@request(depth + 1))
  }
}

fn Dice.rule(edit self, depth: Int) -> Rule<Field, Int> {
  if @mix.has_inherits and @rng.below(3) == 0 {
    sought = field_names[@rng.below(field_names.size)]
    return :inherit(sought, if @rng.below(12) == 0 { none } else { @rule(depth) })
  }

  match @rng.below(14) {
    0..=2 => :counter(@pick(trait_names))
    3..=5 => :derived("sum", List.filled_by(@rng.below(3), _ => @pick(field_names)))
    6 | 7 => :one(@link(depth))
    8 => :many(List.filled_by(@rng.below(3), _ => @link(depth)))
    else => :value(@rng.below(1000))
  }
}

fn Dice.rules(edit self, depth: Int) -> List<(Field, Rule<Field, Int>)> {
  List.filled_by(if depth > 2 { 0 } else { @rng.below(3) }, _ => (@pick(field_names), @rule(depth)))
}

fn Dice.request(edit self, depth: Int) -> Request<Field, Int> {
  Request {
    factory: @pick(factory_names),
    traits: List.filled_by(@rng.below(3), _ => @pick(trait_names)),
    overrides: @rules(depth),
  }
}

fn Dice.factory(edit self, name: Str) -> Factory<Field, Int> {
  var defaults = field_names[..4].map(field => (field, @rule(1)))
  @rng.shuffle(edit defaults)

  // Parents have to differ in their fields, so that a rule is sometimes inherited and sometimes
  // not.
  if @mix.has_inherits { defaults.truncate(3 + @rng.below(2)) }
  Factory {
    name,
    defaults,
    traits: trait_names[..2].map(it => Trait { name: it, rules: @rules(1) }),
  }
}

// Most are close together, so that a counter often meets the numbers that it has given.
fn Dice.setting(edit self) -> Int {
  if @rng.below(20) == 0 { 1_000_000_000_000_000_001 } else { @rng.below(12) }
}

pub fn Dice.catalog(edit self) -> Catalog<Field, Int> {
  Catalog {
    factories: factory_names[..3].map(name => @factory(name)),
    shared: shared_names[..2].map(name => (name, @request(1))),
  }
}

pub fn Dice.call(edit self) -> Call {
  if @mix.has_settings and @rng.below(3) == 0 { return :set(@pick(trait_names), @setting()) }
  if @rng.below(3) != 0 { return :build(@request(0)) }
  requests = List.filled_by(@rng.below(4), _ => @request(0))
  match @mix.batch {
    :copying => :build_all(requests)
    :in_place => :build_batch(requests)
  }
}
