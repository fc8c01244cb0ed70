// A slow, plain version of a build, which shares no code with the package. It looks each rule up
// when it's needed, computes derived fields on demand, and spots a cycle by going too deep.
import factories { Catalog, Factory, Link, Ref, Request, Rule }
import ./world { Field }

// A record's fields. An association is the positions of its records.
pub type Cell = number(Int) | one(Int) | many(List<Int>)
pub data Record { factory: Text, cells: Map<Field, Cell> }

pub type Refused =
  | factory
  | name_of_trait
  | field
  | shared
  | dependency
  | derivation
  | association
  | dangling

// A fork is a copy with another name.
pub data Model {
  name: Text,
  catalog: Catalog<Field, Int>,
  records: List<Record> = [],
  // For each record, the name of the session that built it.
  builders: List<Text> = [],
  // A counter's name, once for each number that it has given.
  draws: List<Text> = [],
  shared: Map<Text, Int> = Map(),
}

// This is far deeper than a generated catalog can go without repeating itself.
const too_deep = 150

// Returns the new record's position. After a failure, the model has to be thrown away.
pub fn Model.build(edit self, request: Request<Field, Int>, depth: Int = 0) -> Int fails Refused {
  if depth > too_deep { fail :association }
  factory = @catalog.factories.first_where(it => it.name == request.factory) else fail :factory
  rules = rules_by_priority(factory, request)
  var fields = List<Field>()
  for (field, _) in rules { fields.push_unique(field) }

  for field in fields {
    if not dependencies(rules, field).all(it => fields.has(it)) { fail :dependency }
  }

  for field in fields {
    if is_endless(rules, field, fields.size) { fail :derivation }
  }

  var cells = Map<Field, Cell>()
  for field in fields {
    match rule_for(rules, field) {
      :value(n) => cells[field] = :number(n)
      :counter(name) => {
        @draws.push(name)
        cells[field] = :number(@draws.count(it => it == name))
      }
      :one(link) => cells[field] = :one(@position(link, depth))
      :many(links) => cells[field] = :many(links.map(link => @position(link, depth)))
      :derived(_, _) => {}
      :inherit(_, _) => panic("no generated rule inherits")
    }
  }

  @records.push(Record {
    factory: request.factory,
    cells: Map.of(fields, field => (field, final_cell(rules, cells, field))),
  })

  @builders.push(@name)
  @records.size - 1
}

// No two sessions in a test have the same name, so the name and the position settle this.
pub fn Model.has(self, reference: Ref) -> Bool {
  @builders.get(reference.index) == reference.session
}

fn Model.position(edit self, link: Link<Field, Int>, depth: Int) -> Int fails Refused {
  match link {
    :fresh(request) => @build(request, depth + 1)
    :existing(reference) => if @has(reference) { reference.index } else { fail :dangling }
    :shared(name) => {
      if not @shared.has(name) {
        (_, request) = @catalog.shared.first_where(it => it.0 == name) else fail :shared
        position = @build(request, depth + 1)
        @shared[name] = position
      }

      @shared[name]
    }
  }
}

type Rules = List<(Field, Rule<Field, Int>)>

// Every rule that applies, weakest first.
fn rules_by_priority(factory: Factory<Field, Int>, request: Request<Field, Int>) -> Rules
    fails Refused {
  var rules = factory.defaults
  for name in request.traits {
    rules += (factory.traits.first_where(it => it.name == name) else fail :name_of_trait).rules
  }

  written = factory.defaults + factory.traits.flat_map(it => it.rules)
  var declared = written.map(it => it.0)
  for (_, rule) in written + request.overrides {
    if rule is :derived(_, needed) { declared += needed }
  }

  if request.overrides.any(it => not declared.has(it.0)) { fail :field }
  rules + request.overrides
}

fn rule_for(rules: Rules, field: Field) -> Rule<Field, Int> {
  (rules.last_where(it => it.0 == field) else panic("the field has a rule")).1
}

fn dependencies(rules: Rules, field: Field) -> List<Field> {
  if rule_for(rules, field) is :derived(_, fields) { fields } else { [] }
}

fn is_endless(rules: Rules, field: Field, steps_left: Int) -> Bool {
  steps_left == 0 or dependencies(rules, field).any(it => is_endless(rules, it, steps_left - 1))
}

// Every formula here is the world's "sum".
fn final_cell(rules: Rules, cells: Map<Field, Cell>, field: Field) -> Cell {
  if cells.get(field) is some(cell) { return cell }
  inputs = Set.of(dependencies(rules, field)).keys()
  :number(inputs.sum(it => if final_cell(rules, cells, it) is :number(n) { n } else { 0 }))
}
