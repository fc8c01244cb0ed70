// A slow, plain version of a build, which shares no code with the package. It looks each rule up
// when it's needed, computes each field as it's settled, and spots an endless chain by going too
// deep.
import factories { Catalog, Factory, Link, Ref, Request, Rule }
import ./world { Field }

// A record's fields. An association is the positions of its records. A sum that's handed down an
// endless chain can grow `too_large` before the chain is refused, and that matches no real record.
pub type Cell = number(Int) | one(Int) | many(List<Int>) | too_large
pub data Record { factory: Text, cells: Map<Field, Cell> }

pub type Refused =
  | factory
  | name_of_trait
  | field
  | shared
  | dependency
  | derivation
  | association
  | dangling
  | nothing_to_inherit
  | inheritance
  | out_of_range
  | repeated

// A fork is a copy with another name.
pub data Model {
  name: Text,
  catalog: Catalog<Field, Int>,
  records: List<Record> = [],
  // For each record, the name of the session that built it.
  builders: List<Text> = [],
  // All that has happened to the counters, oldest first.
  history: List<(Text, Event)> = [],
  shared: Map<Text, Int> = Map(),
  // Every record that has been begun.
  attempts: List<Attempt> = [],
}

pub type Event = set_to(Int) | gave(Int)

pub data Attempt {
  rules: Rules,
  // Its position in `attempts`.
  parent: Int?,
  depth: Int,
  begun: List<Field> = [],
  cells: Map<Field, Cell> = Map(),
}

// This is far deeper than a generated catalog can go without repeating itself.
const too_deep = 150

pub fn Model.next_number(self, counter: Str) -> Int {
  (_, latest) = @history.last_where(it => it.0 == counter) else return 1
  match latest {
    :set_to(number) => number
    :gave(number) => number + 1
  }
}

pub fn Model.set_counter(edit self, counter: Text, number: Int) fails Refused {
  if number is not 1..=1_000_000_000_000_000_000 { fail :out_of_range }
  if @history.has((counter, :gave(number))) { fail :repeated }
  @history.push((counter, :set_to(number)))
}

// Returns the new record's position. After a failure, the model has to be thrown away.
pub fn Model.build(
  edit self,
  request: Request<Field, Int>,
  parent: Int? = none,
  depth: Int = 0,
) -> Int fails Refused {
  if depth > too_deep { fail :association }
  factory = @catalog.factories.first_where(it => it.name == request.factory) else fail :factory
  written = rules_by_priority(factory, request)
  var fields = List<Field>()
  for (field, _) in written { fields.push_unique(field) }

  offered: List<Field> = if parent is some(at) { @attempts[at].rules.map(it => it.0) } else { [] }
  rules = fields.map(field => (field, in_effect(rule_for(written, field), offered)))

  for field in fields {
    if not dependencies(rules, field).all(it => fields.has(it)) { fail :dependency }
  }

  for field in fields {
    if is_endless(rules, field, fields.size) { fail :derivation }
  }

  attempt = @attempts.size
  @attempts.push(Attempt { rules, parent, depth })
  for field in fields {
    if rule_for(rules, field) is not :derived(_, _) { _ = @settle(attempt, field) }
  }

  cells = Map.of(fields, field => (field, @settle(attempt, field)))
  @records.push(Record { factory: request.factory, cells })
  @builders.push(@name)
  @records.size - 1
}

// Every formula here is the world's "sum".
fn Model.settle(edit self, attempt: Int, field: Field) -> Cell fails Refused {
  if @attempts[attempt].cells.get(field) is some(cell) { return cell }
  if @attempts[attempt].begun.has(field) { fail :inheritance }
  @attempts[attempt].begun.push(field)
  cell: Cell = match rule_for(@attempts[attempt].rules, field) {
    :value(n) => :number(n)
    :counter(name) => {
      number = @next_number(name)
      if @history.has((name, :gave(number))) { fail :repeated }
      @history.push((name, :gave(number)))
      :number(number)
    }
    :one(link) => :one(@position(link, attempt))
    :many(links) => :many(links.map(link => @position(link, attempt)))
    :derived(_, needed) => sum_of(Set.of(needed).keys().map(it => @settle(attempt, it)))
    :inherit(sought, _) =>
      @settle(@attempts[attempt].parent else panic("it offered the field"), sought)
  }

  @attempts[attempt].cells[field] = cell
  cell
}

// Whether a request leads to associations without end, whatever else may be wrong with it.
pub fn Model.never_ends(
  self,
  request: Request<Field, Int>,
  offered: [Field] = [],
  depth: Int = 0,
) -> Bool {
  if depth > too_deep { return true }
  factory = @catalog.factories.first_where(it => it.name == request.factory) else return false
  rules = rules_by_priority(factory, request) catch _ { return false }
  fields = Set.of(rules.map(it => it.0)).keys()
  links = fields.flat_map(field => links_of(in_effect(rule_for(rules, field), offered) catch _ {
    :many([])
  }))

  links.any(link => match link {
    :fresh(inner) => @never_ends(inner, fields, depth + 1)
    :shared(name) => @catalog.shared.any(it => it.0 == name and @never_ends(it.1, [], depth + 1))
    :existing(_) => false
  })
}

fn sum_of(inputs: [Cell]) -> Cell {
  var total = 0
  for input in inputs {
    if input is :too_large { return :too_large }
    if input is :number(n) { total = total.checked_add(n) else return :too_large }
  }

  :number(total)
}

fn links_of(rule: Rule<Field, Int>) -> List<Link<Field, Int>> {
  match rule {
    :one(link) => [link]
    :many(links) => links
    else => []
  }
}

// No two sessions in a test have the same name, so the name and the position settle this.
pub fn Model.has(self, reference: Ref) -> Bool {
  @builders.get(reference.index) == reference.session
}

fn Model.position(edit self, link: Link<Field, Int>, owner: Int) -> Int fails Refused {
  depth = @attempts[owner].depth
  match link {
    :fresh(request) => @build(request, owner, depth + 1)
    :existing(reference) => if @has(reference) { reference.index } else { fail :dangling }
    :shared(name) => {
      if not @shared.has(name) {
        (_, request) = @catalog.shared.first_where(it => it.0 == name) else fail :shared
        position = @build(request, none, depth + 1)
        @shared[name] = position
      }

      @shared[name]
    }
  }
}

pub type Rules = List<(Field, Rule<Field, Int>)>

// Every rule that applies, weakest first.
fn rules_by_priority(factory: Factory<Field, Int>, request: Request<Field, Int>) -> Rules
    fails Refused {
  var rules = factory.defaults
  for name in request.traits {
    rules += (factory.traits.first_where(it => it.name == name) else fail :name_of_trait).rules
  }

  written = factory.defaults + factory.traits.flat_map(it => it.rules)
  var declared = written.map(it => it.0)
  for (_, rule) in written + request.overrides {
    if last_fallback(rule) is :derived(_, needed) { declared += needed }
  }

  if request.overrides.any(it => not declared.has(it.0)) { fail :field }
  rules + request.overrides
}

fn last_fallback(rule: Rule<Field, Int>) -> Rule<Field, Int> {
  if rule is :inherit(_, some(fallback)) { last_fallback(fallback) } else { rule }
}

fn in_effect(rule: Rule<Field, Int>, offered: [Field]) -> Rule<Field, Int> fails Refused {
  :inherit(sought, fallback) = rule else return rule
  if offered.has(sought) {
    rule
  } else {
    in_effect(fallback else fail :nothing_to_inherit, offered)
  }
}

fn rule_for(rules: Rules, field: Field) -> Rule<Field, Int> {
  (rules.last_where(it => it.0 == field) else panic("the field has a rule")).1
}

fn dependencies(rules: Rules, field: Field) -> List<Field> {
  if rule_for(rules, field) is :derived(_, fields) { fields } else { [] }
}

fn is_endless(rules: Rules, field: Field, steps_left: Int) -> Bool {
  steps_left == 0 or dependencies(rules, field).any(it => is_endless(rules, it, steps_left - 1))
}
