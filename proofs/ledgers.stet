// A plan forgets a record's rules once it's a draft, so the proofs keep a ledger of every record
// that a build has begun. No claim of the package's interface uses these terms.

part of factories

// A record's `id` is its position in `births` and `tables`.
spec data Ledger<F: Key + Copy + Owned, V: Copy + Owned> {
  births: List<Birth<F, V>>,
  tables: List<Table<F>>,
  // The position among the drafts of each record that has become one.
  positions: SpecMap<Int, Int>,
  // What asked for each of the session's records, and then for each draft.
  origins: List<Link<F, V>>,
  // How many records the session had.
  start: Size,
}

// What was known of a record when it was begun.
spec data Birth<F: Key + Copy + Owned, V: Copy + Owned> {
  origin: Link<F, V>,
  parent: Int?,
  winners: Map<F, Winner<F, V>>,
}

// A record's settled fields, and those of them that have a step of their own.
spec data Table<F: Key + Copy + Owned> { cells: SpecMap<F, Int>, steps: SpecMap<F, Step<F>> }

spec fn Ledger.after<F, V, R: Copy + Owned>(session: Session<F, V, R>) -> Ledger<F, V> {
  Ledger {
    births: [],
    tables: [],
    positions: SpecMap<Int, Int>(),
    origins: session.origins,
    start: session.entries.size,
  }
}

spec fn Ledger.with_birth(self, birth: Birth<F, V>) -> Ledger<F, V> {
  blank = Table { cells: SpecMap<F, Int>(), steps: SpecMap<F, Step<F>>() }
  Ledger { ..self, births: @births + [birth], tables: @tables + [blank] }
}

spec fn Ledger.with_field(self, id: Int, field: F, cell: Int, step: Step<F>?) -> Ledger<F, V> {
  table = @tables.get(id) else return self
  steps = if step is some(own) { table.steps.with_entry(field, own) } else { table.steps }
  Ledger {
    ..self,
    tables: @tables.with_item_at(id, Table { cells: table.cells.with_entry(field, cell), steps }),
  }
}

spec fn Ledger.with_draft(self, id: Int, position: Size) -> Ledger<F, V> {
  birth = @births.get(id) else return self
  Ledger {
    ..self,
    positions: @positions.with_entry(id, position),
    origins: @origins + [birth.origin],
  }
}

spec fn Ledger.cell_of(self, id: Int, field: F) -> Int? { (try @tables.get(id)).cells.get(field) }

spec fn Ledger.steps_of(self, id: Int) -> SpecMap<F, Step<F>> {
  if @tables.get(id) is some(table) { table.steps } else { SpecMap<F, Step<F>>() }
}

// The position that a record's parent will have in the session.
spec fn Ledger.parent_of(self, id: Int) -> Int? {
  parent = try (try @births.get(id)).parent
  at = try @positions.get(parent)

  // The ledger's numbers have no limit, but an entry keeps this in an Int. The bound shows that it
  // fits, and leaves out no draft, since no list is longer.
  if 0 <= at <= Size.largest() { @start + at } else { none }
}

// Whether a ledger has kept all that an earlier one had.
spec fn Ledger.extends(self, earlier: Ledger<F, V>) -> Bool {
  @start == earlier.start
    and earlier.births.is_prefix_of(@births)
    and earlier.origins.is_prefix_of(@origins)
    and (every id, at in earlier.positions { @positions.get(id) == some(at) })
    and earlier.tables.size <= @tables.size
    and every id, table in earlier.tables {
      (every field, cell in table.cells { @tables[id].cells.get(field) == some(cell) })
        and every field, step in table.steps { identical(@tables[id].steps.get(field), some(step)) }
    }
}

// Whether each record was begun with the rules that its request and its parent call for.
spec fn have_right_rules<F: Key + Copy + Owned, V: Copy + Owned, R: Copy + Owned>(
  births: [Birth<F, V>],
  session: Session<F, V, R>,
) -> Bool {
  opaque

  every id, birth in births {
    (if birth.parent is some(parent) { 0 <= parent < id and birth.origin is :fresh(_) })
      and birth.has_right_rules(offered_by(births, birth.parent), session)
  }
}

spec fn offered_by<F: Key + Copy + Owned, V: Copy + Owned>(
  births: [Birth<F, V>],
  parent: Int?,
) -> [F] {
  if parent is some(id) and births.get(id) is some(birth) {
    SpecMap.of(birth.winners).keys()
  } else {
    []
  }
}

spec fn Birth.has_right_rules<F, V, R: Copy + Owned>(
  self,
  offered: [F],
  session: Session<F, V, R>,
) -> Bool {
  opaque

  request = session.request_of(@origin) else return false
  factory = session.factories.get(request.factory) else return false
  factory.has_traits(request.traits) and every field: F {
    if factory.rule_for(request, field) is some(written) {
      @winners.has(field) and identical(rule_in(@winners, field), written.in_effect(offered))
    } else {
      not @winners.has(field)
    }
  }
}

// Whether each settled field has the cell that its rule calls for.
spec fn Ledger.follows_rules(self, cells: [Cell<F, V>]) -> Bool {
  opaque

  @tables.size == @births.size and every id, table in @tables {
    every field: F { @field_follows_rule(id, table, field, cells) }
  }
}

// A field that isn't settled has no step.
spec fn Ledger.field_follows_rule(
  self,
  id: Int,
  table: Table<F>,
  field: F,
  cells: [Cell<F, V>],
) -> Bool {
  cell = table.cells.get(field) else return not table.steps.has(field)
  @births.get(id) is some(birth)
    and rule_in(birth.winners, field) is some(rule)
    and @is_planned(rule, id, cell, cells)
    and identical(table.steps.get(field), step_of(rule, cells[cell]))
}

spec fn step_of<F: Key + Copy + Owned, V: Copy + Owned>(
  rule: Rule<F, V>,
  cell: Cell<F, V>,
) -> Step<F>? {
  match rule {
    :counter(name) => if cell is :counter(_, number) { :counter(name, number) } else { none }
    :derived(formula, dependencies) => :derived(formula, dependencies)
    else => none
  }
}

// This is `Session.is_followed`, for a cell.
spec fn Ledger.is_planned(self, rule: Rule<F, V>, id: Int, at: Int, cells: [Cell<F, V>]) -> Bool {
  opaque

  claim if result { 0 <= at < cells.size }

  cell = cells.get(at) else return false
  match rule {
    :value(wanted) => cell is :given(:value(held)) and identical(held, wanted)
    :counter(name) => cell is :counter(drawn, _) and drawn == name
    :derived(formula, dependencies) => cell is :derived(named, inputs)
      and named == formula
      and @tables.get(id) is some(table)
      and lists(inputs, dependencies, table.cells)
    :one(link) => cell is :given(:one(reference)) and @leads_to(link, reference, id)
    :many(links) => cell is :given(:many(references)) and @all_lead_to(links, references, id)
    :inherit(sought, _) => @births.get(id) is some(birth)
      and birth.parent is some(parent)
      and @cell_of(parent, sought) == some(at)
  }
}

// Whether `pairs` is these fields, each with its cell.
spec fn lists<F: Key + Copy + Owned>(
  pairs: [(F, Int)],
  fields: [F],
  table: SpecMap<F, Int>,
) -> Bool {
  pairs.size == fields.size and every at, field in fields {
    pairs[at].0 == field and table.get(field) == some(pairs[at].1)
  }
}

// Whether `pairs` has just the entries of a table.
spec fn is_listed<F: Key + Copy + Owned>(table: SpecMap<F, Int>, pairs: [(F, Int)]) -> Bool {
  (every (field, cell) in pairs { table.get(field) == some(cell) }) and every field, _ in table {
    any (listed, _) in pairs { listed == field }
  }
}

spec fn Step.is_asked<F, V: Copy + Owned>(
  self,
  field: F,
  table: SpecMap<F, Int>,
  cells: [Cell<F, V>],
) -> Bool {
  at = table.get(field) else return false
  cell = cells.get(at) else return false
  match self {
    :counter(name, number) => cell is :counter(drawn, given) and drawn == name and given == number
    :derived(formula, dependencies) =>
      cell is :derived(named, inputs) and named == formula and lists(inputs, dependencies, table)
  }
}

spec fn Ledger.leads_to(self, link: Link<F, V>, reference: Ref, owner: Int) -> Bool {
  match link {
    :fresh(_) => @was_begun_as(reference, link, some(owner))
    :shared(name) => is_shared_as(name, reference, @origins)
    :existing(known) => reference == known
  }
}

spec fn Ledger.all_lead_to(self, links: [Link<F, V>], references: [Ref], owner: Int) -> Bool {
  references.size == links.size
    and every at, link in links { @leads_to(link, references[at], owner) }
}

// Whether a reference is to a draft that has this origin and this parent.
spec fn Ledger.was_begun_as(self, reference: Ref, origin: Link<F, V>, parent: Int?) -> Bool {
  any id, birth in @births {
    @positions.get(id) is some(at)
      and @start + at == reference.index
      and birth.parent == parent
      and identical(birth.origin, origin)
  }
}

// Whether the drafts are the records that have positions, and each has all of its fields.
spec fn Ledger.lists_drafts<F, V, R: Copy + Owned>(
  self,
  drafts: [Draft<F>],
  session: Session<F, V, R>,
) -> Bool {
  opaque

  @start == session.entries.size
    and @origins.size == @start + drafts.size
    and session.origins.is_prefix_of(@origins)
    and (every id, at in @positions { 0 <= at < drafts.size and drafts[at].id == id })
    and every at, draft in drafts {
      @positions.get(draft.id) == some(at)
        and draft.reference.index == @start + at
        and @births.get(draft.id) is some(birth)
        and identical(@origins[@start + at], birth.origin)
        and session.request_of(birth.origin) is some(request)
        and draft.reference.factory == request.factory
        and @has_fields(draft.id, draft.fields)
    }
}

// Whether these are all of a record's fields, each with its cell.
spec fn Ledger.has_fields(self, id: Int, fields: [(F, Int)]) -> Bool {
  birth = @births.get(id) else return false
  (every (field, cell) in fields { @cell_of(id, field) == some(cell) })
    and every field, _ in birth.winners {
      any (listed, _) in fields { listed == field }
    }
}

spec fn Cell.references(self) -> [Ref] {
  if self is :given(content) { content.references() } else { [] }
}

// Whether a reference is that of one of the session's records, or of one of the first `end` drafts.
spec fn is_known<F: Key + Copy + Owned, V: Copy + Owned, R: Copy + Owned>(
  reference: Ref,
  session: Session<F, V, R>,
  drafts: [Draft<F>],
  end: Int,
) -> Bool {
  at = reference.index - session.entries.size
  if at < 0 {
    session.entries[reference.index].reference == reference
  } else {
    at < end and at < drafts.size and drafts[at].reference == reference
  }
}

// Whether all of a plan's references will resolve, once its drafts are added to the session.
spec fn all_resolve<F: Key + Copy + Owned, V: Copy + Owned, R: Copy + Owned>(
  cells: [Cell<F, V>],
  drafts: [Draft<F>],
  session: Session<F, V, R>,
) -> Bool {
  opaque

  (every cell in cells {
    every reference in cell.references() { is_known(reference, session, drafts, drafts.size) }
  })
    and every position, draft in drafts {
      every (_, cell) in draft.fields {
        0 <= cell < cells.size and every reference in cells[cell].references() {
          is_known(reference, session, drafts, position)
        }
      }
    }
}

// Whether a settled field points to a record.
spec fn is_held<F: Key + Copy + Owned, V: Copy + Owned>(
  reference: Ref,
  tables: [Table<F>],
  cells: [Cell<F, V>],
) -> Bool {
  opaque

  any table in tables {
    any _, at in table.cells {
      cells.get(at) is some(cell) and cell.references().has(reference)
    }
  }
}

proof fn cell_exists<F: Key + Copy + Owned, V: Copy + Owned>(
  ledger: Ledger<F, V>,
  id: Int,
  field: F,
  cell: Int,
  cells: [Cell<F, V>],
) {
  require ledger.follows_rules(cells), ledger.cell_of(id, field) == some(cell)
  claim 0 <= cell < cells.size
}

// Every field that was settled is still as its rule says.
proof fn all_stay_planned<F: Key + Copy + Owned, V: Copy + Owned>(
  before: Ledger<F, V>,
  after: Ledger<F, V>,
  cells: [Cell<F, V>],
  more: [Cell<F, V>],
) {
  require after.extends(before), cells.is_prefix_of(more)
  claim every rule: Rule<F, V> {
    every id: Int {
      every cell: Int {
        if before.is_planned(rule, id, cell, cells) { after.is_planned(rule, id, cell, more) }
      }
    }
  }
}

proof fn all_stay_held<F: Key + Copy + Owned, V: Copy + Owned>(
  before: Ledger<F, V>,
  after: Ledger<F, V>,
  cells: [Cell<F, V>],
  more: [Cell<F, V>],
) {
  require after.extends(before), cells.is_prefix_of(more)
  claim every reference: Ref {
    if is_held(reference, before.tables, cells) { is_held(reference, after.tables, more) }
  }
}
