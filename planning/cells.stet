// Runs a field's rule, which gives it a cell.

part of factories

// A field's content, or what to ask `derive` for it.
type Cell<F: Key + Copy + Owned, V: Copy + Owned> =
  | given(Stored<V>)
  | counter(Text, Int)
  // A formula, and the cell of each of its dependencies.
  | derived(Text, List<(F, Int)>)

// Returns the cell that a rule gives a field. It's a new one, unless the field is inherited. The
// fields that the rule reads have to be settled.
fn Plan.run<F, V, R: Copy + Owned>(
  edit self,
  session: Session<F, V, R>,
  outline_at: Int,
  field: F,
  rule: Rule<F, V>,
) -> Int fails Refusal<F> {
  from session, rule

  proved require @is_ready(session) and @is_at(outline_at)
  claim if succeeds { @is_ready(session) and @extends(old self) }
  claim if succeeds {
    @ledger.is_planned(rule, @outlines[outline_at].id, result, @cells)
      and is_unused(step_of(rule, @cells[result]), @ledger.tables, @counters, session)
      and @adds_no_spare(old self, @cells[result].references())
  }

  depth = @trail.depth()
  if rule is :one(_) | :many(_) { @trail.enter_association(@outlines[outline_at], field) }
  cell: Cell<F, V> = match rule {
    :value(value) => :given(Frozen.of(:value(value)))
    :counter(name) => :counter(name, @draw(session, name))
    :derived(formula, dependencies) =>
      :derived(formula, @cells_of(session, outline_at, dependencies))
    :one(link) => :given(Frozen.of(:one(@follow(session, outline_at, link))))
    :many(links) => :given(Frozen.of(:many(@follow_all(session, outline_at, links))))
    :inherit(sought, _) => return @inherited_cell(session, outline_at, sought)
  }

  @trail.leave_to(depth)
  @add_cell(session, cell)
}

fn Plan.add_cell<F, V, R: Copy + Owned>(
  edit self,
  session: Session<F, V, R>,
  take cell: Cell<F, V>,
) -> Int {
  proved require @is_ready(session)
  proved require every reference in cell.references() {
    is_known(reference, session, @drafts, @drafts.size)
  }

  proved require if cell is :derived(_, inputs) {
    every (_, input) in inputs { input < @cells.size }
  }

  claim @is_ready(session) and result == (old self).cells.size
  claim identical(self, Plan { ..old self, cells: @cells })
    and identical(@cells, (old self).cells + [old cell])
  claim every reference: Ref {
    if is_held(reference, @ledger.tables, (old self).cells) {
      is_held(reference, @ledger.tables, @cells)
    }
  }

  @cells.push(cell)
  @cells.size - 1
}

// Returns each of these settled fields with its cell.
fn Plan.cells_of<F, V, R: Copy + Owned>(
  self,
  session: Session<F, V, R>,
  outline_at: Int,
  fields: [F],
) -> List<(F, Int)> {
  proved require @is_ready(session) and @is_at(outline_at)
  claim @ledger.tables.get(@outlines[outline_at].id) is some(table)
    and lists(result, fields, table.cells)

  fields.map(field => (field, @outlines[outline_at].settled_cell(field)))
}

// Returns the cell of a settled field of a record's parent.
fn Plan.inherited_cell<F, V, R: Copy + Owned>(
  self,
  session: Session<F, V, R>,
  outline_at: Int,
  sought: F,
) -> Int {
  proved require @is_ready(session) and @is_at(outline_at)
  claim @ledger.births.get(@outlines[outline_at].id) is some(birth)
    and birth.parent is some(id)
    and @ledger.cell_of(id, sought) == some(result)
    and 0 <= result < @cells.size

  parent = @outlines[outline_at].inherits_from()
  cell = @outlines[parent].settled_cell(sought)

  // The claim is proved without this here, but only by a long search in a user's project.
  proof cell_exists(@ledger, @outlines[parent].id, sought, cell, @cells)
  cell
}
