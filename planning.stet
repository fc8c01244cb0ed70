// The first half of a build, which works out what to make. It only reads the session and runs none
// of the user's code, so a request that's refused has no effect.

part of factories

// What a build or a batch will add to the session.
type Plan<F: Key + Copy + Owned, V: Copy + Owned> {
  // What tells this build's references from those of any other.
  stamp: Int,
  // The records that have been begun and aren't drafts yet, oldest first.
  outlines: List<Outline<F, V>> = [],
  // The records whose fields are all settled. Each comes after the records that it points to.
  drafts: List<Draft<F>> = [],
  // What the settled fields will hold. A formula's cell comes after those of its dependencies.
  cells: List<Cell<F, V>> = [],
  // The catalog's associations that led to the record that's being planned, outermost first.
  trail: List<Visit<F>> = [],
  // Whether any record of the latest request has used a fallback.
  has_fallen_back: Bool = false,
  // The fields that are being settled. Each waits for the next.
  waiting: List<Wait<F, V>> = [],
  // The last number drawn from each counter that this build uses.
  counters: Map<Text, Int> = Map(),
  // The shared records that are among the drafts.
  shared_records: Map<Text, Ref> = Map(),
  ledger: ProofOnly<Ledger<F, V>>,
}

// A record whose fields are being settled.
type Outline<F: Key + Copy + Owned, V: Copy + Owned> {
  factory: Str,
  // The outline of the record whose fresh association builds it.
  parent: Int?,
  // How long the trail was when it was begun.
  depth: Size,
  // An inherit has given way to its fallback here, unless the parent has the field.
  winners: Map<F, Winner<F, V>>,
  // Its place in the ledger.
  id: ProofOnly<Int>,
  // How much of the trail comes before its oldest ancestor. The rest has no shared record.
  floor: ProofOnly<Size>,
}

// How far a field has got. One that's waiting has a position among those that are. One that's
// settled has a cell, which it shares with those that inherit it.
type Progress = untouched | waiting(Int) | settled(Int)

// A field that's being settled.
type Wait<F: Key + Copy + Owned, V: Copy + Owned> {
  // Its record's outline.
  record: Int,
  field: F,
  rule: read Rule<F, V>,
  // How many of the fields that its rule reads have been asked for.
  asked: Size = 0,
}

// A record that has all it needs apart from the user's functions. It has the cell of each field, in
// the order to compute them.
type Draft<F: Key + Copy + Owned> { reference: Ref, fields: List<(F, Int)>, id: ProofOnly<Int> }

// A field's content, or what to ask `derive` for it.
type Cell<F: Key + Copy + Owned, V: Copy + Owned> =
  | given(Stored<V>)
  | counter(Text, Int)
  // A formula, and the cell of each of its dependencies.
  | derived(Text, List<(F, Int)>)

fn Plan.after<F, V, R: Copy + Owned>(session: Session<F, V, R>) -> Plan<F, V> uses Random {
  claim result.is_ready(session) and result.drafts.is_empty() and result.ledger.births.is_empty()

  // `Random.below` wouldn't do, since a generated test often gives it the same number twice.
  Plan { stamp: clock.random_id(Int.max_value()), ledger: proof_only(Ledger.after(session)) }
}

// Plans a record that the user asked for, and returns the reference that it will have.
fn Plan.add_request<F, V, R: Copy + Owned>(
  edit self,
  session: Session<F, V, R>,
  request: Request<F, V>,
) -> Ref fails Refusal<F> {
  from session, request

  proved require @is_ready(session)
  claim if succeeds { @is_ready(session) and @extends(old self) }
  claim if succeeds { @adds_no_spare(old self, [result]) }
  claim if succeeds {
    @ledger.answers(request, result, @drafts)
      and result.index == session.size() + @drafts.size - 1
      and @drafts.size > (old self).drafts.size
      and result.factory == request.factory
  }

  claim if session.lacks_a_trait(request) { fails :unknown_trait(_, _) }

  @has_fallen_back = false
  @add_record(session, request, none, proof_only(:fresh(request)))
}

fn Plan.add_requests<F, V, R: Copy + Owned>(
  edit self,
  session: Session<F, V, R>,
  requests: [Request<F, V>],
) -> List<Ref> fails Refusal<F> {
  from session, requests

  proved require @is_ready(session)
  claim if succeeds { @is_ready(session) and @extends(old self) }
  claim if succeeds { @adds_no_spare(old self, result) }
  claim if succeeds { @ledger.answers_all(requests, result, @drafts) }
  claim if any request in requests { session.lacks_a_trait(request) } { fails }

  var references = List<Ref>()
  for done, request in requests {
    // Each draft so far is in `references`, or is held by a field.
    invariant @is_ready(session) and @extends(old self) and @adds_no_spare(old self, references)
    invariant @ledger.answers_all(requests[..done], references, @drafts)

    spec before = self
    spec earlier = references
    references.push(@add_request(session, request))
    proof steps_add_up(old self, before, self, earlier, [references[done]], references)
  }

  references
}

// Plans a record, after the records that it needs, and returns the reference that it will have.
// This and `settle_all` are inline to save stack at each link of a chain of associations.
inline fn Plan.add_record<F, V, R: Copy + Owned>(
  edit self,
  session: Session<F, V, R>,
  request: Request<F, V>,
  parent: Int?,
  origin: ProofOnly<Link<F, V>>,
) -> Ref fails Refusal<F> {
  from session, request

  proved require @is_ready(session) and identical(session.request_of(origin), some(request))
  proved require if parent is some(record) { @is_at(record) and origin is :fresh(_) }

  // If this record is a shared one, the caller has yet to note that.
  claim if succeeds {
    @is_sound(session) and @shares_once(session, result.index) and @extends(old self)
  }

  claim if succeeds {
    @drafts.last() is some(draft)
      and draft.reference == result
      and draft.id == (old self).ledger.births.size
      and result.index == session.size() + @drafts.size - 1 == @ledger.origins.size - 1
      and result.factory == request.factory
      and identical(@ledger.origins[result.index], origin)
      and @ledger.positions.get(draft.id) == some(@drafts.size - 1)
      and @ledger.births.get(draft.id) is some(birth)
      and identical(birth.origin, origin)
      and birth.parent == (old self).id_of(parent)
  }

  claim if succeeds {
    every at in (old self).drafts.size..@drafts.size - 1 {
      is_held(@drafts[at].reference, @ledger.tables, @cells)
    }
  }

  claim if session.lacks_a_trait(request) { fails :unknown_trait(_, _) }

  order = @begin(session, request, parent, origin)

  fields = @settle_all(session, @outlines.size - 1, order)
  @end(session, fields)
}

// Adds a record's outline, and returns its fields in the order of their turns.
fn Plan.begin<F, V, R: Copy + Owned>(
  edit self,
  session: Session<F, V, R>,
  request: Request<F, V>,
  parent: Int?,
  origin: ProofOnly<Link<F, V>>,
) -> List<F> fails Refusal<F> {
  from session, request

  proved require @is_ready(session) and identical(session.request_of(origin), some(request))
  proved require if parent is some(record) { @is_at(record) and origin is :fresh(_) }
  claim if succeeds {
    @is_ready(session) and @keeps(old self) and @is_at(@outlines.size - 1)
  }

  claim if succeeds {
    identical(self, Plan {
      ..old self,
      outlines: @outlines,
      ledger: @ledger,
      has_fallen_back: @has_fallen_back,
    })
      and @outlines.last() is some(outline)
      and identical(@outlines, (old self).outlines + [outline])
      and outline.id == (old self).ledger.births.size == @ledger.births.size - 1
      and @ledger.births.last() is some(birth)
      and identical(birth.origin, origin)
      and birth.parent == (old self).id_of(parent)
      and every field, _ in birth.winners { result.has(field) }
  }

  claim if session.lacks_a_trait(request) { fails :unknown_trait(_, _) }

  factory = session.factories.get(request.factory) else fail :unknown_factory(request.factory)
  var winners = factory.winning_rules(request)
  spec written = winners
  inheritable: read Map<F, Winner<F, V>>? = if parent is some(at) {
    @outlines[at].winners
  } else {
    none
  }

  spec offered = fields_in(inheritable)
  if fall_back(factory.name, edit winners, inheritable) { @has_fallen_back = true }

  order = dependencies_first(factory.name, winners)
  spec birth = Birth { origin, parent: @id_of(parent), winners }
  proof birth_is_right(birth, written, offered, offered_by(@ledger.births, birth.parent), session)
  @outlines.push(Outline {
    factory: request.factory,
    parent,
    depth: @trail.size,
    winners,
    id: proof_only(@drafts.size + @outlines.size),
    floor: proof_only(if parent is some(at) { @outlines[at].floor } else { @trail.size }),
  })

  @ledger = proof_only(@ledger.with_birth(birth))
  proof all_stay_planned((old self).ledger, @ledger, @cells, @cells)
  proof one_more_outline(
    (old self).ledger,
    birth,
    (old self).outlines,
    @outlines[@outlines.size - 1],
    @drafts,
    session,
  )
  order
}

// Turns the newest outline into a draft.
fn Plan.end<F, V, R: Copy + Owned>(
  edit self,
  session: Session<F, V, R>,
  take fields: List<(F, Int)>,
) -> Ref {
  proved require @is_ready(session)
  proved require every wait in @waiting { wait.record < @outlines.size - 1 }
  proved require @outlines.last() is some(newest) and @ledger.has_fields(newest.id, fields)
  claim @is_sound(session) and @shares_once(session, result.index) and @keeps(old self)
  claim identical(self, Plan { ..old self, outlines: @outlines, ledger: @ledger, drafts: @drafts })
  claim (old self).outlines.last() is some(newest)
    and identical(@outlines + [newest], (old self).outlines)
    and identical(@ledger, (old self).ledger.with_draft(newest.id, (old self).drafts.size))
    and @drafts.size == (old self).drafts.size + 1
    and @drafts[@drafts.size - 1].reference == result
    and @drafts[@drafts.size - 1].id == newest.id
  claim result.index == session.size() + @drafts.size - 1 == @ledger.origins.size - 1

  outline = @outlines.pop() else panic("the record has been begun")
  index = session.size() + @drafts.size
  reference = Ref { session: session.name, factory: outline.factory, index, stamp: @stamp }
  @ledger = proof_only(@ledger.with_draft(outline.id, @drafts.size))
  @drafts.push(Draft { reference, fields, id: outline.id })
  proof all_stay_planned((old self).ledger, @ledger, @cells, @cells)
  reference
}

// Settles fields in the order listed, and returns each with its cell.
inline fn Plan.settle_all<F, V, R: Copy + Owned>(
  edit self,
  session: Session<F, V, R>,
  record: Int,
  fields: [F],
) -> List<(F, Int)> fails Refusal<F> {
  from session

  proved require @is_ready(session) and @is_at(record)
  claim if succeeds { @is_ready(session) and @extends(old self) }
  claim if succeeds { @adds_no_spare(old self, []) }
  claim if succeeds {
    @ledger.tables.get(@outlines[record].id) is some(table) and lists(result, fields, table.cells)
  }

  var settled = List<(F, Int)>()
  settled.reserve(fields.size)
  for done, field in fields {
    invariant @is_ready(session) and @extends(old self) and @adds_no_spare(old self, [])
    invariant @ledger.tables.get(@outlines[record].id) is some(table)
      and lists(settled, fields[..done], table.cells)

    spec before = self

    // allow(may-not-terminate): overrides nest finitely, `enter` allows each visit only once, and a field is settled once.
    settled.push((field, @settle(session, record, field)))
    proof steps_add_up(old self, before, self, [], [], [])
  }

  settled
}

// Returns a field's cell. If it has none yet, its rule is run, after those of the fields that it
// reads. They may lead up a whole chain of parents, so they wait in a list, and not on the stack.
fn Plan.settle<F, V, R: Copy + Owned>(
  edit self,
  session: Session<F, V, R>,
  record: Int,
  field: F,
) -> Int fails Refusal<F> {
  from session

  proved require @is_ready(session) and @is_at(record)
  claim if succeeds { @is_ready(session) and @extends(old self) }
  claim if succeeds { @adds_no_spare(old self, []) }
  claim if succeeds { @ledger.cell_of(@outlines[record].id, field) == some(result) }

  start = @waiting.size
  if @wait_for(session, record, field) is some(cell) { return cell }

  spec whole = @trail
  depth = @trail.size
  var aside = List<Visit<F>>()
  loop {
    invariant @is_ready(session) and @grows_from(old self) and @adds_no_spare(old self, [])
    invariant @waits_for(record, field, (old self).waiting)
    invariant @is_at(record) and is_split(whole, @trail, aside)

    if @next_need(session) is some((owner, needed)) {
      _ = @wait_for(session, owner, needed)
      continue
    }

    // What a parent builds isn't below the child that waits for it, so it may use the hop that led
    // to the child.
    last = @waiting[@waiting.size - 1]
    if last.rule is :one(_) | :many(_) {
      @move_trail(session, edit aside, @outlines[last.record].depth, proof_only(whole))
    }

    spec before = self
    cell = @settle_last(session)
    proof steps_add_up(old self, before, self, [], [], [])
    if @waiting.size == start {
      if not aside.is_empty() { @move_trail(session, edit aside, depth, proof_only(whole)) }
      return cell
    }
  }
}

// Returns a field's cell if it's settled, and otherwise adds it to those that are waiting. The
// session is only for its claims.
fn Plan.wait_for<F, V, R: Copy + Owned>(
  edit self,
  session: Session<F, V, R>,
  record: Int,
  field: F,
) -> Int? fails Refusal<F> {
  proved require @is_ready(session)
  claim if succeeds {
    @is_ready(session) and have_same_places((old self).outlines, @outlines)
  }

  claim identical(self, Plan { ..old self, outlines: @outlines, waiting: @waiting })
  claim if succeeds {
    if result is some(cell) {
      identical(@waiting, (old self).waiting)
        and @ledger.cell_of(@outlines[record].id, field) == some(cell)
    } else {
      @waiting.last() is some(last)
        and identical(@waiting, (old self).waiting + [last])
        and last.record == record
        and last.field == field
    }
  }

  edit winner = @outlines[record].winners[field]
  match winner.progress {
    :settled(cell) => return cell
    :waiting(position) => fail @cycle_from(position)
    :untouched => winner.progress = :waiting(@waiting.size)
  }

  @waiting.push(Wait { record, field, rule: winner.rule })
  prove @ledger.lists_outlines(@outlines, session)
  prove are_waiting(@waiting, @outlines)
  none
}

// Returns the next field that the last waiting one reads, with its record, or none if that's all.
fn Plan.next_need<F, V, R: Copy + Owned>(edit self, session: Session<F, V, R>) -> (Int, F)? {
  proved require @is_ready(session) and @waiting.size > 0
  claim @is_ready(session) and identical(self, Plan { ..old self, waiting: @waiting })
  claim @waiting.last() is some(last)
    and (old self).waiting.last() is some(was)
    and identical(@waiting[..@waiting.size - 1] + [was], (old self).waiting)
    and identical(last, Wait { ..was, asked: last.asked })
    and if result is some((owner, _)) { @are_near(owner, last.record) }

  edit last = @waiting[@waiting.size - 1]
  need = match last.rule {
    :derived(_, dependencies) => (last.record, copy try dependencies.get(last.asked))
    :inherit(sought, _) if last.asked == 0 => (@outlines[last.record].inherits_from(), copy sought)
    else => return none
  }

  last.asked += 1
  need
}

// Runs the rule of the last waiting field, and returns its cell.
inline fn Plan.settle_last<F, V, R: Copy + Owned>(edit self, session: Session<F, V, R>) -> Int
    fails Refusal<F> {
  from session

  proved require @is_ready(session) and @waiting.last() is some(last) and @is_at(last.record)
  claim if succeeds { @is_ready(session) and @grows_from(old self) }
  claim if succeeds { @adds_no_spare(old self, []) }
  claim if succeeds {
    identical(@trail, (old self).trail)
      and (old self).waiting.last() is some(last)
      and identical(@waiting + [last], (old self).waiting)
      and @ledger.cell_of(@outlines[last.record].id, last.field) == some(result)
  }

  Wait { record, field, rule, .. } = copy @waiting[@waiting.size - 1]
  cell = @run(session, record, field, rule)
  spec ran = self
  @note_cell(session, cell)
  proof all_stay_held(ran.ledger, @ledger, @cells, @cells)
  cell
}

// Marks the last waiting field as settled. The session is only for its claims.
fn Plan.note_cell<F, V, R: Copy + Owned>(edit self, session: Session<F, V, R>, cell: Int) {
  proved require @is_ready(session)
    and @waiting.last() is some(last)
    and @outlines.get(last.record) is some(outline)
    and @ledger.is_planned(last.rule, outline.id, cell, @cells)
    and is_unused(step_of(last.rule, @cells[cell]), @ledger.tables, @counters, session)
  claim @is_ready(session) and @grows_from(old self)
  claim identical(self, Plan {
    ..old self,
    outlines: @outlines,
    ledger: @ledger,
    waiting: @waiting,
  })

  claim (old self).waiting.last() is some(last)
    and identical(@waiting + [last], (old self).waiting)
    and @ledger.cell_of(@outlines[last.record].id, last.field) == some(cell)
  claim every reference in @cells[cell].references() { is_held(reference, @ledger.tables, @cells) }

  spec before = self
  Wait { record, field, rule, .. } = @waiting.pop() else panic("a field is waiting")
  prove @outlines[record].is_waiting(before.waiting[@waiting.size], @waiting.size)
  spec id = @outlines[record].id
  spec step = step_of(rule, @cells[cell])
  @outlines[record].winners[field].progress = :settled(cell)
  @ledger = proof_only(@ledger.with_field(id, field, cell, step))

  prove are_waiting(@waiting, @outlines)
  proof {
    one_more_field(before.ledger, id, field, cell, rule, @drafts, @cells, session)
    one_more_step(before.ledger, id, field, cell, step, @counters, session)
    outline_keeps_up(before.ledger, record, field, cell, step, before.outlines, @outlines, session)
  }
}

// Returns the cell that a rule gives a field. It's a new one, unless the field is inherited. The
// fields that the rule reads have to be settled.
fn Plan.run<F, V, R: Copy + Owned>(
  edit self,
  session: Session<F, V, R>,
  record: Int,
  field: F,
  rule: Rule<F, V>,
) -> Int fails Refusal<F> {
  from session, rule

  proved require @is_ready(session) and @is_at(record)
  claim if succeeds { @is_ready(session) and @extends(old self) }
  claim if succeeds {
    @ledger.is_planned(rule, @outlines[record].id, result, @cells)
      and is_unused(step_of(rule, @cells[result]), @ledger.tables, @counters, session)
      and @adds_no_spare(old self, @cells[result].references())
  }

  depth = @trail.size
  if rule is :one(_) | :many(_) { @enter_association(record, field) }
  cell: Cell<F, V> = match rule {
    :value(value) => :given(Frozen.of(:value(value)))
    :counter(name) => :counter(name, @draw(session, name))
    :derived(formula, dependencies) => :derived(formula, @cells_of(session, record, dependencies))
    :one(link) => :given(Frozen.of(:one(@follow(session, record, link))))
    :many(links) => :given(Frozen.of(:many(@follow_all(session, record, links))))
    :inherit(sought, _) => return @inherited_cell(session, record, sought)
  }

  @trail.truncate(depth)
  @add_cell(session, cell)
}

fn Plan.add_cell<F, V, R: Copy + Owned>(
  edit self,
  session: Session<F, V, R>,
  take cell: Cell<F, V>,
) -> Int {
  proved require @is_ready(session)
  proved require every reference in cell.references() {
    is_known(reference, session, @drafts, @drafts.size)
  }

  proved require if cell is :derived(_, inputs) {
    every (_, input) in inputs { input < @cells.size }
  }

  claim @is_ready(session) and result == (old self).cells.size
  claim identical(self, Plan { ..old self, cells: @cells })
    and identical(@cells, (old self).cells + [old cell])
  claim every reference: Ref {
    if is_held(reference, @ledger.tables, (old self).cells) {
      is_held(reference, @ledger.tables, @cells)
    }
  }

  @cells.push(cell)
  @cells.size - 1
}

// Returns each of these settled fields with its cell.
fn Plan.cells_of<F, V, R: Copy + Owned>(
  self,
  session: Session<F, V, R>,
  record: Int,
  fields: [F],
) -> List<(F, Int)> {
  proved require @is_ready(session) and @is_at(record)
  claim @ledger.tables.get(@outlines[record].id) is some(table)
    and lists(result, fields, table.cells)

  fields.map(field => (field, @outlines[record].settled_cell(field)))
}

// Returns the cell of a settled field of a record's parent.
fn Plan.inherited_cell<F, V, R: Copy + Owned>(
  self,
  session: Session<F, V, R>,
  record: Int,
  sought: F,
) -> Int {
  proved require @is_ready(session) and @is_at(record)
  claim @ledger.births.get(@outlines[record].id) is some(birth)
    and birth.parent is some(id)
    and @ledger.cell_of(id, sought) == some(result)
    and 0 <= result < @cells.size

  parent = @outlines[record].inherits_from()
  cell = @outlines[parent].settled_cell(sought)
  proof cell_exists(@ledger, @outlines[parent].id, sought, cell, @cells)
  cell
}

fn Outline.inherits_from(self) -> Int {
  @parent else panic("a record with no parent uses its fallbacks")
}

fn Outline.settled_cell(self, field: F) -> Int {
  claim @cell_of(field) == some(result)

  :settled(cell) = @winners[field].progress else panic("a field is settled before it's read")
  cell
}

// Names the fields that have been waiting since one that's now needed again.
fn Plan.cycle_from(self, start: Int) -> Refusal<F> {
  :inheritance_cycle(@waiting[start..].map(it => (copy @outlines[it.record].factory, it.field)))
}
