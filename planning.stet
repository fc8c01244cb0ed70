// The first half of a build, which works out what to make. It only reads the session and runs none
// of the user's code, so a request that's refused has no effect.
//
// This file takes a record from its request, through an outline, to a draft. The steps on the way
// are in planning/:
// - winners.stet chooses the rule for each field, and ordering.stet the order of their turns.
// - waiting.stet settles the fields, each after those that it reads.
// - cells.stet runs a field's rule.
// - links.stet follows an association, which comes back here for each new record.
// - trail.stet refuses an association that would never end.

part of factories

// What a build or a batch will add to the session.
type Plan<F: Key + Copy + Owned, V: Copy + Owned> {
  // What tells this build's references from those of any other.
  stamp: Int,
  // The records that have been begun and aren't drafts yet, oldest first. An `outline_at` is a
  // position in this list.
  outlines: List<Outline<F, V>> = [],
  // The records whose fields are all settled. Each comes after the records that it points to.
  drafts: List<Draft<F>> = [],
  // What the settled fields will hold. A formula's cell comes after those of its dependencies.
  cells: List<Cell<F, V>> = [],
  trail: Trail<F> = Trail {},
  // The fields that are being settled. Each waits for the next.
  waiting: List<Wait<F, V>> = [],
  // The last number drawn from each counter that this build uses.
  counters: Map<Text, Int> = Map(),
  // The shared records that are among the drafts.
  shared_records: Map<Text, Ref> = Map(),
  ledger: ProofOnly<Ledger<F, V>>,
}

// A record whose fields are being settled.
type Outline<F: Key + Copy + Owned, V: Copy + Owned> {
  factory: Str,
  // The position of the outline whose fresh association builds it.
  parent: Int?,
  // How deep the trail was when it was begun.
  depth: Size,
  // An inherit has given way to its fallback here, unless the parent has the field.
  winners: Map<F, Winner<F, V>>,
  // Its place in the ledger.
  id: ProofOnly<Int>,
  // How much of the trail comes before its oldest ancestor. The rest has no shared record.
  floor: ProofOnly<Size>,
}

// A record that has all it needs apart from the user's functions. It has the cell of each field, in
// the order to compute them.
type Draft<F: Key + Copy + Owned> { reference: Ref, fields: List<(F, Int)>, id: ProofOnly<Int> }

fn Plan.after<F, V, R: Copy + Owned>(session: Session<F, V, R>) -> Plan<F, V> uses Random {
  claim result.is_ready(session) and result.drafts.is_empty() and result.ledger.births.is_empty()

  // `Random.below` wouldn't do, since a generated test often gives it the same number twice.
  Plan { stamp: clock.random_id(Int.max_value()), ledger: proof_only(Ledger.after(session)) }
}

// Plans a record that the user asked for, and returns the reference that it will have.
fn Plan.add_request<F, V, R: Copy + Owned>(
  edit self,
  session: Session<F, V, R>,
  request: Request<F, V>,
) -> Ref fails Refusal<F> {
  from session, request

  proved require @is_ready(session)
  claim if succeeds { @is_ready(session) and @extends(old self) }
  claim if succeeds { @adds_no_spare(old self, [result]) }
  claim if succeeds {
    @ledger.fulfills(request, result, @drafts)
      and result.index == session.size() + @drafts.size - 1
      and @drafts.size > (old self).drafts.size
      and result.factory == request.factory
  }

  claim if session.lacks_a_trait(request) { fails :unknown_trait(_, _) }

  @trail.start_request()
  @add_record(session, request, none, proof_only(:fresh(request)))
}

fn Plan.add_requests<F, V, R: Copy + Owned>(
  edit self,
  session: Session<F, V, R>,
  requests: [Request<F, V>],
) -> List<Ref> fails Refusal<F> {
  from session, requests

  proved require @is_ready(session)
  claim if succeeds { @is_ready(session) and @extends(old self) }
  claim if succeeds { @adds_no_spare(old self, result) }
  claim if succeeds { @ledger.fulfills_all(requests, result, @drafts) }
  claim if any request in requests { session.lacks_a_trait(request) } { fails }

  var references = List<Ref>()
  for done, request in requests {
    // Each draft so far is in `references`, or is held by a field.
    invariant @is_ready(session) and @extends(old self) and @adds_no_spare(old self, references)
    invariant @ledger.fulfills_all(requests[..done], references, @drafts)

    spec before = self
    spec earlier = references
    references.push(@add_request(session, request))
    proof steps_add_up(old self, before, self, earlier, [references[done]], references)
  }

  references
}

// Plans a record, after the records that it needs, and returns the reference that it will have.
// This, `settle_all` and `settle_last` are inline to save stack at each link of a chain of
// associations.
inline fn Plan.add_record<F, V, R: Copy + Owned>(
  edit self,
  session: Session<F, V, R>,
  request: Request<F, V>,
  parent: Int?,
  origin: ProofOnly<Link<F, V>>,
) -> Ref fails Refusal<F> {
  from session, request

  proved require @is_ready(session) and identical(session.request_of(origin), some(request))
  proved require if parent is some(outline_at) { @is_at(outline_at) and origin is :fresh(_) }

  // If this record is a shared one, the caller has yet to note that.
  claim if succeeds {
    @is_sound(session) and @shares_once(session, result.index) and @extends(old self)
  }

  claim if succeeds {
    @drafts.last() is some(draft)
      and draft.reference == result
      and draft.id == (old self).ledger.births.size
      and result.index == session.size() + @drafts.size - 1 == @ledger.origins.size - 1
      and result.factory == request.factory
      and identical(@ledger.origins[result.index], origin)
      and @ledger.positions.get(draft.id) == some(@drafts.size - 1)
      and @ledger.births.get(draft.id) is some(birth)
      and identical(birth.origin, origin)
      and birth.parent == (old self).id_of(parent)
  }

  claim if succeeds {
    every at in (old self).drafts.size..@drafts.size - 1 {
      is_held(@drafts[at].reference, @ledger.tables, @cells)
    }
  }

  claim if session.lacks_a_trait(request) { fails :unknown_trait(_, _) }

  order = @begin(session, request, parent, origin)

  fields = @settle_all(session, @outlines.size - 1, order)
  @end(session, fields)
}

// Adds a record's outline, and returns its fields in the order of their turns.
fn Plan.begin<F, V, R: Copy + Owned>(
  edit self,
  session: Session<F, V, R>,
  request: Request<F, V>,
  parent: Int?,
  origin: ProofOnly<Link<F, V>>,
) -> List<F> fails Refusal<F> {
  from session, request

  proved require @is_ready(session) and identical(session.request_of(origin), some(request))
  proved require if parent is some(outline_at) { @is_at(outline_at) and origin is :fresh(_) }
  claim if succeeds {
    @is_ready(session) and @keeps(old self) and @is_at(@outlines.size - 1)
  }

  claim if succeeds {
    identical(self, Plan { ..old self, outlines: @outlines, ledger: @ledger, trail: @trail })
      and identical(@trail.visits, (old self).trail.visits)
      and @outlines.last() is some(outline)
      and identical(@outlines, (old self).outlines + [outline])
      and outline.id == (old self).ledger.births.size == @ledger.births.size - 1
      and @ledger.births.last() is some(birth)
      and identical(birth.origin, origin)
      and birth.parent == (old self).id_of(parent)
      and every field, _ in birth.winners { result.has(field) }
  }

  claim if session.lacks_a_trait(request) { fails :unknown_trait(_, _) }

  factory = session.factories.get(request.factory) else fail :unknown_factory(request.factory)
  var winners = factory.winning_rules(request)
  spec written = winners
  inheritable: read Map<F, Winner<F, V>>? = if parent is some(at) {
    @outlines[at].winners
  } else {
    none
  }

  spec offered = fields_in(inheritable)
  if fall_back(factory.name, edit winners, inheritable) { @trail.note_fallback() }

  order = dependencies_first(factory.name, winners)
  spec birth = Birth { origin, parent: @id_of(parent), winners }
  proof birth_is_right(birth, written, offered, offered_by(@ledger.births, birth.parent), session)
  @outlines.push(Outline {
    factory: request.factory,
    parent,
    depth: @trail.depth(),
    winners,
    id: proof_only(@drafts.size + @outlines.size),
    floor: proof_only(if parent is some(at) { @outlines[at].floor } else { @trail.depth() }),
  })

  @ledger = proof_only(@ledger.with_birth(birth))
  proof all_stay_planned((old self).ledger, @ledger, @cells, @cells)
  proof one_more_outline(
    (old self).ledger,
    birth,
    (old self).outlines,
    @outlines[@outlines.size - 1],
    @drafts,
    session,
  )
  order
}

// Turns the newest outline into a draft.
fn Plan.end<F, V, R: Copy + Owned>(
  edit self,
  session: Session<F, V, R>,
  take fields: List<(F, Int)>,
) -> Ref {
  proved require @is_ready(session)
  proved require every wait in @waiting { wait.outline_at < @outlines.size - 1 }
  proved require @outlines.last() is some(newest) and @ledger.has_fields(newest.id, fields)
  claim @is_sound(session) and @shares_once(session, result.index) and @keeps(old self)
  claim identical(self, Plan { ..old self, outlines: @outlines, ledger: @ledger, drafts: @drafts })
  claim (old self).outlines.last() is some(newest)
    and identical(@outlines + [newest], (old self).outlines)
    and identical(@ledger, (old self).ledger.with_draft(newest.id, (old self).drafts.size))
    and @drafts.size == (old self).drafts.size + 1
    and @drafts[@drafts.size - 1].reference == result
    and @drafts[@drafts.size - 1].id == newest.id
  claim result.index == session.size() + @drafts.size - 1 == @ledger.origins.size - 1

  outline = @outlines.pop() else panic("the record has been begun")
  index = session.size() + @drafts.size
  reference = Ref { session: session.name, factory: outline.factory, index, stamp: @stamp }
  @ledger = proof_only(@ledger.with_draft(outline.id, @drafts.size))
  @drafts.push(Draft { reference, fields, id: outline.id })
  proof all_stay_planned((old self).ledger, @ledger, @cells, @cells)
  reference
}

fn Outline.inherits_from(self) -> Int {
  @parent else panic("a record with no parent uses its fallbacks")
}

fn Outline.settled_cell(self, field: F) -> Int {
  claim @cell_of(field) == some(result)

  :settled(cell) = @winners[field].progress else panic("a field is settled before it's read")
  cell
}
