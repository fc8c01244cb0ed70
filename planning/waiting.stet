// Settles each field once, after the fields that it waits for, which may be its ancestors'.

part of factories

// How far a field has got. One that's waiting has a position among those that are. One that's
// settled has a cell, which it shares with those that inherit it.
type Progress = untouched | waiting(Int) | settled(Int)

// A field that's being settled.
type Wait<F: Key + Copy + Owned, V: Copy + Owned> {
  // The position of its record's outline.
  outline_at: Int,
  field: F,
  rule: read Rule<F, V>,
  // How many of the fields that its rule reads have been asked for.
  asked: Size = 0,
}

// Settles fields in the order listed, and returns each with its cell.
inline fn Plan.settle_all<F, V, R: Copy + Owned>(
  edit self,
  session: Session<F, V, R>,
  outline_at: Int,
  fields: [F],
) -> List<(F, Int)> fails Refusal<F> {
  from session

  proved require @is_ready(session) and @is_at(outline_at)
  claim if succeeds { @is_ready(session) and @extends(old self) }
  claim if succeeds { @adds_no_spare(old self, []) }
  claim if succeeds {
    @ledger.tables.get(@outlines[outline_at].id) is some(table)
      and lists(result, fields, table.cells)
  }

  var settled = List<(F, Int)>()
  settled.reserve(fields.size)
  for done, field in fields {
    invariant @is_ready(session) and @extends(old self) and @adds_no_spare(old self, [])
    invariant @ledger.tables.get(@outlines[outline_at].id) is some(table)
      and lists(settled, fields[..done], table.cells)

    spec before = self

    // allow(may-not-terminate): overrides nest finitely, the trail allows each visit only once, and a field is settled once.
    settled.push((field, @settle(session, outline_at, field)))
    proof steps_add_up(old self, before, self, [], [], [])
  }

  settled
}

// Returns a field's cell. If it has none yet, its rule is run, after those of the fields that it
// reads. They may lead up a whole chain of parents, so they wait in a list, and not on the stack.
fn Plan.settle<F, V, R: Copy + Owned>(
  edit self,
  session: Session<F, V, R>,
  outline_at: Int,
  field: F,
) -> Int fails Refusal<F> {
  from session

  proved require @is_ready(session) and @is_at(outline_at)
  claim if succeeds { @is_ready(session) and @extends(old self) }
  claim if succeeds { @adds_no_spare(old self, []) }
  claim if succeeds {
    @ledger.cell_of(@outlines[outline_at].id, field) == some(result)
  }

  start = @waiting.size
  if @wait_for(session, outline_at, field) is some(cell) { return cell }

  var bookmark = @trail.bookmark()
  loop {
    invariant @is_ready(session) and @grows_from(old self) and @adds_no_spare(old self, [])
    invariant @waits_for(outline_at, field, (old self).waiting)
    invariant @is_at(outline_at) and @trail.leads_to(bookmark)

    if @next_need(session) is some((owner, needed)) {
      _ = @wait_for(session, owner, needed)
      continue
    }

    // The field may be an ancestor's, whose associations start from its own place on the trail.
    last = @waiting[@waiting.size - 1]
    if last.rule is :one(_) | :many(_) {
      @trail.move_to(@outlines[last.outline_at].depth, edit bookmark)
    }

    spec before = self
    cell = @settle_last(session)
    proof steps_add_up(old self, before, self, [], [], [])
    if @waiting.size == start {
      @trail.return_to(edit bookmark)
      return cell
    }
  }
}

// Returns a field's cell if it's settled, and otherwise adds it to those that are waiting. The
// session is only for its claims.
fn Plan.wait_for<F, V, R: Copy + Owned>(
  edit self,
  session: Session<F, V, R>,
  outline_at: Int,
  field: F,
) -> Int? fails Refusal<F> {
  proved require @is_ready(session)
  claim if succeeds {
    @is_ready(session) and have_same_places((old self).outlines, @outlines)
  }

  claim identical(self, Plan { ..old self, outlines: @outlines, waiting: @waiting })
  claim if succeeds {
    if result is some(cell) {
      identical(@waiting, (old self).waiting)
        and @ledger.cell_of(@outlines[outline_at].id, field) == some(cell)
    } else {
      @waiting.last() is some(last)
        and identical(@waiting, (old self).waiting + [last])
        and last.outline_at == outline_at
        and last.field == field
    }
  }

  edit winner = @outlines[outline_at].winners[field]
  match winner.progress {
    :settled(cell) => return cell
    :waiting(position) => fail @cycle_from(position)
    :untouched => winner.progress = :waiting(@waiting.size)
  }

  @waiting.push(Wait { outline_at, field, rule: winner.rule })
  prove @ledger.lists_outlines(@outlines, session)
  prove are_waiting(@waiting, @outlines)
  none
}

// Returns the next field that the last waiting one reads, with its outline's position, or none if
// that's all.
fn Plan.next_need<F, V, R: Copy + Owned>(edit self, session: Session<F, V, R>) -> (Int, F)? {
  proved require @is_ready(session) and @waiting.size > 0
  claim @is_ready(session) and identical(self, Plan { ..old self, waiting: @waiting })
  claim @waiting.last() is some(last)
    and (old self).waiting.last() is some(was)
    and identical(@waiting[..@waiting.size - 1] + [was], (old self).waiting)
    and identical(last, Wait { ..was, asked: last.asked })
    and if result is some((owner, _)) { @are_near(owner, last.outline_at) }

  edit last = @waiting[@waiting.size - 1]
  need = match last.rule {
    :derived(_, dependencies) => (last.outline_at, copy try dependencies.get(last.asked))
    :inherit(sought, _) if last.asked == 0 =>
      (@outlines[last.outline_at].inherits_from(), copy sought)
    else => return none
  }

  last.asked += 1
  need
}

// Runs the rule of the last waiting field, and returns its cell.
inline fn Plan.settle_last<F, V, R: Copy + Owned>(edit self, session: Session<F, V, R>) -> Int
    fails Refusal<F> {
  from session

  proved require @is_ready(session) and @waiting.last() is some(last) and @is_at(last.outline_at)
  claim if succeeds { @is_ready(session) and @grows_from(old self) }
  claim if succeeds { @adds_no_spare(old self, []) }
  claim if succeeds {
    identical(@trail.visits, (old self).trail.visits)
      and (old self).waiting.last() is some(last)
      and identical(@waiting + [last], (old self).waiting)
      and @ledger.cell_of(@outlines[last.outline_at].id, last.field) == some(result)
  }

  Wait { outline_at, field, rule, .. } = copy @waiting[@waiting.size - 1]
  cell = @run(session, outline_at, field, rule)
  spec ran = self
  @note_cell(session, cell)
  proof all_stay_held(ran.ledger, @ledger, @cells, @cells)
  cell
}

// Marks the last waiting field as settled. The session is only for its claims.
fn Plan.note_cell<F, V, R: Copy + Owned>(edit self, session: Session<F, V, R>, cell: Int) {
  proved require @is_ready(session)
    and @waiting.last() is some(last)
    and @outlines.get(last.outline_at) is some(outline)
    and @ledger.is_planned(last.rule, outline.id, cell, @cells)
    and is_unused(step_of(last.rule, @cells[cell]), @ledger.tables, @counters, session)
  claim @is_ready(session) and @grows_from(old self)
  claim identical(self, Plan {
    ..old self,
    outlines: @outlines,
    ledger: @ledger,
    waiting: @waiting,
  })

  claim (old self).waiting.last() is some(last)
    and identical(@waiting + [last], (old self).waiting)
    and @ledger.cell_of(@outlines[last.outline_at].id, last.field) == some(cell)
  claim every reference in @cells[cell].references() { is_held(reference, @ledger.tables, @cells) }

  spec before = self
  Wait { outline_at, field, rule, .. } = @waiting.pop() else panic("a field is waiting")
  prove @outlines[outline_at].is_waiting(before.waiting[@waiting.size], @waiting.size)
  spec id = @outlines[outline_at].id
  spec step = step_of(rule, @cells[cell])
  @outlines[outline_at].winners[field].progress = :settled(cell)
  @ledger = proof_only(@ledger.with_field(id, field, cell, step))

  prove are_waiting(@waiting, @outlines)
  proof {
    one_more_field(before.ledger, id, field, cell, rule, @drafts, @cells, session)
    one_more_step(before.ledger, id, field, cell, step, @counters, session)
    outline_keeps_up(
      before.ledger, outline_at, field, cell, step, before.outlines, @outlines, session,
    )
  }
}

// Names the fields that have been waiting since one that's now needed again.
fn Plan.cycle_from(self, start: Int) -> Refusal<F> {
  :inheritance_cycle(@waiting[start..].map(it => (copy @outlines[it.outline_at].factory, it.field)))
}
