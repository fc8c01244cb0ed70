// What's true of a plan while it's made. No claim of the package's interface uses these terms.

part of factories

spec fn Ledger.is_sound<F, V, R: Copy + Owned>(
  self,
  session: Session<F, V, R>,
  drafts: [Draft<F>],
  cells: [Cell<F, V>],
) -> Bool {
  @tables.size == @births.size
    and have_right_rules(@births, session)
    and @follows_rules(cells)
    and @lists_drafts(drafts, session)
    and all_resolve(cells, drafts, session)
    and are_ordered(cells)
}

// This leaves out the shared records, since a new one is a draft before it's noted.
spec fn Plan.is_sound<F, V, R: Copy + Owned>(self, session: Session<F, V, R>) -> Bool {
  @ledger.is_sound(session, @drafts, @cells)
    and numbers_are_new(@ledger.tables, @counters, session)
    and @ledger.births.size == @drafts.size + @outlines.size
    and @ledger.lists_outlines(@outlines, session)
    and are_waiting(@waiting, @outlines)
}

// Whether the outlines are records that aren't drafts yet, and have got as far as their tables say.
spec fn Ledger.lists_outlines<F, V, R: Copy + Owned>(
  self,
  outlines: [Outline<F, V>],
  session: Session<F, V, R>,
) -> Bool {
  opaque

  (every at, outline in outlines {
    @births.get(outline.id) is some(birth)
      and not @positions.has(outline.id)
      and session.request_of(birth.origin) is some(request)
      and outline.factory == request.factory
      and (every field: F {
        identical(rule_in(outline.winners, field), rule_in(birth.winners, field))
          and outline.cell_of(field) == @cell_of(outline.id, field)
      })
      and outline.floor <= outline.depth
      and if outline.parent is some(parent) {
        0 <= parent < at
          and birth.parent == some(outlines[parent].id)
          and outline.floor == outlines[parent].floor
      }
  })
    and every later, outline in outlines {
      every at in 0..later { outlines[at].id < outline.id }
    }
}

// Whether a winner is one that was written, with the rule that's in effect in place of its own.
spec fn Winner.replaces(self, written: Winner<F, V>, offered: [F]) -> Bool {
  opaque

  @progress == written.progress
    and written.rule.in_effect(offered) is some(rule)
    and identical(@rule, rule)
}

spec fn all_replace<F: Key + Copy + Owned, V: Copy + Owned>(
  winners: Map<F, Winner<F, V>>,
  written: Map<F, Winner<F, V>>,
  offered: [F],
) -> Bool {
  (every field: F { winners.has(field) == written.has(field) }) and every field, before in written {
    winners.get(field) is some(winner) and winner.replaces(before, offered)
  }
}

spec fn fields_in<F: Key + Copy + Owned, V: Copy + Owned>(winners: Map<F, Winner<F, V>>?) -> [F] {
  if winners is some(fields) { SpecMap.of(fields).keys() } else { [] }
}

spec fn Outline.cell_of(self, field: F) -> Int? {
  if @winners.get(field) is some(winner) and winner.progress is :settled(cell) {
    cell
  } else {
    none
  }
}

// Whether each field in the list has its own rule, and is marked with its position there.
spec fn are_waiting<F: Key + Copy + Owned, V: Copy + Owned>(
  waiting: [Wait<F, V>],
  outlines: [Outline<F, V>],
) -> Bool {
  opaque

  every position, wait in waiting {
    outlines.get(wait.outline_at) is some(outline) and outline.is_waiting(wait, position)
  }
}

spec fn Outline.is_waiting(self, wait: Wait<F, V>, position: Int) -> Bool {
  @winners.get(wait.field) is some(winner)
    and winner.progress is :waiting(marked)
    and marked == position
    and identical(winner.rule, wait.rule)
}

// Whether two records have the same part of the trail before their oldest ancestors.
spec fn Plan.are_near(self, one: Int, another: Int) -> Bool {
  @outlines.get(one) is some(first)
    and @outlines.get(another) is some(second)
    and first.floor == second.floor
}

// Whether the waiting fields are the earlier ones, this one, and then those of records near it.
spec fn Plan.waits_for(self, outline_at: Int, field: F, earlier: [Wait<F, V>]) -> Bool {
  earlier.is_prefix_of(@waiting)
    and @waiting.get(earlier.size) is some(first)
    and first.outline_at == outline_at
    and first.field == field
    and every at in earlier.size..@waiting.size { @are_near(@waiting[at].outline_at, outline_at) }
}

// Whether a bookmark's visits are those of the trail, and then those that are aside.
spec fn Trail.leads_to(self, bookmark: Bookmark<F>) -> Bool {
  @visits.size + bookmark.aside.size == bookmark.visits.size == bookmark.depth
    and @visits.is_prefix_of(bookmark.visits)
    and every at, visit in bookmark.aside {
      identical(visit, bookmark.visits[bookmark.visits.size - 1 - at])
    }
}

// Whether a field of this record may be settled now. No shared record has been begun since it was.
spec fn Plan.is_at(self, outline_at: Int) -> Bool {
  outline = @outlines.get(outline_at) else return false
  outline.floor <= @trail.visits.size and every at in outline.floor..@trail.visits.size {
    @trail.visits[at].hop is not :by_sharing(_)
  }
}

// Whether each shared record before `end` has been noted as the one of its name, and none that's
// still being planned has.
spec fn Plan.shares_once<F, V, R: Copy + Owned>(self, session: Session<F, V, R>, end: Int) -> Bool {
  (every visit in @trail.visits {
    if visit.hop is :by_sharing(name) { visit.offered.is_empty() and not @shared_records.has(name) }
  }) and are_noted(@shared_records, @ledger.origins, @drafts, session, end)
}

spec fn are_noted<F: Key + Copy + Owned, V: Copy + Owned, R: Copy + Owned>(
  shared_records: Map<Text, Ref>,
  origins: [Link<F, V>],
  drafts: [Draft<F>],
  session: Session<F, V, R>,
  end: Int,
) -> Bool {
  opaque

  (every name, reference in shared_records {
    not session.shared_records.has(name)
      and is_shared_as(name, reference, origins)
      and is_known(reference, session, drafts, drafts.size)
  })
    and every position, origin in origins {
      if session.entries.size <= position < end and origin is :shared(name) {
        shared_records.get(name) is some(reference) and reference.index == position
      }
    }
}

spec fn Plan.is_ready<F, V, R: Copy + Owned>(self, session: Session<F, V, R>) -> Bool {
  @is_sound(session) and @shares_once(session, @ledger.origins.size)
}

// Whether a plan has kept what an earlier one had settled.
spec fn Plan.keeps(self, earlier: Plan<F, V>) -> Bool {
  @ledger.extends(earlier.ledger)
    and earlier.drafts.is_prefix_of(@drafts)
    and earlier.cells.is_prefix_of(@cells)
}

// Whether a plan has also finished each record that it began.
spec fn Plan.grows_from(self, earlier: Plan<F, V>) -> Bool {
  @keeps(earlier)
    and have_same_places(earlier.outlines, @outlines)
    and every id in earlier.ledger.births.size..@ledger.births.size { @ledger.positions.has(id) }
}

// Whether a plan is also back at the same field.
spec fn Plan.extends(self, earlier: Plan<F, V>) -> Bool {
  @grows_from(earlier)
    and identical(@trail.visits, earlier.trail.visits)
    and identical(@waiting, earlier.waiting)
}

spec fn have_same_places<F: Key + Copy + Owned, V: Copy + Owned>(
  before: [Outline<F, V>],
  after: [Outline<F, V>],
) -> Bool {
  before.size == after.size and every at, outline in before {
    after[at].id == outline.id and after[at].floor == outline.floor
  }
}

// Whether each draft since an earlier plan is one of `roots`, or is held by a field.
spec fn Plan.adds_no_spare(self, earlier: Plan<F, V>, roots: [Ref]) -> Bool {
  every at in earlier.drafts.size..@drafts.size {
    roots.has(@drafts[at].reference) or is_held(@drafts[at].reference, @ledger.tables, @cells)
  }
}

spec fn Plan.id_of(self, outline_at: Int?) -> Int? { (try @outlines.get(try outline_at)).id }

proof fn steps_add_up<F: Key + Copy + Owned, V: Copy + Owned>(
  first: Plan<F, V>,
  second: Plan<F, V>,
  third: Plan<F, V>,
  some_roots: [Ref],
  more: [Ref],
  roots: [Ref],
) {
  require second.grows_from(first), third.grows_from(second), identical(roots, some_roots + more)
  require second.adds_no_spare(first, some_roots), third.adds_no_spare(second, more)
  claim third.grows_from(first) and third.adds_no_spare(first, roots)

  all_stay_held(second.ledger, third.ledger, second.cells, third.cells)
}

// A parent's outline offers the same fields as the ledger has noted for it.
proof fn birth_is_right<F: Key + Copy + Owned, V: Copy + Owned, R: Copy + Owned>(
  birth: Birth<F, V>,
  written: Map<F, Winner<F, V>>,
  offered: [F],
  noted: [F],
  session: Session<F, V, R>,
) {
  require session.request_of(birth.origin) is some(request)
    and session.factories.get(request.factory) is some(factory)
    and factory.has_traits(request.traits)
    and every field: F {
      identical(rule_in(written, field), factory.rule_for(request, field))
    }

  require all_replace(birth.winners, written, offered)
  require every field: F { offered.has(field) == noted.has(field) }
  claim birth.has_right_rules(noted, session)

  prove every field, winner in written {
    identical(rule_in(birth.winners, field), winner.rule.in_effect(noted))
  } by {
    same_offer(winner.rule, offered, noted)
  }
}

proof fn one_more_outline<F: Key + Copy + Owned, V: Copy + Owned, R: Copy + Owned>(
  ledger: Ledger<F, V>,
  birth: Birth<F, V>,
  outlines: [Outline<F, V>],
  outline: Outline<F, V>,
  drafts: [Draft<F>],
  session: Session<F, V, R>,
) {
  require ledger.lists_outlines(outlines, session),
    ledger.lists_drafts(drafts, session),
    ledger.tables.size == ledger.births.size
  require outline.id == ledger.births.size,
    identical(outline.winners, birth.winners),
    outline.floor <= outline.depth
  require every _, winner in outline.winners { winner.progress is :untouched }
  require session.request_of(birth.origin) is some(request) and outline.factory == request.factory
  require if outline.parent is some(parent) {
    0 <= parent < outlines.size
      and birth.parent == some(outlines[parent].id)
      and outline.floor == outlines[parent].floor
  }

  claim ledger.with_birth(birth).lists_outlines(outlines + [outline], session)
}

proof fn one_more_field<F: Key + Copy + Owned, V: Copy + Owned, R: Copy + Owned>(
  ledger: Ledger<F, V>,
  id: Int,
  field: F,
  cell: Int,
  rule: Rule<F, V>,
  drafts: [Draft<F>],
  cells: [Cell<F, V>],
  session: Session<F, V, R>,
) {
  require ledger.is_sound(session, drafts, cells), ledger.is_planned(rule, id, cell, cells)
  require 0 <= id < ledger.births.size, ledger.cell_of(id, field) is none
  require identical(rule_in(ledger.births[id].winners, field), some(rule))

  spec after = ledger.with_field(id, field, cell, step_of(rule, cells[cell]))
  claim after.extends(ledger) and after.is_sound(session, drafts, cells)

  prove not ledger.tables[id].steps.has(field)

  // The fields that were settled keep their rules, and the new one has its own. As one search, this
  // reaches the limit for some users' types.
  all_stay_planned(ledger, after, cells, cells)
  prove every at, table in after.tables {
    every other: F { after.field_follows_rule(at, table, other, cells) }
  } by {
    prove ledger.field_follows_rule(at, ledger.tables[at], other, cells)
    cases at == id, other == field
  }

  prove after.lists_drafts(drafts, session)
}

proof fn outline_keeps_up<F: Key + Copy + Owned, V: Copy + Owned, R: Copy + Owned>(
  ledger: Ledger<F, V>,
  outline_at: Int,
  field: F,
  cell: Int,
  step: Step<F>?,
  before: [Outline<F, V>],
  after: [Outline<F, V>],
  session: Session<F, V, R>,
) {
  require ledger.lists_outlines(before, session), ledger.tables.size == ledger.births.size
  require 0 <= outline_at < before.size == after.size,
    identical(after, before.with_item_at(outline_at, after[outline_at]))
  require identical(after[outline_at], Outline {
    ..before[outline_at],
    winners: after[outline_at].winners,
  })

  require every other: F {
    identical(rule_in(after[outline_at].winners, other), rule_in(before[outline_at].winners, other))
      and after[outline_at].cell_of(other)
        == if other == field { some(cell) } else { before[outline_at].cell_of(other) }
  }

  claim ledger.with_field(before[outline_at].id, field, cell, step).lists_outlines(after, session)

  prove every at, outline in before { at == outline_at or outline.id != before[outline_at].id }
}
