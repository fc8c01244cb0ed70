// What's true of a finished plan is true of the records that are made from it.

part of factories

// Whether these come from a sound plan for a session, in which every record has become a draft.
spec fn Additions.suit<F, V, R: Copy + Owned>(self, session: Session<F, V, R>) -> Bool {
  @ledger.is_sound(session, @drafts, @cells)
    and numbers_are_new(@ledger.tables, @counters, session)
    and are_noted(@shared_records, @ledger.origins, @drafts, session, @ledger.origins.size)
    and every id, _ in @ledger.births { @ledger.positions.has(id) }
}

// Whether each draft is one of `roots`, or is held by a field.
spec fn Additions.has_no_spare(self, roots: [Ref]) -> Bool {
  every draft in @drafts {
    roots.has(draft.reference) or is_held(draft.reference, @ledger.tables, @cells)
  }
}

// Whether a session's last records are these drafts, with the same origins, parents and holders.
spec fn Session.ends_with(self, additions: Additions<F, V>) -> Bool {
  ledger = additions.ledger
  identical(@origins, ledger.origins)
    and @entries.size == ledger.start + additions.drafts.size
    and every at, draft in additions.drafts {
      draft.reference.index == ledger.start + at
        and @entries[ledger.start + at].reference == draft.reference
        and @entries[ledger.start + at].parent == ledger.parent_of(draft.id)
        and if is_held(draft.reference, ledger.tables, additions.cells) {
          is_associated(@entries, ledger.start + at)
        }
    }
}

// Whether an entry has a draft's fields, as their cells hold them, and nothing else.
spec fn Entry.completes(
  self,
  draft: Draft<F>,
  cells: [Cell<F, V>],
  answers: [Stored<V>?],
  ledger: Ledger<F, V>,
) -> Bool {
  @reference == draft.reference
    and identical(@steps, ledger.steps_of(draft.id))
    and @parent == ledger.parent_of(draft.id)
    and are_contents(@contents, draft.fields, cells, answers)
}

spec fn all_complete<F: Key + Copy + Owned, V: Copy + Owned, R: Copy + Owned>(
  entries: [Entry<F, V, R>],
  start: Int,
  drafts: [Draft<F>],
  cells: [Cell<F, V>],
  answers: [Stored<V>?],
  ledger: Ledger<F, V>,
) -> Bool {
  start >= 0
    and entries.size == start + drafts.size
    and every at, draft in drafts { entries[start + at].completes(draft, cells, answers, ledger) }
}

// Whether `entries` is a session's records, and then those of a sound plan that has ended.
spec fn Additions.became<F, V, R: Copy + Owned>(
  self,
  entries: [Entry<F, V, R>],
  before: Session<F, V, R>,
  answers: [Stored<V>?],
) -> Bool {
  @ledger.is_sound(before, @drafts, @cells)
    and (every id, _ in @ledger.births { @ledger.positions.has(id) })
    and are_values(answers)
    and before.entries.is_prefix_of(entries)
    and all_complete(entries, before.entries.size, @drafts, @cells, answers, @ledger)
}

proof fn steps_are_asked<F: Key + Copy + Owned, V: Copy + Owned, R: Copy + Owned>(
  additions: Additions<F, V>,
  before: Session<F, V, R>,
  at: Int,
) {
  spec ledger = additions.ledger
  spec drafts = additions.drafts
  spec cells = additions.cells

  require ledger.is_sound(before, drafts, cells), 0 <= at < drafts.size

  claim drafts[at].asks_for(ledger.steps_of(drafts[at].id), cells)

  spec table = ledger.tables[drafts[at].id]
  prove every field, step in table.steps { step.is_asked(field, table.cells, cells) }
}

proof fn draft_is_listed<F: Key + Copy + Owned, V: Copy + Owned, R: Copy + Owned>(
  additions: Additions<F, V>,
  before: Session<F, V, R>,
  at: Int,
) {
  spec ledger = additions.ledger
  spec drafts = additions.drafts

  require ledger.is_sound(before, drafts, additions.cells), 0 <= at < drafts.size

  claim 0 <= drafts[at].id < ledger.tables.size == ledger.births.size
  claim is_listed(ledger.tables[drafts[at].id].cells, drafts[at].fields)
  claim every field: F {
    ledger.tables[drafts[at].id].cells.has(field) == ledger.births[drafts[at].id].winners.has(field)
  }
}

proof fn one_more_is_complete<F: Key + Copy + Owned, V: Copy + Owned, R: Copy + Owned>(
  additions: Additions<F, V>,
  entries: [Entry<F, V, R>],
  entry: Entry<F, V, R>,
  start: Int,
  done: Int,
  before: [Stored<V>?],
  after: [Stored<V>?],
) {
  spec ledger = additions.ledger
  spec drafts = additions.drafts
  spec cells = additions.cells

  require 0 <= done < drafts.size, keeps_answers(before, after)
  require all_complete(entries, start, drafts[..done], cells, before, ledger)
  require entry.completes(drafts[done], cells, after, ledger)

  claim all_complete(entries + [entry], start, drafts[..done + 1], cells, after, ledger)
}

// Each record that was begun is an entry, which holds the cells of its table.
proof fn entry_matches<F: Key + Copy + Owned, V: Copy + Owned, R: Copy + Owned>(
  additions: Additions<F, V>,
  before: Session<F, V, R>,
  answers: [Stored<V>?],
  entries: [Entry<F, V, R>],
  id: Int,
) {
  spec ledger = additions.ledger
  spec drafts = additions.drafts

  require additions.became(entries, before, answers), 0 <= id < ledger.births.size

  claim ledger.positions.get(id) is some(at)
    and 0 <= at < drafts.size
    and drafts[at].id == id
    and ledger.start == before.entries.size
    and ledger.tables.size == ledger.births.size
    and fills(
      entries[ledger.start + at].contents,
      ledger.tables[id].cells,
      additions.cells,
      answers,
    )
    and every field: F {
      ledger.tables[id].cells.has(field) == ledger.births[id].winners.has(field)
    }

  if ledger.positions.get(id) is some(at) {
    draft_is_listed(additions, before, at)
    contents_match(
      entries[ledger.start + at].contents,
      drafts[at].fields,
      ledger.tables[id].cells,
      additions.cells,
      answers,
    )
  }
}

proof fn references_are_kept<F: Key + Copy + Owned, V: Copy + Owned, R: Copy + Owned>(
  additions: Additions<F, V>,
  before: Session<F, V, R>,
  answers: [Stored<V>?],
  entries: [Entry<F, V, R>],
) {
  require additions.became(entries, before, answers)
  claim all_point_back(entries)

  prove every at in 0..additions.drafts.size {
    every _, content in entries[before.entries.size + at].contents {
      every reference in content.references() { is_known(reference, before, additions.drafts, at) }
    }
  } by {
    contents_resolve(additions, entries[before.entries.size + at].contents, before, answers, at)
  }
}

proof fn contents_resolve<F: Key + Copy + Owned, V: Copy + Owned, R: Copy + Owned>(
  additions: Additions<F, V>,
  contents: Map<F, Stored<V>>,
  before: Session<F, V, R>,
  answers: [Stored<V>?],
  at: Int,
) {
  spec drafts = additions.drafts

  require all_resolve(additions.cells, drafts, before), are_values(answers), 0 <= at < drafts.size
  require are_contents(contents, drafts[at].fields, additions.cells, answers)

  claim every _, content in contents {
    every reference in content.references() { is_known(reference, before, drafts, at) }
  }
}

// A draft that a field points to becomes a record that a later one points to.
proof fn no_spare_is_stored<F: Key + Copy + Owned, V: Copy + Owned, R: Copy + Owned>(
  additions: Additions<F, V>,
  before: Session<F, V, R>,
  answers: [Stored<V>?],
  entries: [Entry<F, V, R>],
) {
  spec start = before.entries.size

  require additions.became(entries, before, answers), all_point_back(entries)

  claim every at, draft in additions.drafts {
    if is_held(draft.reference, additions.ledger.tables, additions.cells) {
      is_associated(entries, start + at)
    }
  } by {
    held_is_associated(additions, before, answers, entries, at)
  }
}

proof fn held_is_associated<F: Key + Copy + Owned, V: Copy + Owned, R: Copy + Owned>(
  additions: Additions<F, V>,
  before: Session<F, V, R>,
  answers: [Stored<V>?],
  entries: [Entry<F, V, R>],
  at: Int,
) {
  spec ledger = additions.ledger
  spec drafts = additions.drafts

  require additions.became(entries, before, answers), all_point_back(entries)
  require 0 <= at < drafts.size, is_held(drafts[at].reference, ledger.tables, additions.cells)

  claim is_associated(entries, before.entries.size + at)

  spec reference = drafts[at].reference
  prove every id, table in ledger.tables {
    if any _, held in table.cells {
      additions.cells.get(held) is some(cell) and cell.references().has(reference)
    } {
      is_associated(entries, reference.index)
    }
  } by {
    entry_matches(additions, before, answers, entries, id)
    spec owner = ledger.start + (ledger.positions.get(id) else 0)
    prove holds_reference(entries[owner].contents, reference)
    prove reference.index < owner
  }
}

// Whether a session is another one, after a plan was carried out.
spec fn Additions.led_to<F, V, R: Copy + Owned>(
  self,
  after: Session<F, V, R>,
  before: Session<F, V, R>,
  answers: [Stored<V>?],
) -> Bool {
  @became(after.entries, before, answers)
    and identical(after.origins, @ledger.origins)
    and identical(after.factories, before.factories)
    and identical(after.shared_requests, before.shared_requests)
}

// A draft that follows its rules becomes a record that does.
proof fn rules_are_kept<F: Key + Copy + Owned, V: Copy + Owned, R: Copy + Owned>(
  additions: Additions<F, V>,
  before: Session<F, V, R>,
  answers: [Stored<V>?],
  after: Session<F, V, R>,
) {
  spec start = before.entries.size

  require additions.led_to(after, before, answers)

  claim every position in start..after.entries.size { after.follows_rules(position, start) } by {
    record_keeps_rules(additions, before, answers, after, position - start)
  }
}

proof fn record_keeps_rules<F: Key + Copy + Owned, V: Copy + Owned, R: Copy + Owned>(
  additions: Additions<F, V>,
  before: Session<F, V, R>,
  answers: [Stored<V>?],
  after: Session<F, V, R>,
  at: Int,
) {
  spec ledger = additions.ledger

  require additions.led_to(after, before, answers), 0 <= at < additions.drafts.size

  claim after.follows_rules(before.entries.size + at, before.entries.size)

  spec id = additions.drafts[at].id
  spec start = before.entries.size
  draft_is_listed(additions, before, at)
  entry_matches(additions, before, answers, after.entries, id)
  prove ledger.positions.get(id) == some(at)
  spec birth = ledger.births[id]
  spec entry = after.entries[start + at]
  spec offered = offered_by(ledger.births, birth.parent)
  prove birth.has_right_rules(offered, before)
  if birth.parent is some(parent) {
    entry_matches(additions, before, answers, after.entries, parent)
  }

  prove if entry.parent is some(parent) {
    birth.origin is :fresh(_) and start <= parent < after.entries.size
  }

  prove every field: F {
    offered.has(field) == after.offered_to(entry).keys().has(field)
  }

  prove every rule: Rule<F, V> {
    identical(rule.in_effect(offered), rule.in_effect(after.offered_to(entry).keys()))
  } by {
    same_offer(rule, offered, after.offered_to(entry).keys())
  }

  prove every field, winner in birth.winners {
    after.is_followed(winner.rule, field, start + at, start)
  } by {
    field_keeps_rule(additions, before, answers, after, id, at, field, winner.rule)
  }

  prove every field: F {
    birth.winners.has(field) or not (entry.contents.has(field) or entry.steps.has(field))
  }

  prove identical(after.origins.get(start + at), some(birth.origin))
  prove after.request_of(birth.origin) is some(request)
    and entry.reference.factory == request.factory
}

proof fn same_offer<F: Key + Copy + Owned, V: Copy + Owned>(
  rule: Rule<F, V>,
  some_fields: [F],
  others: [F],
) {
  require every field: F { some_fields.has(field) == others.has(field) }
  claim identical(rule.in_effect(some_fields), rule.in_effect(others))

  if rule is :inherit(_, some(fallback)) { same_offer(fallback, some_fields, others) }
}

proof fn field_keeps_rule<F: Key + Copy + Owned, V: Copy + Owned, R: Copy + Owned>(
  additions: Additions<F, V>,
  before: Session<F, V, R>,
  answers: [Stored<V>?],
  after: Session<F, V, R>,
  id: Int,
  at: Int,
  field: F,
  rule: Rule<F, V>,
) {
  spec ledger = additions.ledger
  spec cells = additions.cells

  require additions.led_to(after, before, answers), 0 <= id < ledger.births.size
  require ledger.positions.get(id) == some(at),
    identical(rule_in(ledger.births[id].winners, field), some(rule))

  claim after.is_followed(rule, field, before.entries.size + at, before.entries.size)

  entry_matches(additions, before, answers, after.entries, id)
  spec start = before.entries.size
  spec cell = ledger.cell_of(id, field) else 0
  prove ledger.is_planned(rule, id, cell, cells)
  prove identical(after.entries[start + at].steps.get(field), step_of(rule, cells[cell]))
  prove after.entries[start + at].contents.has(field)
  prove identical(
    after.entries[start + at].contents.get(field),
    known_content(cell, cells, answers),
  )
  links_are_kept(additions, before, answers, after, id, at)
  if rule is :inherit(_, _) and ledger.births[id].parent is some(parent) {
    entry_matches(additions, before, answers, after.entries, parent)
  }
}

proof fn links_are_kept<F: Key + Copy + Owned, V: Copy + Owned, R: Copy + Owned>(
  additions: Additions<F, V>,
  before: Session<F, V, R>,
  answers: [Stored<V>?],
  after: Session<F, V, R>,
  id: Int,
  at: Int,
) {
  require additions.led_to(after, before, answers), additions.ledger.positions.get(id) == some(at)
  claim every link: Link<F, V> {
    every reference: Ref {
      if additions.ledger.leads_to(link, reference, id) {
        after.leads_to(link, reference, before.entries.size + at, before.entries.size)
      }
    }
  }
}

// `build` claims this too, as a check on the terms of `follows_rules`.
proof fn overrides_follow<F: Key + Copy + Owned, V: Copy + Owned, R: Copy + Owned>(
  session: Session<F, V, R>,
  request: Request<F, V>,
  position: Int,
  start: Int,
) {
  require session.follows_rules(position, start),
    identical(session.origins.get(position), some(:fresh(request)))
  claim request.overrides_are_met(session.entries[position].contents)

  prove every at, (field, rule) in request.overrides {
    if is_last_for_field(request.overrides, at) {
      identical(last_rule(request.overrides, field), some(rule))
    }
  } by {
    last_rule_is_last(request.overrides, at)
  }
}

proof fn last_rule_is_last<F: Key + Copy + Owned, V: Copy + Owned>(
  rules: [(F, Rule<F, V>)],
  position: Int,
) {
  require is_last_for_field(rules, position)
  claim identical(last_rule(rules, rules[position].0), some(rules[position].1))

  if position < rules.size - 1 { last_rule_is_last(rules[..rules.size - 1], position) }
}

proof fn children_agree<F: Key + Copy + Owned, V: Copy + Owned, R: Copy + Owned>(
  session: Session<F, V, R>,
  start: Int,
) {
  require start >= 0, session.follows_rules_from(start)
  claim every position in start..session.entries.size { session.agrees_with_parent(position) }
}
