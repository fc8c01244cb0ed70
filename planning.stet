// The first half of a build, which works out what to make. It only reads the session and runs none
// of the user's code, so a request that's refused has no effect.

part of factories

// What a build will add to the session.
type Plan<F: Key + Copy + Owned, V: Copy + Owned> {
  // What tells this build's references from those of any other.
  stamp: Int,
  // Each comes after the records that it points to.
  drafts: List<Draft<F, V>> = [],
  // The catalog's associations that led to the record that's being planned, outermost first.
  trail: List<Hop<F>> = [],
  // The last number drawn from each counter that this build uses.
  counters: Map<Text, Int> = Map(),
  // The shared records that are among the drafts.
  shared_records: Map<Text, Ref> = Map(),
  // What asked for each of the session's records, and then for each draft.
  origins: ProofOnly<List<Link<F, V>>>,
}

// A record that has all it needs apart from the user's functions.
type Draft<F: Key + Copy + Owned, V: Copy + Owned> {
  reference: Ref,
  contents: Map<F, Content<V>>,
  // The other fields, in the order to compute them.
  steps: List<(F, Step<F>)>,
}

type Step<F: Key + Copy + Owned> = counter(Text, Int) | derived(Text, List<F>)

// Plans a record, after the records that it needs, and returns the reference that it will have.
fn Plan.add_record<F, V, R: Copy + Owned>(
  edit self,
  session: Session<F, V, R>,
  request: Request<F, V>,
  origin: ProofOnly<Link<F, V>>,
) -> Ref fails Refusal<F> {
  proved require identical(session.request_of(origin), some(request))
  proved require @is_sound(session)

  // If this record is a shared one, the caller has yet to note that.
  claim if succeeds {
    @resolves(session) and @follows_rules(session) and @shares_once(session, result.index)
  }

  claim if succeeds {
    @extends(old self) and is_known(result, session, @drafts, @drafts.size)
  }

  claim if succeeds {
    @drafts.size > 0
      and @drafts[@drafts.size - 1].reference == result
      and result.index == session.size() + @drafts.size - 1
      and result.factory == request.factory
      and identical(@origins[result.index], origin)
  }

  claim if succeeds {
    @drafts.last() is some(draft)
      and draft.only_fills_gaps()
      and request.overrides_are_met(draft.contents)
  }

  claim if succeeds { @adds_no_spare(old self, [result]) }
  claim if succeeds {
    @numbers_are_new(session) and @counts_on_from(old self, session)
  }

  claim if session.lacks_a_trait(request) { fails :unknown_trait(_, _) }

  factory = session.factories.get(request.factory) else fail :unknown_factory(request.factory)
  winners = factory.winning_rules(request)
  var contents = Map<F, Content<V>>(), steps = List<(F, Step<F>)>()
  order = dependencies_first(factory.name, winners)
  for done, field in order {
    invariant every seen in order[..done] {
      winners.get(seen) is some(won) and won.rule.is_met(seen, contents)
    }

    invariant every (pending, _) in steps {
      winners.get(pending) is some(won) and won.rule is :counter(_) | :derived(_, _)
    }

    invariant every held, _ in contents {
      winners.get(held) is some(won) and won.rule is :value(_) | :one(_) | :many(_)
    }

    invariant every seen in order[..done] {
      winners.get(seen) is some(won)
        and won.rule.is_followed(seen, contents, steps, @origins, session.size())
    }

    invariant @is_sound(session) and @extends(old self)
    invariant every _, content in contents {
      every reference in content.references() {
        is_known(reference, session, @drafts, @drafts.size)
      }
    }

    invariant every at in (old self).drafts.size..@drafts.size {
      is_pointed_to(@drafts, at) or holds_reference(contents, @drafts[at].reference)
    }

    invariant every held, _ in contents { order[..done].has(held) }
    invariant every (pending, _) in steps { order[..done].has(pending) }
    invariant steps.all_distinct(it => it.0)
    invariant @counts_on_from(old self, session) and @reserves(steps, old self, session)

    prove not contents.has(field) and every (pending, _) in steps { pending != field }
    winner = winners[field]
    hop = hop_of(factory.name, field, winner.source)
    match winner.rule {
      :value(value) => contents[field] = :value(value)
      :counter(name) => steps.push((field, :counter(name, @draw(session, name))))
      :derived(formula, dependencies) => steps.push((field, :derived(formula, dependencies)))
      // allow(may-not-terminate): overrides nest finitely, and `enter` allows each hop only once.
      :one(link) => contents[field] = :one(@follow(session, hop, link))
      :many(links) => contents[field] = :many(@follow_all(session, hop, links))
    }
  }

  index = session.size() + @drafts.size
  reference = Ref { session: session.name, factory: request.factory, index, stamp: @stamp }
  draft = Draft { reference, contents, steps }
  prove draft.follows_rules(session, origin, @origins)
  @drafts.push(draft)
  @origins = proof_only(@origins + [origin])
  reference
}

// Returns the reference for an association, and plans its record if that's new.
fn Plan.follow<F, V, R: Copy + Owned>(
  edit self,
  session: Session<F, V, R>,
  hop: Hop<F>?,
  link: Link<F, V>,
) -> Ref fails Refusal<F> {
  proved require @is_sound(session) and hop is not some(:by_sharing(_))
  claim if succeeds { @is_sound(session) and @counts_on_from(old self, session) }
  claim if succeeds {
    @extends(old self) and is_known(result, session, @drafts, @drafts.size)
  }

  claim if succeeds { link.leads_to(result, @origins, session.size()) }
  claim if succeeds { @adds_no_spare(old self, [result]) }

  depth = @trail.size
  if hop is some(next) { @enter(next) }
  reference = match link {
    :fresh(request) => @add_record(session, request, proof_only(link))
    :shared(name) => @share(session, name)
    :existing(known) => if session.has(known) { known } else { fail :dangling_reference(known) }
  }

  @trail.truncate(depth)
  reference
}

fn Plan.follow_all<F, V, R: Copy + Owned>(
  edit self,
  session: Session<F, V, R>,
  hop: Hop<F>?,
  links: [Link<F, V>],
) -> List<Ref> fails Refusal<F> {
  proved require @is_sound(session) and hop is not some(:by_sharing(_))
  claim if succeeds { @is_sound(session) and @counts_on_from(old self, session) }
  claim if succeeds {
    @extends(old self)
      and every reference in result { is_known(reference, session, @drafts, @drafts.size) }
  }

  claim if succeeds { all_lead_to(links, result, @origins, session.size()) }
  claim if succeeds { @adds_no_spare(old self, result) }

  var references = List<Ref>()
  for link in links { references.push(@follow(session, hop, link)) }

  references
}

// Returns the reference of a shared record, and plans the record if this is its first use.
fn Plan.share<F, V, R: Copy + Owned>(edit self, session: Session<F, V, R>, name: Str) -> Ref
    fails Refusal<F> {
  proved require @is_sound(session)
  claim if succeeds { @is_sound(session) and @counts_on_from(old self, session) }
  claim if succeeds {
    @extends(old self) and is_known(result, session, @drafts, @drafts.size)
  }

  claim if succeeds { is_shared_as(name, result, @origins) }
  claim if succeeds { @adds_no_spare(old self, [result]) }

  if (session.shared_record(name) else @shared_records.get(name)) is some(known) { return known }
  request = session.shared_requests.get(name) else fail :unknown_shared(name)
  @enter(:by_sharing(name))
  reference = @add_record(session, request, proof_only(:shared(name)))
  _ = @trail.pop()
  @shared_records[name] = reference
  reference
}

// A rule in the catalog asks for the same thing each time, so one that leads back to itself would
// never stop. A factory that leads back to itself may well stop, as when a manager has no manager.
fn Plan.enter(edit self, hop: Hop<F>) fails Refusal<F> {
  if @trail.find(hop) is some(start) { fail :association_cycle(copy @trail[start..]) }
  @trail.push(hop)
}

// An override isn't a hop. It's written inside a request, which can't contain itself.
fn hop_of<F: Key + Copy + Owned>(factory: Str, field: F, source: Source) -> Hop<F>? {
  match source {
    :defaults => :by_default(factory, field)
    :from_trait(name) => :by_trait(factory, name, field)
    :overrides => none
  }
}

fn Plan.draw<F, V, R: Copy + Owned>(edit self, session: Session<F, V, R>, counter: Str) -> Int {
  number = (@counters.get(counter) else session.counter(counter)) + 1
  @counters[counter] = number
  number
}

// Orders a record's fields so that each comes after those that it depends on. The fields that
// aren't derived come first, as they were declared, which is the order that they draw numbers in.
fn dependencies_first<F: Key + Copy + Owned, V: Copy + Owned>(
  factory: Str,
  winners: Map<F, Winner<F, V>>,
) -> List<F> fails Refusal<F> {
  // Each field comes exactly once.
  claim if succeeds {
    every field, _ in winners { result.has(field) }
  }

  claim if succeeds { result.all_distinct(it => it) }

  // There's no such order if a dependency is missing or they form a cycle, so those are refused.
  claim if succeeds {
    every field, winner in winners {
      every dependency in winner.rule.dependencies() { comes_before(result, dependency, field) }
    }
  }

  var independent = List<F>(), derived = List<F>(), edges = List<(F, F)>()
  for field, winner in winners {
    invariant independent.all_distinct(it => it) and derived.all_distinct(it => it)
    invariant every seen in independent {
      not _rest.has(seen) and winners.get(seen) is some(won) and won.rule is not :derived(_, _)
    }

    invariant every seen in derived {
      not _rest.has(seen) and winners.get(seen) is some(won) and won.rule is :derived(_, _)
    }

    invariant every seen, _ in winners {
      _rest.has(seen) or independent.has(seen) or derived.has(seen)
    }

    invariant every seen, won in winners {
      _rest.has(seen) or every dependency in won.rule.dependencies() {
        winners.get(dependency) is some(needed)
          and (needed.rule is not :derived(_, _) or edges.has((seen, dependency)))
      }
    }

    :derived(_, dependencies) = winner.rule else {
      independent.push(field)
      continue
    }

    derived.push(field)
    spec earlier_edges = edges
    for done, dependency in dependencies {
      invariant every edge in earlier_edges { edges.has(edge) }
      invariant every seen in dependencies[..done] {
        winners.get(seen) is some(won)
          and (won.rule is not :derived(_, _) or edges.has((field, seen)))
      }

      needed = winners.get(dependency) else fail :missing_dependency(factory, field, dependency)
      if needed.rule is :derived(_, _) { edges.push((field, dependency)) }
    }
  }

  independent + sorted_by_edges(factory, derived, edges)
}

// Puts each field after those that its edges point to. `graph.dependency_order` does the same, but
// doesn't claim that no field is lost or repeated.
fn sorted_by_edges<F: Key + Copy + Owned>(factory: Str, fields: [F], edges: [(F, F)]) -> List<F>
    fails Refusal<F> {
  claim if succeeds {
    every field in fields { result.has(field) }
  }

  claim if succeeds {
    every field in result { fields.has(field) }
  }

  claim if succeeds and fields.all_distinct(it => it) { result.all_distinct(it => it) }

  claim if succeeds {
    every (field, dependency) in edges { comes_before(result, dependency, field) }
  }

  if edges.is_empty() { return copy fields }
  var nodes = Map<F, Int>()
  for node, field in fields {
    invariant every seen, at in nodes { 0 <= at < fields.size and fields[at] == seen }

    nodes[field] = node
  }

  numbered = edges.map(edge => (nodes[edge.0], nodes[edge.1]))
  needs = graph.Graph.from_edges(fields.size, numbered)
    else panic("a record has over 2^30 derived fields or dependencies")
  order = needs.reverse_toposort() catch cycle {
    fail :derivation_cycle(factory, cycle.nodes.map(node => fields[node]))
  }

  prove every node in 0..fields.size { order.has(u32(node)) }
  proof pigeonhole(range_list(0, fields.size), node => u32.wrap(node), order)
  prove every (from, to) in numbered {
    needs.has_edge(from, u32.wrap(to)) and order.has(u32.wrap(from))
  }

  prove every (from, to) in numbered {
    every later, node in order {
      if node == from {
        any at in 0..later { order[at] == u32.wrap(to) }
      }
    }
  }

  prove every (from, to) in numbered { comes_before(order, u32.wrap(to), u32.wrap(from)) }
  order.map(node => fields[node])
}
