// Follows the links of an association, and plans the records that they call for.

part of factories

// Returns the reference for an association, and plans its record if that's new.
fn Plan.follow<F, V, R: Copy + Owned>(
  edit self,
  session: Session<F, V, R>,
  outline_at: Int,
  link: Link<F, V>,
) -> Ref fails Refusal<F> {
  from session, link

  proved require @is_ready(session) and @is_at(outline_at)
  claim if succeeds { @is_ready(session) and @extends(old self) }
  claim if succeeds { is_known(result, session, @drafts, @drafts.size) }
  claim if succeeds { @ledger.leads_to(link, result, @outlines[outline_at].id) }
  claim if succeeds { @adds_no_spare(old self, [result]) }

  match link {
    :fresh(request) => @add_record(session, request, outline_at, proof_only(link))
    :shared(name) => @share(session, name)
    :existing(known) => if session.has(known) { known } else { fail :dangling_reference(known) }
  }
}

fn Plan.follow_all<F, V, R: Copy + Owned>(
  edit self,
  session: Session<F, V, R>,
  outline_at: Int,
  links: [Link<F, V>],
) -> List<Ref> fails Refusal<F> {
  from session, links

  proved require @is_ready(session) and @is_at(outline_at)
  claim if succeeds { @is_ready(session) and @extends(old self) }
  claim if succeeds {
    every reference in result { is_known(reference, session, @drafts, @drafts.size) }
  }

  claim if succeeds { @ledger.all_lead_to(links, result, @outlines[outline_at].id) }
  claim if succeeds { @adds_no_spare(old self, result) }

  var references = List<Ref>()
  for done, link in links {
    // Each draft so far is in `references`, or is held by a field.
    invariant @is_ready(session) and @extends(old self) and @adds_no_spare(old self, references)
    invariant every reference in references { is_known(reference, session, @drafts, @drafts.size) }
    invariant @ledger.all_lead_to(links[..done], references, @outlines[outline_at].id)

    spec before = self
    spec earlier = references
    references.push(@follow(session, outline_at, link))
    proof steps_add_up(old self, before, self, earlier, [references[done]], references)
  }

  references
}

// Returns the reference of a shared record, and plans the record if this is its first use.
fn Plan.share<F, V, R: Copy + Owned>(edit self, session: Session<F, V, R>, name: Str) -> Ref
    fails Refusal<F> {
  from session

  proved require @is_ready(session)
  claim if succeeds { @is_ready(session) and @extends(old self) }
  claim if succeeds {
    is_known(result, session, @drafts, @drafts.size) and is_shared_as(name, result, @ledger.origins)
  }

  claim if succeeds { @adds_no_spare(old self, [result]) }

  if (session.shared_record(name) else @shared_records.get(name)) is some(known) { return known }
  request = session.shared_requests.get(name) else fail :unknown_shared(name)
  depth = @trail.depth()
  @trail.enter_shared(name)
  reference = @add_record(session, request, none, proof_only(:shared(name)))
  @trail.leave_to(depth)
  @shared_records[name] = reference
  reference
}
