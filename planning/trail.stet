// Finds the associations that would never end.

part of factories

// One use of an association. `offered` is the fields that its children could inherit.
type Visit<F: Key + Copy + Owned> { hop: Hop<F>, offered: List<F> = [] }

// A rule in the catalog builds the same thing each time that it offers the same fields, so one that
// leads back to that would never stop. A factory that leads back to itself may well stop, as when a
// manager has no manager.
fn Plan.enter(edit self, take visit: Visit<F>) fails Refusal<F> {
  if @trail.find(visit) is some(start) {
    fail :association_cycle(@trail[start..].map(it => it.hop))
  }

  @trail.push(visit)
}

// An override isn't a hop. It's written inside a request, which can't contain itself.
fn Plan.enter_association(edit self, outline_at: Int, field: F) fails Refusal<F> {
  outline = @outlines[outline_at]
  hop: Hop<F> = match outline.winners[field].source {
    :defaults => :by_default(outline.factory, field)
    :from_trait(name) => :by_trait(outline.factory, name, field)
    :overrides => return
  }

  // Only a fallback can build less when more is offered, so until one is used, that doesn't matter.
  @enter(Visit { hop, offered: if @has_fallen_back { outline.winners.keys() } else { [] } })
}

// Makes the trail `depth` long. `aside` holds the rest of the whole trail, innermost first.
fn Plan.move_trail<F, V, R: Copy + Owned>(
  edit self,
  session: Session<F, V, R>,
  edit aside: List<Visit<F>>,
  depth: Size,
  whole: ProofOnly<List<Visit<F>>>,
) {
  proved require @is_ready(session) and is_split(whole, @trail, aside)
  proved require every at in @trail.size..whole.size { whole[at].hop is not :by_sharing(_) }
  claim @is_ready(session) and identical(self, Plan { ..old self, trail: @trail })
  claim is_split(whole, @trail, aside) and @trail.size == depth

  while @trail.size > depth { aside.push(@trail.remove(@trail.size - 1)) }
  while @trail.size < depth { @trail.push(aside.remove(aside.size - 1)) }
}
