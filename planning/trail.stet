// Finds the associations that would never end.
//
// A rule in the catalog builds the same thing each time that it offers its children the same
// fields, so one that leads back to that would never stop. A factory that leads back to itself may
// well stop, as when a manager has no manager. So the trail lists the rules that are in use, and
// not the factories. The planner uses it in three ways:
// - It enters an association or a shared record before it plans what that builds, and leaves
//   afterward.
// - It says when a request starts and when a fallback is used, which decide what counts as a
//   repeat.
// - It moves up the trail while a waiting child has an ancestor's association built, and then
//   returns.

part of factories

// The catalog's associations that led to the record that's being planned.
type Trail<F: Key + Copy + Owned> {
  // Outermost first.
  visits: List<Visit<F>> = [],
  // Whether any record of the latest request has used a fallback. Only a fallback can build less
  // when more is offered, so until one is used, a visit leaves out what it offers.
  has_fallen_back: Bool = false,
}

// One use of an association. `offered` is the fields that its children could inherit.
type Visit<F: Key + Copy + Owned> { hop: Hop<F>, offered: List<F> = [] }

// A place on the trail to return to.
type Bookmark<F: Key + Copy + Owned> {
  depth: Size,
  // The visits that the trail has moved up past, innermost first.
  aside: List<Visit<F>> = [],
  // All the visits that led here.
  visits: ProofOnly<List<Visit<F>>>,
}

fn Trail.depth(self) -> Size { @visits.size }

// A request in a batch is judged as it would be alone.
fn Trail.start_request(edit self) { @has_fallen_back = false }

fn Trail.note_fallback(edit self) { @has_fallen_back = true }

// An override isn't a hop. It's written inside a request, which can't contain itself.
fn Trail.enter_association<F, V: Copy + Owned>(edit self, outline: Outline<F, V>, field: F)
    fails Refusal<F> {
  hop: Hop<F> = match outline.winners[field].source {
    :defaults => :by_default(outline.factory, field)
    :from_trait(name) => :by_trait(outline.factory, name, field)
    :overrides => return
  }

  @enter(Visit { hop, offered: if @has_fallen_back { outline.winners.keys() } else { [] } })
}

// This and `move_to` are inline because each link of a chain otherwise takes a tenth more stack.
inline fn Trail.enter_shared(edit self, name: Str) fails Refusal<F> {
  @enter(Visit { hop: :by_sharing(name) })
}

fn Trail.enter(edit self, take visit: Visit<F>) fails Refusal<F> {
  if @visits.find(visit) is some(start) {
    fail :association_cycle(@visits[start..].map(it => it.hop))
  }

  @visits.push(visit)
}

// Leaves all that was entered since the trail had this depth.
fn Trail.leave_to(edit self, depth: Size) { @visits.truncate(depth) }

fn Trail.bookmark(self) -> Bookmark<F> { Bookmark { depth: @depth(), visits: proof_only(@visits) } }

// Moves up or down to a depth on the way to a bookmark. What a parent builds isn't below the child
// that waits for it, so it may use the hop that led to that child.
inline fn Trail.move_to(edit self, depth: Size, edit bookmark: Bookmark<F>) {
  proved require @leads_to(bookmark)
  claim @leads_to(bookmark) and @depth() == depth
  claim identical(bookmark, Bookmark { ..old bookmark, aside: bookmark.aside })

  while @visits.size > depth { bookmark.aside.push(@visits.remove(@visits.size - 1)) }
  while @visits.size < depth { @visits.push(bookmark.aside.remove(bookmark.aside.size - 1)) }
}

fn Trail.return_to(edit self, edit bookmark: Bookmark<F>) {
  proved require @leads_to(bookmark)
  claim identical(@visits, (old bookmark).visits)

  if not bookmark.aside.is_empty() { @move_to(bookmark.depth, edit bookmark) }
}
