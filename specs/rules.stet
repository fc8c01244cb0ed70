// The claims' terms for a record that follows its rules. None of this is compiled.

part of factories

// Whether every record from `start` on follows its rules. A link leads to a record whose origin is
// that link, so this reaches each request inside another.
spec fn Session.follows_rules_from(self, start: Int) -> Bool {
  every position in start..@entries.size { @follows_rules(position, start) }
}

// Whether a record's factory and traits exist, and each field holds what its winning rule says.
// `start` is how many records there were before the build.
spec fn Session.follows_rules(self, position: Int, start: Int) -> Bool {
  entry = @entries.get(position) else return false
  origin = @origins.get(position) else return false
  request = @request_of(origin) else return false
  factory = @factories.get(request.factory) else return false
  entry.reference.factory == request.factory
    and factory.has_traits(request.traits)
    and (if entry.parent is some(parent) {
      origin is :fresh(_) and start <= parent < @entries.size
    })
    and every field: F {
      if factory.rule_for(request, field) is some(written) {
        written.in_effect(@offered_to(entry).keys()) is some(rule)
          and @is_followed(rule, field, position, start)
      } else {
        not entry.contents.has(field) and not entry.steps.has(field)
      }
    }
}

// Whether a record holds the same as its parent, wherever its rule names a field that the parent
// has.
spec fn Session.agrees_with_parent(self, position: Int) -> Bool {
  child = @entries.get(position) else return false
  at = child.parent else return true
  parent = @entries.get(at) else return false
  some(:fresh(request)) = @origins.get(position) else return false
  factory = @factories.get(request.factory) else return false
  every field: F {
    if factory.rule_for(request, field) is some(:inherit(sought, _))
        and parent.contents.has(sought) {
      identical(child.contents.get(field), parent.contents.get(sought))
    }
  }
}

// The final fields of a record's parent. There are none if it has no parent.
spec fn Session.offered_to(self, entry: Entry<F, V, R>) -> SpecMap<F, Stored<V>> {
  if entry.parent is some(at) and @entries.get(at) is some(parent) {
    SpecMap.of(parent.contents)
  } else {
    SpecMap<F, Stored<V>>()
  }
}

// The request that a link's record is built from.
spec fn Session.request_of(self, link: Link<F, V>) -> Request<F, V>? {
  match link {
    :fresh(request) => request
    :shared(name) => @shared_requests.get(name)
    :existing(_) => none
  }
}

// Whether a record's field holds what a rule says, or has the step that asks `derive` for that.
spec fn Session.is_followed(self, rule: Rule<F, V>, field: F, position: Int, start: Int) -> Bool {
  entry = @entries.get(position) else return false
  content = entry.contents.get(field) else return false
  match rule {
    :value(wanted) => content is :value(held) and identical(held, wanted)
    :counter(name) => entry.steps.get(field) is some(:counter(drawn, _)) and drawn == name
    :derived(formula, dependencies) =>
      identical(entry.steps.get(field), some(:derived(formula, dependencies)))
    :one(link) => content is :one(reference) and @leads_to(link, reference, position, start)
    :many(links) => content is :many(references)
      and references.size == links.size
      and every at, link in links { @leads_to(link, references[at], position, start) }
    :inherit(sought, _) => identical(@offered_to(entry).get(sought), some(content))
  }
}

// Whether a reference is one that a link of the record at `owner` asks for. A fresh record can't
// come before `start`, and has that record as its parent.
spec fn Session.leads_to(self, link: Link<F, V>, reference: Ref, owner: Int, start: Int) -> Bool {
  match link {
    :fresh(_) => start <= reference.index
      and identical(@origins.get(reference.index), some(link))
      and @entries.get(reference.index) is some(child)
      and child.parent == some(owner)
    :shared(name) => is_shared_as(name, reference, @origins)
    :existing(known) => reference == known
  }
}

// Whether a record was built to be the shared one of this name.
spec fn is_shared_as<F: Key + Copy + Owned, V: Copy + Owned>(
  name: Str,
  reference: Ref,
  origins: [Link<F, V>],
) -> Bool {
  reference.index < origins.size and origins[reference.index] is :shared(asked) and asked == name
}

spec fn Request.overrides_are_met(self, contents: Map<F, Stored<V>>) -> Bool {
  every position, (field, rule) in @overrides {
    if is_last_for_field(@overrides, position) { rule.is_met(field, contents) }
  }
}

// Whether a field holds the value or the existing record that its rule gives. For other rules, this
// says nothing.
spec fn Rule.is_met(self, field: F, contents: Map<F, Stored<V>>) -> Bool {
  match self {
    :value(wanted) => contents.get(field) is some(:value(held)) and identical(held, wanted)
    :one(:existing(wanted)) => contents.get(field) is some(:one(held)) and held == wanted
    else => true
  }
}
