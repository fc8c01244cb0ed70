// The claims' terms for where references point. None of this is compiled.

part of factories

// Every reference in a field.
spec fn Content.references(self) -> [Ref] {
  match self {
    :value(_) => []
    :one(reference) => [reference]
    :many(references) => references
  }
}

// Whether a reference is that of an entry before position `end`.
spec fn is_entry_before<F: Key + Copy + Owned, V: Copy + Owned, R: Copy + Owned>(
  reference: Ref,
  entries: [Entry<F, V, R>],
  end: Int,
) -> Bool {
  reference.index < end
    and reference.index < entries.size
    and entries[reference.index].reference == reference
}

// Whether every reference in these entries points to an entry that comes before its own.
spec fn all_point_back<F: Key + Copy + Owned, V: Copy + Owned, R: Copy + Owned>(
  entries: [Entry<F, V, R>],
) -> Bool {
  every position, entry in entries {
    every _, content in entry.contents {
      every reference in content.references() { is_entry_before(reference, entries, position) }
    }
  }
}

// Whether a later record points to the one at this position.
spec fn is_associated<F: Key + Copy + Owned, V: Copy + Owned, R: Copy + Owned>(
  entries: [Entry<F, V, R>],
  position: Int,
) -> Bool {
  entry = entries.get(position) else return false
  any later in position + 1..entries.size {
    holds_reference(entries[later].contents, entry.reference)
  }
}

spec fn holds_reference<F: Key + Copy + Owned, V: Copy + Owned>(
  contents: Map<F, Stored<V>>,
  reference: Ref,
) -> Bool {
  any _, content in contents { content.references().has(reference) }
}

// Whether each record from `start` on is one that was asked for, or is held by a later one.
spec fn Session.has_no_spare_from(self, start: Int, built: [Built<R>]) -> Bool {
  opaque

  every position in start..@entries.size {
    is_associated(@entries, position) or any asked in built { asked.reference.index == position }
  }
}
