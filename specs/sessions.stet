// The claims' terms for what a call keeps and returns. None of this is compiled.

part of factories

spec fn Session.has_catalog(self, catalog: Catalog<F, V>) -> Bool {
  @factories.size == catalog.factories.size
    and @shared_requests.size == catalog.shared.size
    and (every factory in catalog.factories {
      identical(@factories.get(factory.name), some(factory))
    })
    and every (name, request) in catalog.shared {
      identical(@shared_requests.get(name), some(request))
    }
}

// Whether a session has the name, the catalog and all the records of an earlier one.
spec fn Session.continues(self, earlier: Session<F, V, R>) -> Bool {
  @name == earlier.name
    and identical(@factories, earlier.factories)
    and identical(@shared_requests, earlier.shared_requests)
    and earlier.entries.is_prefix_of(@entries)
    and earlier.origins.is_prefix_of(@origins)
}

// Whether a result is a record of this session that was built for a request, with no parent.
spec fn Session.fulfills(self, request: Request<F, V>, built: Built<R>) -> Bool {
  @has(built.reference)
    and identical(@entries[built.reference.index].record, built.record)
    and @entries[built.reference.index].parent is none
    and @origins.get(built.reference.index) is some(:fresh(asked))
    and identical(asked, request)
}

spec fn Session.fulfills_all(
  self,
  requests: [Request<F, V>],
  built: [Built<R>],
  start: Int,
) -> Bool {
  opaque

  built.size == requests.size
    and (every at, request in requests {
      @fulfills(request, built[at]) and built[at].reference.index >= start
    })
    and every at in 1..built.size { built[at - 1].reference.index < built[at].reference.index }
}
