// Orders a record's fields, so that each formula comes after its dependencies.

part of factories

// Orders a record's fields so that each comes after those that it depends on. The fields that
// aren't derived come first, as they were declared, which is the order that they draw numbers in.
fn dependencies_first<F: Key + Copy + Owned, V: Copy + Owned>(
  factory: Str,
  winners: Map<F, Winner<F, V>>,
) -> List<F> fails Refusal<F> {
  // Each field comes exactly once.
  claim if succeeds {
    every field, _ in winners { result.has(field) }
  }

  claim if succeeds { result.all_distinct(it => it) }

  // There's no such order if a dependency is missing or they form a cycle, so those are refused.
  claim if succeeds {
    every field, winner in winners {
      every dependency in winner.rule.dependencies() { comes_before(result, dependency, field) }
    }
  }

  var independent = List<F>(), derived = List<F>(), edges = List<(F, F)>()
  independent.reserve(winners.size)
  for field, winner in winners {
    invariant independent.all_distinct(it => it) and derived.all_distinct(it => it)
    invariant every seen in independent {
      not _rest.has(seen) and winners.get(seen) is some(won) and won.rule is not :derived(_, _)
    }

    invariant every seen in derived {
      not _rest.has(seen) and winners.get(seen) is some(won) and won.rule is :derived(_, _)
    }

    invariant every seen, _ in winners {
      _rest.has(seen) or independent.has(seen) or derived.has(seen)
    }

    invariant every seen, won in winners {
      _rest.has(seen) or every dependency in won.rule.dependencies() {
        winners.get(dependency) is some(needed)
          and (needed.rule is not :derived(_, _) or edges.has((seen, dependency)))
      }
    }

    :derived(_, dependencies) = winner.rule else {
      independent.push(field)
      continue
    }

    derived.push(field)
    spec earlier_edges = edges
    for done, dependency in dependencies {
      invariant every edge in earlier_edges { edges.has(edge) }
      invariant every seen in dependencies[..done] {
        winners.get(seen) is some(won)
          and (won.rule is not :derived(_, _) or edges.has((field, seen)))
      }

      needed = winners.get(dependency) else fail :missing_dependency(factory, field, dependency)
      if needed.rule is :derived(_, _) { edges.push((field, dependency)) }
    }
  }

  independent + sorted_by_edges(factory, derived, edges)
}

// Puts each field after those that its edges point to. `graph.dependency_order` does the same, but
// doesn't claim that no field is lost or repeated.
fn sorted_by_edges<F: Key + Copy + Owned>(factory: Str, fields: [F], edges: [(F, F)]) -> List<F>
    fails Refusal<F> {
  claim if succeeds {
    every field in fields { result.has(field) }
  }

  claim if succeeds {
    every field in result { fields.has(field) }
  }

  claim if succeeds and fields.all_distinct(it => it) { result.all_distinct(it => it) }

  claim if succeeds {
    every (field, dependency) in edges { comes_before(result, dependency, field) }
  }

  if edges.is_empty() { return copy fields }
  var nodes = Map<F, Int>()
  for node, field in fields {
    invariant every seen, at in nodes { 0 <= at < fields.size and fields[at] == seen }

    nodes[field] = node
  }

  numbered = edges.map(edge => (nodes[edge.0], nodes[edge.1]))
  needs = graph.Graph.from_edges(fields.size, numbered)
    else panic("a record has over 2^30 derived fields or dependencies")
  order = needs.reverse_toposort() catch cycle {
    fail :derivation_cycle(factory, cycle.nodes.map(node => fields[node]))
  }

  prove every node in 0..fields.size { order.has(u32(node)) }
  proof pigeonhole(range_list(0, fields.size), node => u32.wrap(node), order)
  prove every (from, to) in numbered {
    needs.has_edge(from, u32.wrap(to)) and order.has(u32.wrap(from))
  }

  prove every (from, to) in numbered {
    every later, node in order {
      if node == from {
        any at in 0..later { order[at] == u32.wrap(to) }
      }
    }
  }

  prove every (from, to) in numbered { comes_before(order, u32.wrap(to), u32.wrap(from)) }
  order.map(node => fields[node])
}
