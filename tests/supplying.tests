// A refusal for a missing dependency tells the user what to supply, so supplying it has to work.
import factories { Factory, Request, Rule, Trait }
import ./world { Field, make, world_of }

type Place = defaults | in_trait | overrides

// A "sum" formula, and where it's written. The dependencies may be ones that nothing sets.
data Formula { place: Place, field: Field, dependencies: List<Field> }

fn rules_in(formulas: [Formula], place: Place) -> List<(Field, Rule<Field, Int>)> {
  formulas.filter(it => it.place == place).map(it => (it.field, :derived("sum", it.dependencies)))
}

test "a dependency that's reported missing can be set by an override" (formulas: List<Formula>) {
  // A formula may only depend on later fields, so that there's no cycle.
  acyclic = formulas.map(it => Formula {
    ..it,
    dependencies: it.dependencies.filter(other => Int(other) > Int(it.field)),
  })

  // Each formula's own field has a default, so only its dependencies can be unknown.
  blanks = acyclic.map(it => (it.field, Rule<Field, Int>.value(0)))
  var world = world_of([
    Factory {
      name: "item",
      defaults: blanks + rules_in(acyclic, :defaults),
      traits: [Trait { name: "x", rules: rules_in(acyclic, :in_trait) }],
    },
  ])

  var request = Request { factory: "item", traits: ["x"], overrides: rules_in(acyclic, :overrides) }
  var supplied = List<Field>()
  loop {
    item = make(edit world, request) catch :missing_dependency(_, _, dependency) {
      expect not supplied.has(dependency)
      supplied.push(dependency)
      request.overrides.push((dependency, :value(7)))
      continue
    }

    expect supplied.all(field => item.value(field) == 7)
    return
  }
}
