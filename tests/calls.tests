// The order in which the user's functions are called, which one that has effects can see.
import factories { Factory, Request }
import ./world { Field, World, assemble, derive, fresh, world_of }

port Journal {
  note(call: Str)
}

type Notebook { calls: List<Text> = [] }

Notebook is Journal {
  fn note(edit self, call: Str) { @calls.push(call) }
}

// Builds a request, and lists the calls that it makes.
pub fn calls_of(edit world: World, request: Request<Field, Int>) -> List<Text> {
  var notebook = Notebook {}
  with Journal = edit notebook {
    _ = world.build(
      request,
      question => {
        Journal.note(match question {
          :counter(name, number) => "{name} {number}"
          :derived(formula, _) => "{formula}"
        })

        derive(question)
      },
      (factory, fields) => {
        Journal.note("assemble {factory}")
        assemble(factory, fields)
      },
    )
  }

  notebook.calls
}

test "a record's counters and then its formulas are asked for just before it's assembled" {
  var world = world_of([
    Factory { name: "person", defaults: [(:id, :counter("stock"))] },
    Factory {
      name: "item",
      defaults: [
        (:total, :derived("sum", [:tax, :id])),
        (:tax, :derived("double", [:price])),
        (:id, :counter("stock")),
        (:owner, fresh("person")),
        (:price, :counter("stock")),
      ],
    },
  ])

  expect calls_of(edit world, Request { factory: "item" })
    == ["stock 2", "assemble person", "stock 1", "stock 3", "double", "sum", "assemble item"]
}
