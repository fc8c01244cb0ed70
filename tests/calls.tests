// The order in which the user's functions are called, which one that has effects can see.
import factories { Factory, Question, Request, Session }
import ./world { Listed, Row, assemble, derive, fresh, world_of }

port Journal {
  note(call: Str)
}

type Notebook { calls: List<Text> = [] }

Notebook is Journal {
  fn note(edit self, call: Str) { @calls.push(call) }
}

// Builds a request, and lists the calls that it makes.
pub fn calls_of<F: Listed + Key + Copy + Owned, V: Copy + Owned, E>(
  edit session: Session<F, V, Row<F, V>>,
  request: Request<F, V>,
  answer: fn(Question<F, V, Row<F, V>>) -> V fails E,
) -> List<Text> {
  var notebook = Notebook {}
  with Journal = edit notebook {
    _ = session.build(
      request,
      question => {
        Journal.note(match question {
          :counter(name, number) => "{name} {number}"
          :derived(formula, _) => "{formula}"
        })

        answer(question)
      },
      (factory, fields) => {
        Journal.note("assemble {factory}")
        assemble(factory, fields)
      },
    )
  }

  notebook.calls
}

test "a record's counters and then its formulas are asked for just before it's assembled" {
  var world = world_of([
    Factory { name: "person", defaults: [(:id, :counter("stock"))] },
    Factory {
      name: "item",
      defaults: [
        (:total, :derived("sum", [:tax, :id])),
        (:tax, :derived("double", [:price])),
        (:id, :counter("stock")),
        (:owner, fresh("person")),
        (:price, :counter("stock")),
      ],
    },
  ])

  expect calls_of(edit world, Request { factory: "item" }, derive)
    == ["stock 2", "assemble person", "stock 1", "stock 3", "double", "sum", "assemble item"]
}
