// Makes claims about each call that builds. Its part `choices` is one of the files in functions/ or
// types/, which gives the types F, V and R, an `id_field`, `value_of`, `formula` and `record_of`.

part choices

import test/factories { Catalog, Factory, Fields, Question, Request, Session, build_all }

type Inputs = Fields<F, V, R>

fn derive(question: Question<F, V, R>) -> V {
  match question {
    :counter(_, number) => value_of(number)
    :derived(_, inputs) => formula(inputs)
  }
}

fn assemble(_factory: Str, fields: Inputs) -> R { record_of(fields.value(id_field)) }

fn add_one(edit session: Session<F, V, R>) {
  claim if fails { identical(session, old session) }
  claim if succeeds { session.size() > (old session).size() }

  _ = session.build(Request { factory: "customer" }, derive, assemble)
}

fn add_two(edit session: Session<F, V, R>) {
  claim if fails { identical(session, old session) }
  claim session.size() >= (old session).size()

  request = Request<F, V> { factory: "customer" }
  _ = session.build_batch([request, request], derive, assemble)
}

fn with_one_more(take session: Session<F, V, R>) -> Session<F, V, R> {
  claim if succeeds { result.name == (old session).name }

  build_all(session, [Request { factory: "customer" }], derive, assemble).session
}

fn main() {
  var session = Session<F, V, R>.new("shop", Catalog {
    factories: [Factory { name: "customer", defaults: [(id_field, :counter("customers"))] }],
  })

  session.set_counter("customers", 100)
  add_one(edit session)
  add_two(edit session)
  Console.print("{with_one_more(session.fork("copy")).size()}")
}
