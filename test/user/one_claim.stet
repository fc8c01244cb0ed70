// Claims that a failed build changes nothing, and passes it closures. Its part `choices` is one of
// the files in records/, which gives the type R, `record_of` and `id_of`.

part choices

import test/factories { Catalog, Factory, Request, Session }

type Field = id | name

fn add_customer(edit session: Session<Field, Int, R>) -> Int {
  claim if fails { identical(session, old session) }

  built = session.build(
    Request { factory: "customer" },
    question => if question is :counter(_, number) { number } else { 0 },
    (_, fields) => record_of(fields.value(:id)),
  )

  id_of(built.record)
}

fn main() {
  var session = Session<Field, Int, R>.new("shop", Catalog {
    factories: [Factory { name: "customer", defaults: [(:id, :counter("customers"))] }],
  })

  Console.print("{add_customer(edit session)}")
}
