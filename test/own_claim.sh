#!/bin/sh
# A user's claim that a failed build changes nothing is proved in their own project.
set -e
. test/helpers/user_project.sh

# Takes the type of a record, how to make one of `id`, and how to read the id of `built`.
prove_with_record() {
  cat > src/main.stet <<END
import test/factories { Catalog, Factory, Request, Session }

type Field = id | name
pub data Customer { id: Int }

fn add_customer(edit session: Session<Field, Int, $1>) -> Int {
  claim if fails { identical(session, old session) }

  built = session.build(
    Request { factory: "customer" },
    question => if question is :counter(_, number) { number } else { 0 },
    (_, fields) => {
      id = fields.value(:id)
      $2
    },
  )

  $3
}

fn main() {
  var session = Session<Field, Int, $1>.new("shop", Catalog {
    factories: [Factory { name: "customer", defaults: [(:id, :counter("customers"))] }],
  })

  Console.print("{add_customer(edit session)}")
}
END
  stet prove --time-limit none
  [ "$(stet run)" = 1 ]
}

prove_with_record Int id built.record
prove_with_record Customer "Customer { id }" built.record.id
