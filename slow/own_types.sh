#!/bin/sh
# This package's proofs are searched again for each user's types and functions, so one that only
# just passes here can fail there. This tries many shapes of type, without `--thorough`, which
# leaves that in reserve for the user. Run it from the package's top, after any change to a proof.
set -e
. test/helpers/user_project.sh
failures=0

# Takes the type of field names and one of them, the type of values and one that's made of `number`,
# the type of records and one that's made of `id`, and what a formula makes of its `inputs`.
prove_with_types() {
  cat > src/main.stet <<END
must only panic explicitly

import test/factories { Catalog, Factory, Fields, Question, Ref, Request, Session, build_all }

pub type Field = id | name | level | owner | parts
pub type Column = key | named(Text)
pub type Value = nothing | amount(Int) | words(Text) | items(List<Value>) | link(Ref)
pub data Customer { id: Int, factory: Text = "", rating: F64? = none }
pub type Record = row(Value) | rows(Map<Text, Value>)

type F = $1
type V = $3
type R = $5

fn derive(question: Question<F, V, R>) -> V {
  match question {
    :counter(_, number) => $4
    :derived(_, inputs) => $7
  }
}

fn assemble(_factory: Str, fields: Fields<F, V, R>) -> R {
  id = fields.value($2)
  $6
}

fn add_one(edit session: Session<F, V, R>) {
  claim if fails { identical(session, old session) }
  claim if succeeds { session.size() > (old session).size() }

  _ = session.build(Request { factory: "customer" }, derive, assemble)
}

fn add_two(edit session: Session<F, V, R>) {
  claim if fails { identical(session, old session) }
  claim session.size() >= (old session).size()

  request = Request<F, V> { factory: "customer" }
  _ = session.build_batch([request, request], derive, assemble)
}

fn with_one_more(take session: Session<F, V, R>) -> Session<F, V, R> {
  claim if succeeds { result.name == (old session).name }

  build_all(session, [Request { factory: "customer" }], derive, assemble).session
}

fn main() {
  var session = Session<F, V, R>.new("shop", Catalog {
    factories: [Factory { name: "customer", defaults: [($2, :counter("customers"))] }],
  })

  session.set_counter("customers", 100)
  add_one(edit session)
  add_two(edit session)
  Console.print("{with_one_more(session.fork("copy")).size()}")
}
END
  echo "== $1, $3, $5"
  stet prove --fresh || failures=$((failures + 1))
}

prove_with_types Field :id Int number Customer "Customer { id }" \
  "max(inputs.linked(:owner).value(:id), inputs.record(:owner).id)"
prove_with_types Text '"id"' Text '"#{number}"' Text id 'inputs.value("name")'
prove_with_types Column :key Value ":amount(number)" Record ":row(id)" \
  ":items(inputs.all_linked(:key).map(it => it.value(:key)))"
prove_with_types Int 0 F64 "F64(number)" "List<F64>" "[id]" "1.5 * inputs.value(1)"
prove_with_types "(u8, Bool)" "(0, true)" "Int?" number "Int?" id "inputs.records((1, true)).size"
prove_with_types Bool true Bool "number > 0" Bool id "inputs.get(false) is none"
[ $failures = 0 ]
