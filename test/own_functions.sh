#!/bin/sh
# A user's claims are proved in their own project, in whatever way their functions may not return.
set -e
. test/helpers/user_project.sh

# Takes what a formula makes of its `level`, and what a record keeps of its `id`.
prove_with_functions() {
  cat > src/main.stet <<END
import test/factories { Catalog, Factory, Fields, Question, Request, Session, build_all }

pub type Field = id | level
pub data Hero { id: Int }
pub data Mishap {}
type Castle = Session<Field, Int, Hero>

pub fn halvings(number: Int) -> Int {
  var left = number, count = 0
  while left != 1 {
    left /= 2
    count += 1
  }

  count
}

pub fn factorial(number: Int) -> Int { if number <= 1 { 1 } else { number * factorial(number - 1) } }

fn derive(question: Question<Field, Int, Hero>) -> Int {
  match question {
    :counter(_, number) => number
    :derived(_, inputs) => {
      level = inputs.value(:level)
      $1
    }
  }
}

fn assemble(_factory: Str, fields: Fields<Field, Int, Hero>) -> Hero {
  id = fields.value(:id)
  Hero { id: $2 }
}

fn add_one(edit session: Castle) {
  claim if fails { identical(session, old session) }
  claim if succeeds { session.size() > (old session).size() }

  _ = session.build(Request { factory: "hero" }, derive, assemble)
}

fn add_two(edit session: Castle) {
  claim if fails { identical(session, old session) }

  request = Request<Field, Int> { factory: "hero" }
  _ = session.build_batch([request, request], derive, assemble)
}

fn with_one_more(take session: Castle) -> Castle {
  claim if succeeds { result.name == (old session).name }

  build_all(session, [Request { factory: "hero" }], derive, assemble).session
}

fn main() {
  var session = Castle.new("castle", Catalog {
    factories: [Factory { name: "hero", defaults: [(:id, :counter("heroes"))] }],
  })

  add_one(edit session)
  add_two(edit session)
  Console.print("{with_one_more(session).size()}")
}
END
  echo "== $1, $2"
  stet prove --time-limit none
}

prove_with_functions "10 * level" "1000 + id"
prove_with_functions "100 / level" "[10, 20, 30, 40][id - 1]"
prove_with_functions 'Size.of(level) else panic("no level")' 'Size.of(id) else panic("no id")'
prove_with_functions "halvings(level)" "factorial(id)"
prove_with_functions "Size.of(level) else fail Mishap {}" "Size.of(id) else fail Mishap {}"
