# factories
Factories for test data. A test names the few fields that it cares about, and a factory fills in the rest from defaults, traits, counters, derived fields and associations.

Add the package with `stet add PATH/TO/THIS/FOLDER test/factories`. You bring a type for field names, one for values and one for records, and two functions:

```stet
import test/factories { Catalog, Factory, Fields, Question, Request, Session, Trait }

type Field = id | level | health | leader
data Hero { id: Int, health: Int, leader_id: Int? }

fn catalog() -> Catalog<Field, Int> {
  Catalog {
    factories: [
      Factory {
        name: "hero",
        defaults: [
          (:id, :counter("heroes")),
          (:health, :derived("health", [:level])),
          (:level, :value(1)),
        ],
        traits: [
          Trait { name: "veteran", rules: [(:level, :value(20))] },
          Trait { name: "guard", rules: [(:leader, :one(:shared("queen")))] },
        ],
      },
    ],
    shared: [("queen", Request { factory: "hero", overrides: [(:id, :value(900))] })],
  }
}

// Computes the values of counters and derived fields.
fn derive(question: Question<Field, Int, Hero>) -> Int {
  match question {
    :counter(_, number) => number
    :derived("health", inputs) => 10 * inputs.value(:level)
    :derived(formula, _) => panic("no formula is named {formula}")
  }
}

// Makes your record from its final fields.
fn assemble(_factory: Str, fields: Fields<Field, Int, Hero>) -> Hero {
  Hero {
    id: fields.value(:id),
    health: fields.value(:health),
    leader_id: if fields.get(:leader) is none { none } else { fields.record(:leader).id },
  }
}

test "a guard's health follows the level that the test sets" {
  var session = Session<Field, Int, Hero>.new("castle", catalog())
  guard = session.build(
    Request { factory: "hero", traits: ["veteran", "guard"], overrides: [(:level, :value(7))] },
    derive,
    assemble,
  )

  expect guard.record == Hero { id: 1, health: 70, leader_id: 900 }
  expect guard.associated == [Hero { id: 900, health: 10, leader_id: none }]
}
```

For several kinds of values and records, use variants, as the invoices in demo/main.stet do.

## Rules
Defaults, traits and overrides are all lists of a field and a rule. Overrides beat traits, a later trait in the request beats an earlier one, and traits beat defaults. A rule that loses is never run, so it draws no number and builds no record.

| Rule | The field holds |
|-|-|
| `:value(v)` | That value. |
| `:counter(name)` | What `derive` makes of that counter's next number, starting at 1. |
| `:derived(formula, fields)` | What `derive` makes of those fields, once they're final. It can't see any others. |
| `:one(link)` | A reference to a record. |
| `:many(links)` | A list of references. |

| Link | It points to |
|-|-|
| `:fresh(request)` | A new record each time. |
| `:shared(name)` | The catalog's shared record of that name, built on first use. |
| `:existing(reference)` | A record that this session has built, such as `guard.reference`. |

## Calls
| Call | What it does |
|-|-|
| `Session.new(name, catalog)` | Starts a session. |
| `session.build(request, derive, assemble)` | Updates the session in place. Returns the `record`, its `reference`, and the `associated` records built for it. |
| `build_all(session, requests, derive, assemble)` | Builds all or none. Returns what was `built` and an updated `session`, and leaves yours alone. |
| `session.get(reference)`, `fields(reference)`, `has(reference)` | Look up a record. |
| `session.records()`, `size()`, `counter(name)`, `shared_record(name)` | Read the rest of the session. |
| `session.fork(name)` | Copies a session, so that two tests can go on from one setup. |
| `fields.value(f)`, `get(f)` | Read a field. `get` returns none if it isn't there. |
| `fields.reference(f)`, `record(f)`, `linked(f)` | Follow a `:one` to its reference, its record or its fields. |
| `fields.references(f)`, `records(f)`, `all_linked(f)` | Do the same for a `:many`. |

A build fails with a `Refusal` for a cycle, a dangling reference, a missing dependency, or an unknown factory, trait, shared record or overridden field. `build` finds these before it calls either of your functions. Your functions' own failures pass through, as does a `ReadError` if they ask for a field that they can't see.

A reference is known by its session's name, its factory and its position. So give sessions that are in use together different names, and use `fork` to branch one.

## What's proved
These hold of `Session.build`, and are checked for Int and for the demo's types.
- A build that fails leaves the session exactly as it was, even if it's your function that fails.
- A build only adds records. Earlier ones never change.
- If your request's last override of a field is a value or an existing record, that's what the session stores in that field of your record.
- Every reference that an association stores points to an earlier record of the session, and every shared record is in the session.

## What's only tested
Examples check the rest. Random catalogs and requests are also compared with a slow, plain model, which covers:
- that a sound request is built, and that an unsound one is refused for the right reason
- the order of traits and defaults, overrides by other kinds of rule, and overrides inside an association's request
- that your functions are given the final fields, in whatever order those were declared
- that no spare record is built, no counter repeats, and a shared record is built once
