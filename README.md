# factories
This is a Stet package that builds test data. A test names the few fields that it cares about, and a factory fills in the rest, along with any other records that this one needs. It could supply a billing system's tests with invoices, or fill a game world with characters.

You work with four things:
- A **factory** describes one kind of record. It has a default **rule** for each field, such as a fixed value, a counter's next number, a formula over other fields, or an association with another record. It may also have **traits**, which are named bundles of rules.
- A **catalog** lists your factories. It also names any **shared records**, which are built once and then reused.
- A **request** asks a factory for one record. It can name traits, and can **override** the rule of any of the factory's fields.
- A **session** builds requests from a catalog. It holds the records that it has built, its counters and its shared records.

You bring a type for field names, one for values and one for records. You also pass each build two functions: `derive` computes the values of counters and formulas, and `assemble` makes your record from its final fields.

## Build your first record
Create a project, add this package to it, and let the package use random numbers, which it needs for its references. That last line has to go below the package's entry in package.stet. Write this folder's full path in place of `$FACTORIES`.

```sh
stet new castle tool empty
cd castle
stet add $FACTORIES test/factories
echo "  may use Random" >> package.stet
```

Replace src/main.stet with this program. It asks for a veteran guard whose level is 7.

```stet
import test/factories { Catalog, Factory, Fields, Question, Request, Session, Trait }

// Your field names and your record. The values here are Ints.
type Field = id | level | health | leader
data Hero { id: Int, health: Int, leader_id: Int? }

fn catalog() -> Catalog<Field, Int> {
  Catalog {
    factories: [
      Factory {
        name: "hero",
        defaults: [
          (:id, :counter("heroes")),
          (:health, :derived("health", [:level])),
          (:level, :value(1)),
        ],
        traits: [
          Trait { name: "veteran", rules: [(:level, :value(20))] },
          Trait { name: "guard", rules: [(:leader, :one(:shared("queen")))] },
        ],
      },
    ],
    shared: [("queen", Request { factory: "hero", overrides: [(:id, :value(900))] })],
  }
}

// Computes the values of counters and derived fields.
fn derive(question: Question<Field, Int, Hero>) -> Int {
  match question {
    :counter(_, number) => number
    :derived("health", inputs) => 10 * inputs.value(:level)
    :derived(formula, _) => panic("no formula is named {formula}")
  }
}

// Makes your record from its final fields.
fn assemble(_factory: Str, fields: Fields<Field, Int, Hero>) -> Hero {
  Hero {
    id: fields.value(:id),
    health: fields.value(:health),
    leader_id: if fields.get(:leader) is none { none } else { fields.record(:leader).id },
  }
}

fn main() {
  var session = Session<Field, Int, Hero>.new("castle", catalog())
  guard = session.build(
    Request { factory: "hero", traits: ["veteran", "guard"], overrides: [(:level, :value(7))] },
    derive,
    assemble,
  )

  for hero in [guard.record] + guard.associated {
    leader = if hero.leader_id is some(id) { "follows hero {id}" } else { "has no leader" }
    Console.print("Hero {hero.id} has {hero.health} health, and {leader}.")
  }
}
```

Then run `stet run`, which prints this:

```text
Hero 1 has 70 health, and follows hero 900.
Hero 900 has 10 health, and has no leader.
```

The override beat the veteran's level of 20, and the guard's health followed it. The queen was built because the guard needed her.

A test calls `build` in the same way. The later examples are tests, and to run one, save it in this project as src/example.tests and run `stet test`. For several kinds of values and records, use variants, as the invoices in demo/main.stet do.

## The promises at a glance
A promise that's proved holds for every catalog and request. One that's only tested has held for the cases that we tried. [What's proved](#whats-proved) has the exact words, and [Where the proofs stop](#where-the-proofs-stop) has their limits. For example, they don't cover a `derive` or an `assemble` that has effects.

| Promise | How we know |
|-|-|
| An override beats every trait, default and formula. | **Proved** |
| Overriding an association builds no spare record. | **Proved** |
| A formula sees final values, in whatever order they were declared. | **Proved** |
| An inherited field holds what the finished parent does. | **Proved** |
| Every association points to an earlier record of the session. | **Proved** |
| A shared record is built at most once in a session. | **Proved** |
| A counter never gives the same number twice in a session. | **Proved** |
| A build or a batch that fails leaves your session as it was. | **Proved** |
| An unknown trait is refused. | **Proved** |
| A dangling reference in an association is refused. | Checked on every build |
| A cycle or a missing dependency is refused. | Only tested |
| A sound request is built. | Only tested |
| A counter starts at 1 or at your number, and counts up by one. | Only tested |
| A reference never finds another session's record. | Only tested |
| Reading a session or its fields gives what was stored. | Only tested |
| Long chains fit on the stack, and large sessions stay fast. | Only tested |

## Rules
Defaults, traits and overrides are all lists of a field and a rule. Overrides beat traits, a later trait in the request beats an earlier one, and traits beat defaults. A rule that loses is never run, so it draws no number and builds no record. You can override any field that a default or a trait sets, or that a formula depends on, even one in a fallback.

| Rule | The field holds |
|-|-|
| `:value(v)` | That value. |
| `:counter(name)` | What `derive` makes of that counter's next number, starting at 1 unless you set it. |
| `:derived(formula, fields)` | What `derive` makes of those fields, once they're final. It can't see any others. |
| `:one(link)` | A reference to a record. |
| `:many(links)` | A list of references. |
| `:inherit(field, fallback)` | What that field holds in the record's parent, or else what the fallback gives. |

| Link | It points to |
|-|-|
| `:fresh(request)` | A new record each time. |
| `:shared(name)` | The catalog's shared record of that name, built on first use. |
| `:existing(reference)` | A record that this session has built, such as `guard.reference`. |

## Inheriting
A record's parent is the record whose `:fresh` link builds it. Here each line has its invoice's id and currency:

```stet
import test/factories { Catalog, Factory, Link, Request, Session }

type Field = id | invoice_id | currency | lines

test "lines follow their invoice" {
  line: Link<Field, Text> = :fresh(Request { factory: "line" })
  var session = Session<Field, Text, Text>.new("billing", Catalog {
    factories: [
      Factory {
        name: "invoice",
        defaults: [
          (:lines, :many([line, line])),
          (:id, :counter("invoices")),
          (:currency, :value("USD")),
        ],
      },
      Factory {
        name: "line",
        defaults: [
          (:invoice_id, :inherit(:id, :value("unbilled"))),
          (:currency, :inherit(:currency, none)),
        ],
      },
    ],
  })

  invoice = session.build(
    Request { factory: "invoice", overrides: [(:currency, :value("EUR"))] },
    question => if question is :counter(_, number) { "#{number}" } else { panic("no formulas") },
    (factory, fields) => {
      id = fields.value(if factory == "line" { :invoice_id } else { :id })
      "{factory} {id} {fields.value(:currency)}"
    },
  )

  expect invoice.record == "invoice #1 EUR"
  expect invoice.associated == ["line #1 EUR", "line #1 EUR"]
}
```

- **The child holds the parent's final content,** whatever rule gave it and wherever it's declared. An association comes as the same references, and builds nothing more. The content is shared, so a long list costs a child no more than a short one, unless your own function copies it. `get` and `references` read it without copying. The child's formulas see what it inherited, and the parent's can still read the finished children.
- **The fallback is the field's rule if there's no parent, or it lacks the field.** It can be any rule, even another inherit. If it's `none`, the build is refused. A record that you ask for directly has no parent, and nor has a shared one. Only the direct parent is looked at.
- **So a fallback can hide a mistake.** If the field is misspelled, or a record in between lacks it, the child gets the fallback without a word, and a euro order may get dollar lines. Leave the fallback out, by writing `none`, to get a `nothing_to_inherit` refusal instead.
- **The parent's field is settled once,** however many children inherit it. If it hasn't had its turn when a child needs it, it's settled then, after its dependencies in the order listed.
- **A child can't inherit something that waits for it,** such as the list that holds it, or a total over that list. That's refused as a cycle, which an override can break.
- **A chain of 50,000 links fits in a built program,** even if it hands a field down, directly or through one formula at each link, wherever that's declared. Only the stack limits a chain. If a longer one fills it, the program stops with "The recursion is too deep".

## Setting a counter
`set_counter` chooses the number that a counter gives next, and it counts up by one from there:

```stet
import test/factories { Catalog, Factory, Request, Session }

type Field = id | name

test "ids start after the rows that the database already has" {
  var session = Session<Field, Int, Int>.new("billing", Catalog {
    factories: [Factory { name: "customer", defaults: [(:id, :counter("customers"))] }],
  })

  session.set_counter("customers", 5001)
  expect session.counter("customers") == 5000

  customer = session.build(
    Request { factory: "customer" },
    question => if question is :counter(_, number) { number } else { panic("no formulas") },
    (_, fields) => fields.value(:id),
  )

  expect customer.record == 5001
}
```

- **Call it between builds, as often as you like,** even for a counter that the catalog doesn't name. The latest call counts. A later fork or copy starts from the same setting, and then has its own.
- **The number is from 1 to 1,000,000,000,000,000,000,** and counting may go on past that. Any other is refused with `counter_out_of_range`.
- **A counter still never repeats.** You can set it back to a number that it hasn't given. Setting it to one that it has is refused with `repeated_number`, and so is a build that counts up to one. Set it past those numbers to go on.

## Batches
`build_batch` builds several requests, all or none, and you can go on either way:

```stet
import test/factories { Catalog, Factory, Request, Session }

type Field = id | name

test "a batch that's refused uses up no ids" {
  var session = Session<Field, Int, Int>.new("billing", Catalog {
    factories: [Factory { name: "customer", defaults: [(:id, :counter("customers"))] }],
  })

  for second in ["customer", "unknown", "customer"] {
    built = session.build_batch(
      [Request { factory: "customer" }, Request { factory: second }],
      question => if question is :counter(_, number) { number } else { 0 },
      (_, fields) => fields.value(:id),
    ) catch _ {
      continue
    }

    expect built.size == 2
  }

  expect session.records() == [1, 2, 3, 4]
}
```

Its cost doesn't grow with what the session already holds. `build_all` builds the same records, but returns a new session and leaves yours alone. So it copies the whole session on each call if you may use yours again, even just in a `catch`, and a loop of those gets slower as the session grows.

## Calls
| Call | What it does |
|-|-|
| `Session.new(name, catalog)` | Starts a session. |
| `session.build(request, derive, assemble)` | Updates the session in place. Returns the `record`, its `reference`, and the `associated` records built for it. |
| `session.build_batch(requests, derive, assemble)` | Builds all or none, in place. Returns a list of what `build` would, one for each request. |
| `build_all(session, requests, derive, assemble)` | Builds all or none. Returns what was `built` and an updated `session`, and leaves yours alone. |
| `session.set_counter(name, number)` | Sets the number that a counter gives next. |
| `session.get(reference)`, `fields(reference)`, `has(reference)` | Look up a record. |
| `session.records()`, `size()`, `counter(name)`, `shared_record(name)` | Read the rest of the session. |
| `session.fork(name)` | Copies a session, so that two tests can go on from one setup. |
| `fields.value(f)`, `get(f)` | Read a field. `get` returns none if it isn't there. |
| `fields.reference(f)`, `record(f)`, `linked(f)` | Follow a `:one` to its reference, its record or its fields. |
| `fields.references(f)`, `records(f)`, `all_linked(f)` | Do the same for a `:many`. |

A build fails with a `Refusal` for a cycle, a dangling reference, a missing dependency, a field with nothing to inherit, a number that its counter has already given, or an unknown factory, trait, shared record or overridden field. `build` and `build_batch` find these before they call either of your functions. Your functions' own failures pass through, as does a `ReadError` if they ask for a field that they can't see.

A reference works in the session that built its record, and in the copies, forks and batches made from that session afterward. Any other refuses it, even if it has the same name. For this, each call that builds puts a hidden random stamp in its references. So two sessions that make the same calls give unequal references, with the same `index`. If you fake `Random` so that it repeats, give your sessions different names.

Only the references in associations are checked. One inside a value of your own, whether it's in a `:value` or returned by `derive`, is stored even if it's another session's.

## What's proved
These hold of every session, including a fork:
- Every reference that an association stores points to an earlier record of the session.
- A counter never gives the same number twice, however it was set. Two records can still have the same id, if you override one with a number that the counter also gives, or one inherits it.
- A shared record is built at most once, and is in the session.

These hold of every record that `build`, `build_batch` or `build_all` adds, including those built for associations:
- **An override of any kind wins.** Each field follows its last override, or else the last trait asked for that sets it, or else its default, and there are no other fields.
  - A value or an existing record is stored as you gave it.
  - A fresh link points to a record that this call built from that link's request, and a shared link to the session's record of that name. A list has one reference for each link, in order.
  - A counter or a formula gives what your `derive` returned for it.
- **An inherited field holds what the finished parent does,** if the parent has the field sought. Otherwise it follows its fallback, and a build that would need a missing one doesn't succeed. A record built by a fresh link has the link's owner as its parent. One that you asked for has none, and nor has a shared one.
- **There's no spare record.** You asked for it, or a rule that won points to it.
- **A derived field sees final values.** `derive` is given just the declared dependencies, as the finished record holds them. The record is what `assemble` makes of all its final fields.
- **Its factory and traits exist,** so an unknown trait is refused in any request that a winning rule builds. If it's in the request that you pass to `build`, for a factory that exists, the refusal is `unknown_trait`.

These hold of the calls:
- `Session.new` gives an empty session with just your catalog's factories and shared requests.
- A `build` or a `build_batch` that fails leaves the session exactly as it was, even if it's your function that fails.
- `build`, `build_batch` and `build_all` never change an earlier record. They return one new record for each request, in order, and `build` lists the others that it added in `associated`.
- After `set_counter`, the counter reads one less than your number. No record and no other counter changes, and a call that's refused changes nothing.
- `set_counter` refuses a number that's out of range, or that the counter has already given. That it accepts every other number is only tested.
- Each number that `build` or `build_batch` draws is above what its counter read just before that call.
- `fork` changes only the name, so it keeps the records, the counters, their settings and the shared records.

### Where the proofs stop
- They don't say which number a counter gives next. It's only tested that it starts at 1 or at your number, counts up by one, and isn't moved by builds that don't use it. So is that `build_all` follows a setting at all.
- Here, they're checked for Int and for the types and functions of the demo and the programs in fixtures/programs/. Your project proves those that it needs again for your own, as the next section says.
- They cover a `derive` and an `assemble` that have no effects, such as using `Random`. One that has is only tested. So is that a child still matches its parent when `derive` answers differently each time.
- They say that a stored reference matches one of the session's records. That no other record matches it rests on its random stamp, and is only tested.
- They don't say that a build succeeds, ends, or never panics.
- They're about what the session stores and what your functions are passed. Reading that through `get`, `records` or the methods of `Fields` is only tested.

The claims are in factories.stet, and their terms are in specs/.

### Your own proofs
A claim of yours can rely on the package's, with your own types and with only what `stet add` gives you:

```stet fragment
fn add_hero(edit session: Session<Field, Int, Hero>) -> Int {
  claim if fails { identical(session, old session) }

  session.build(Request { factory: "hero" }, derive, assemble).record.id
}
```

- **Your functions may fail, panic or overflow.** The proof then covers the calls that return or fail, and says nothing about the session after a panic.
- **They can't have effects.** With a `derive` that uses `Random`, the program runs, but such a claim isn't proved, and the prover names lines of this package. It may name them for an unproved guard of your own too, under `must only panic explicitly`. Mend your line first.
- **`must not panic` can't cover a build,** since the package keeps its guards. `must only panic explicitly` can.
- **The first proof takes about half a minute,** because the package's proofs are searched again for your types. That they're found is only tested, for several shapes of type and of function. If one is "not proved yet" for yours, try `stet prove --thorough`.

## What's only tested
Random catalogs, requests, batches, forks and settings are compared with a slow, plain model. That comparison and the other tests check these promises, which aren't proved:
- A sound request is built, and an unsound one is refused for the right reason.
- A cycle or a missing dependency is refused. For derived fields, this is proved only of the helper that orders them.
- An endless association or a cycle of inheriting is refused, and a chain that ends is built.
- `derive` is asked just once for a field, however many children inherit it.
- A missing dependency can be supplied by an override.
- Two fresh links never get the same record.
- A counter gives the right number next, in a build or a batch.
- Numbers are drawn, associations built and inherited fields settled in the order that NOTES.md gives.
- A reference never finds another session's record, whether that's a copy, a fork, a batch's or a new one of the same name.
- `build` and `build_batch` refuse before they call your functions, and never run a rule that lost or an unused fallback.
- A batch's results have the right `associated` records.
- A list of 100,000 inheriting lines is built, and a chain of 50,000 associations fits on the stack, whether or not they inherit.
- A counter can be set before each of 500,000 builds.
- `build_batch` stays fast for 100,000 batches, and 10,000 children share the memory of a list that they inherit.

## What's checked at run time
Each `:existing` reference that a build follows is checked against the session, and refused if it isn't one of its own. Each number that's drawn is checked against those that its counter gave before it was set. Lookups inside the package keep their guards, and panic if a bug of its own makes one miss.

## Changing the package
AGENTS.md says where the code, the proofs and each kind of test are, and how to run them. NOTES.md has the rules that must always hold, and the finer ones that this page leaves out.
