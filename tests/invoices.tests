// An invoice whose lines inherit its id, its currency and its customer.
import factories { Catalog, Factory, Link, Question, Ref, Request, Rule, Session, Trait }
import ./calls { calls_of }
import ./world { Listed, Row, assemble }

type Field = id | currency | invoice_id | customer | cents | note | total | lines | invoice
type Value = number(Int) | text(Text)
type Rules = List<(Field, Rule<Field, Value>)>
type Billing = Session<Field, Value, Row<Field, Value>>

Field is Listed {
  fn names() -> List<Field> { copy Field.all }
}

fn number(n: Int) -> Rule<Field, Value> { :value(:number(n)) }
fn text(words: Str) -> Rule<Field, Value> { :value(:text(words)) }

fn fresh(factory: Str, overrides: Rules = []) -> Link<Field, Value> {
  :fresh(Request { factory, overrides })
}

fn billing() -> Billing {
  Billing.new("billing", Catalog {
    factories: [
      Factory {
        name: "customer",
        defaults: [(:id, :counter("customers")), (:currency, text("USD"))],
      },
      Factory { name: "note", defaults: [(:currency, :inherit(:currency, none))] },
      Factory {
        name: "line",
        defaults: [
          (:invoice_id, :inherit(:id, number(0))),
          (:currency, :inherit(:currency, text("USD"))),
          (:customer, :inherit(:customer, :one(fresh("customer")))),
          (:cents, number(1000)),
        ],
        traits: [Trait { name: "noted", rules: [(:note, :one(fresh("note")))] }],
      },
      Factory {
        name: "invoice",
        defaults: [
          (:total, :derived("total", [:lines])),
          (:lines, :many([fresh("line"), fresh("line")])),
          (:customer, :one(fresh("customer"))),
          (:currency, :derived("currency", [:customer])),
          (:id, :counter("invoices")),
        ],
      },
    ],
    shared: [("fee", Request { factory: "line" })],
  })
}

fn derive(question: Question<Field, Value, Row<Field, Value>>) -> Value {
  match question {
    :counter(_, n) => :number(n)
    :derived("total", inputs) =>
      :number(inputs.records(:lines).sum(line => number_in(line, :cents)))
    :derived(_, inputs) => inputs.linked(:customer).value(:currency)
  }
}

fn number_in(row: Row<Field, Value>, field: Field) -> Int {
  some(:number(n)) = row.value(field) else panic("{field} should be a number")
  n
}

fn currency_of(row: Row<Field, Value>) -> Text {
  some(:text(code)) = row.value(:currency) else panic("a currency should be text")
  code
}

fn customer_of(row: Row<Field, Value>) -> Ref {
  row.link(:customer) else panic("a customer should be an association")
}

fn make(edit session: Billing, factory: Str, overrides: Rules = []) -> Ref {
  session.build(Request { factory, overrides }, derive, assemble).reference
}

fn factories_of(session: Billing) -> List<Text> { session.records().map(row => row.factory) }

test "a plain invoice's lines have its id, currency and customer, each settled once" {
  var session = billing()
  expect calls_of(edit session, Request { factory: "invoice" }, derive) == [
    "customers 1", "assemble customer",
    "invoices 1", "currency", "assemble line",
    "assemble line",
    "total", "assemble invoice",
  ]

  expect factories_of(session) == ["customer", "line", "line", "invoice"]
  rows = session.records()
  invoice = rows[3]
  expect number_in(rows[0], :id) == 1 and customer_of(invoice).index == 0
  expect number_in(invoice, :id) == 1
    and currency_of(invoice) == "USD"
    and number_in(invoice, :total) == 2000
  for line in rows[1..3] {
    expect number_in(line, :invoice_id) == 1 and currency_of(line) == "USD"
    expect customer_of(line) == customer_of(invoice)
  }

  expect session.counter("customers") == 1 and session.counter("invoices") == 1
}

test "an override wins on the invoice, and on a line" {
  var session = billing()
  lines = [fresh("line", [(:cents, number(500))]), fresh("line", [(:currency, text("GBP"))])]
  _ = make(edit session, "invoice", [(:currency, text("EUR")), (:lines, :many(copy lines))])
  rows = session.records()
  expect factories_of(session) == ["customer", "line", "line", "invoice"]
  expect rows.map(row => currency_of(row)) == ["USD", "EUR", "GBP", "EUR"]
  expect number_in(rows[1], :cents) == 500 and number_in(rows[2], :cents) == 1000
  expect number_in(rows[3], :total) == 1500
}

test "lines follow a customer that already exists" {
  var session = billing()
  mine = make(edit session, "customer", [(:currency, text("JPY"))])
  _ = make(edit session, "invoice", [(:customer, :one(:existing(mine)))])
  expect factories_of(session) == ["customer", "line", "line", "invoice"]
  expect session.records()[1..].all(row => currency_of(row) == "JPY" and customer_of(row) == mine)
  expect session.counter("customers") == 1
}

test "with no parent, a line uses its fallbacks and a note is refused" {
  var session = billing()
  _ = make(edit session, "line")
  rows = session.records()
  expect factories_of(session) == ["customer", "line"] and number_in(rows[0], :id) == 1
  expect number_in(rows[1], :invoice_id) == 0 and currency_of(rows[1]) == "USD"
  expect customer_of(rows[1]).index == 0

  expect make(edit session, "note") fails :nothing_to_inherit("note", :currency, :currency)
  expect session.records() == rows
}

test "a shared line has no parent" {
  var session = billing()
  _ = make(edit session, "invoice", [(:currency, text("EUR")), (:lines, :many([:shared("fee")]))])
  expect factories_of(session) == ["customer", "line", "customer", "invoice"]
  rows = session.records()
  (fee, invoice) = (rows[1], rows[3])
  expect number_in(rows[0], :id) == 1 and number_in(rows[2], :id) == 2
  expect number_in(fee, :invoice_id) == 0
    and currency_of(fee) == "USD"
    and customer_of(fee).index == 0
  expect currency_of(invoice) == "EUR" and customer_of(invoice).index == 2
  expect number_in(invoice, :total) == 1000
}

test "a note inherits what its line inherited" {
  var session = billing()
  noted = Request<Field, Value> { factory: "line", traits: ["noted"] }
  _ = make(edit session, "invoice", [(:currency, text("EUR")), (:lines, :many([:fresh(noted)]))])
  expect factories_of(session) == ["customer", "note", "line", "invoice"]
  expect session.records().map(row => currency_of(row)) == ["USD", "EUR", "EUR", "EUR"]
}

// The order has a currency, and the invoice between it and the line has none.
fn orders(fallback: Rule<Field, Value>?) -> Billing {
  Billing.new("orders", Catalog {
    factories: [
      Factory {
        name: "order",
        defaults: [(:currency, number(978)), (:invoice, :one(fresh("invoice")))],
      },
      Factory { name: "invoice", defaults: [(:lines, :many([fresh("line")]))] },
      Factory { name: "line", defaults: [(:currency, :inherit(:currency, fallback))] },
    ],
  })
}

test "a line doesn't look past its invoice for a currency" {
  var session = orders(number(840))
  _ = make(edit session, "order")
  expect factories_of(session) == ["line", "invoice", "order"]
  expect number_in(session.records()[0], :currency) == 840

  var strict = orders(none)
  message = {
    _ = make(edit strict, "order")
    "built"
  } catch problem {
    "{problem}"
  }

  expect message == "line.currency has no parent with a field currency to inherit, and no fallback"
  expect strict.size() == 0
}

test "a line can't inherit the total that waits for it, unless that's overridden" {
  var session = billing()
  overrides: Rules = [(:lines, :many([fresh("line", [(:cents, :inherit(:total, none))])]))]
  expect session.build(
    Request { factory: "invoice", overrides },
    _ => panic("derived"),
    (_, _) => panic("assembled"),
  ) fails :inheritance_cycle([("invoice", :lines), ("line", :cents), ("invoice", :total)])

  expect session.size() == 0
  expect session.counter("customers") == 0 and session.counter("invoices") == 0

  _ = make(edit session, "invoice", overrides + [(:total, number(70))])
  rows = session.records()
  expect factories_of(session) == ["customer", "line", "invoice"] and number_in(rows[0], :id) == 1
  expect number_in(rows[1], :cents) == 70
    and number_in(rows[2], :id) == 1
    and number_in(rows[2], :total) == 70
}

test "a hundred thousand lines all follow their invoice" {
  set_time_limit(120s)
  var session = billing()
  _ = make(edit session, "invoice", [(:lines, :many(List.filled(100_000, fresh("line"))))])
  rows = session.records()
  expect rows.size == 100_002 and rows[0].factory == "customer" and number_in(rows[0], :id) == 1
  expect rows[1..100_001].all(
    line => number_in(line, :invoice_id) == 1 and customer_of(line).index == 0
  )
  expect number_in(rows[100_001], :total) == 100_000_000
}
