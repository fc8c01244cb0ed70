// An invoice whose lines inherit its id, its currency and its customer.
import factories {
  Catalog, Content, Factory, Fields, Link, Question, Ref, Request, Rule, Session, Trait,
}

type Field = id | currency | invoice_id | customer | cents | note | total | lines
type Value = number(Int) | text(Text)
type Rules = List<(Field, Rule<Field, Value>)>
data Row { factory: Text, contents: Map<Field, Content<Value>> }
type Billing = Session<Field, Value, Row>

fn number(n: Int) -> Rule<Field, Value> { :value(:number(n)) }
fn text(words: Str) -> Rule<Field, Value> { :value(:text(words)) }

fn fresh(factory: Str, overrides: Rules = []) -> Link<Field, Value> {
  :fresh(Request { factory, overrides })
}

fn billing() -> Billing {
  Billing.new("billing", Catalog {
    factories: [
      Factory {
        name: "customer",
        defaults: [(:id, :counter("customers")), (:currency, text("USD"))],
      },
      Factory { name: "note", defaults: [(:currency, :inherit(:currency, none))] },
      Factory {
        name: "line",
        defaults: [
          (:invoice_id, :inherit(:id, number(0))),
          (:currency, :inherit(:currency, text("USD"))),
          (:customer, :inherit(:customer, :one(fresh("customer")))),
          (:cents, number(1000)),
        ],
        traits: [Trait { name: "noted", rules: [(:note, :one(fresh("note")))] }],
      },
      Factory {
        name: "invoice",
        defaults: [
          (:total, :derived("total", [:lines])),
          (:lines, :many([fresh("line"), fresh("line")])),
          (:customer, :one(fresh("customer"))),
          (:currency, :derived("currency", [:customer])),
          (:id, :counter("invoices")),
        ],
      },
    ],
    shared: [("fee", Request { factory: "line" })],
  })
}

fn derive(question: Question<Field, Value, Row>) -> Value {
  match question {
    :counter(_, n) => :number(n)
    :derived("total", inputs) => :number(inputs.records(:lines).sum(line => line.number(:cents)))
    :derived(_, inputs) => inputs.linked(:customer).value(:currency)
  }
}

fn assemble(factory: Str, fields: Fields<Field, Value, Row>) -> Row {
  var contents = Map<Field, Content<Value>>()
  for field in Field.all {
    if fields.get(field) is some(content) { contents[field] = content }
  }

  Row { factory, contents }
}

fn Row.number(self, field: Field) -> Int {
  :value(:number(n)) = @contents[field] else panic("{field} should be a number")
  n
}

fn Row.currency(self) -> Text {
  :value(:text(code)) = @contents[:currency] else panic("a currency should be text")
  code
}

fn Row.customer(self) -> Ref {
  :one(reference) = @contents[:customer] else panic("a customer should be an association")
  reference
}

fn make(edit session: Billing, factory: Str, overrides: Rules = []) -> Ref {
  session.build(Request { factory, overrides }, derive, assemble).reference
}

fn factories_of(session: Billing) -> List<Text> { session.records().map(row => row.factory) }

port Asked {
  about(name: Str)
}

test "a plain invoice's lines have its id, currency and customer, each settled once" {
  var session = billing()
  _ = session.build(Request { factory: "invoice" }, question => {
    Asked.about(match question {
      :counter(name, _) | :derived(name, _) => name
    })

    derive(question)
  }, assemble)

  expect factories_of(session) == ["customer", "line", "line", "invoice"]
  rows = session.records()
  invoice = rows[3]
  expect rows[0].number(:id) == 1 and invoice.customer().index == 0
  expect invoice.number(:id) == 1 and invoice.currency() == "USD" and invoice.number(:total) == 2000
  for line in rows[1..3] {
    expect line.number(:invoice_id) == 1 and line.currency() == "USD"
    expect line.customer() == invoice.customer()
  }

  expect session.counter("customers") == 1 and session.counter("invoices") == 1
  expect Asked.about.calls.map(call => call.args.name)
    == ["customers", "invoices", "currency", "total"]
}

test "an override wins on the invoice, and on a line" {
  var session = billing()
  lines = [fresh("line", [(:cents, number(500))]), fresh("line", [(:currency, text("GBP"))])]
  _ = make(edit session, "invoice", [(:currency, text("EUR")), (:lines, :many(copy lines))])
  rows = session.records()
  expect factories_of(session) == ["customer", "line", "line", "invoice"]
  expect rows.map(row => row.currency()) == ["USD", "EUR", "GBP", "EUR"]
  expect rows[1].number(:cents) == 500 and rows[2].number(:cents) == 1000
  expect rows[3].number(:total) == 1500
}

test "lines follow a customer that already exists" {
  var session = billing()
  mine = make(edit session, "customer", [(:currency, text("JPY"))])
  _ = make(edit session, "invoice", [(:customer, :one(:existing(mine)))])
  expect factories_of(session) == ["customer", "line", "line", "invoice"]
  expect session.records()[1..].all(row => row.currency() == "JPY" and row.customer() == mine)
  expect session.counter("customers") == 1
}

test "with no parent, a line uses its fallbacks and a note is refused" {
  var session = billing()
  _ = make(edit session, "line")
  rows = session.records()
  expect factories_of(session) == ["customer", "line"] and rows[0].number(:id) == 1
  expect rows[1].number(:invoice_id) == 0 and rows[1].currency() == "USD"
  expect rows[1].customer().index == 0

  expect make(edit session, "note") fails :nothing_to_inherit("note", :currency, :currency)
  expect session.records() == rows
}

test "a shared line has no parent" {
  var session = billing()
  _ = make(edit session, "invoice", [(:currency, text("EUR")), (:lines, :many([:shared("fee")]))])
  expect factories_of(session) == ["customer", "line", "customer", "invoice"]
  rows = session.records()
  (fee, invoice) = (rows[1], rows[3])
  expect rows[0].number(:id) == 1 and rows[2].number(:id) == 2
  expect fee.number(:invoice_id) == 0 and fee.currency() == "USD" and fee.customer().index == 0
  expect invoice.currency() == "EUR" and invoice.customer().index == 2
  expect invoice.number(:total) == 1000
}

test "a note inherits what its line inherited" {
  var session = billing()
  noted = Request<Field, Value> { factory: "line", traits: ["noted"] }
  _ = make(edit session, "invoice", [(:currency, text("EUR")), (:lines, :many([:fresh(noted)]))])
  expect factories_of(session) == ["customer", "note", "line", "invoice"]
  expect session.records().map(row => row.currency()) == ["USD", "EUR", "EUR", "EUR"]
}

test "a line can't inherit the total that waits for it, unless that's overridden" {
  var session = billing()
  overrides: Rules = [(:lines, :many([fresh("line", [(:cents, :inherit(:total, none))])]))]
  expect session.build(
    Request { factory: "invoice", overrides },
    _ => panic("derived"),
    (_, _) => panic("assembled"),
  ) fails :inheritance_cycle([("invoice", :lines), ("line", :cents), ("invoice", :total)])

  expect session.size() == 0
  expect session.counter("customers") == 0 and session.counter("invoices") == 0

  _ = make(edit session, "invoice", overrides + [(:total, number(70))])
  rows = session.records()
  expect factories_of(session) == ["customer", "line", "invoice"] and rows[0].number(:id) == 1
  expect rows[1].number(:cents) == 70 and rows[2].number(:id) == 1 and rows[2].number(:total) == 70
}

test "a hundred thousand lines all follow their invoice" {
  set_time_limit(120s)
  var session = billing()
  _ = make(edit session, "invoice", [(:lines, :many(List.filled(100_000, fresh("line"))))])
  rows = session.records()
  expect rows.size == 100_002 and rows[0].factory == "customer" and rows[0].number(:id) == 1
  expect rows[1..100_001].all(line => line.number(:invoice_id) == 1 and line.customer().index == 0)
  expect rows[100_001].number(:total) == 100_000_000
}
