// Supplies a billing system with invoices. Each has new lines, which inherit its number and its
// currency. They all bill one shared customer unless a request says otherwise.
import factories { Catalog, Factory, Fields, Link, Question, Request, Session, Trait }

// The billing system's own records.
data Customer { name: Text, tax_percent: Int }
data Line { item: Text, cents: Int, currency: Text, invoice_number: Text }
data Invoice { number: Text, customer: Customer, lines: List<Line>, total: Int }

// The three types that the package asks for.
type Field =
  | name
  | tax_percent
  | item
  | cents
  | currency
  | invoice_number
  | number
  | customer
  | lines
  | tax
  | total

type Value = text(Text) | amount(Int)
type Record = customer(Customer) | line(Line) | invoice(Invoice)

type Inputs = Fields<Field, Value, Record>

fn line(item: Str, cents: Int) -> Link<Field, Value> {
  :fresh(Request {
    factory: "line",
    overrides: [(:item, :value(:text(item))), (:cents, :value(:amount(cents)))],
  })
}

fn catalog() -> Catalog<Field, Value> {
  Catalog {
    factories: [
      Factory {
        name: "customer",
        defaults: [(:name, :counter("Customer")), (:tax_percent, :value(:amount(20)))],
        traits: [Trait { name: "charity", rules: [(:tax_percent, :value(:amount(0)))] }],
      },
      Factory {
        name: "line",
        defaults: [
          (:item, :counter("Widget")),
          (:cents, :value(:amount(1000))),
          // A line that's built on its own uses the fallbacks.
          (:currency, :inherit(:currency, :value(:text("USD")))),
          (:invoice_number, :inherit(:number, :value(:text("Unbilled")))),
        ],
      },
      Factory {
        name: "invoice",
        defaults: [
          // A derived field can be declared before the fields that it depends on.
          (:total, :derived("total", [:lines, :tax])),
          (:tax, :derived("tax", [:lines, :customer])),
          (:number, :counter("Invoice")),
          (:customer, :one(:shared("acme"))),
          (:lines, :many([:fresh(Request { factory: "line" })])),
          (:currency, :value(:text("USD"))),
        ],
        traits: [
          Trait {
            name: "large",
            rules: [(:lines, :many([line("Anvil", 9000), line("Rope", 500)]))],
          },
        ],
      },
    ],
    shared: [
      ("acme", Request { factory: "customer", overrides: [(:name, :value(:text("Acme")))] }),
    ],
  }
}

fn derive(question: Question<Field, Value, Record>) -> Value {
  match question {
    :counter(name, number) => :text("{name} {number}")
    :derived("tax", inputs) =>
      :amount(subtotal(inputs) * amount(inputs.linked(:customer), :tax_percent) / 100)
    :derived("total", inputs) => :amount(subtotal(inputs) + amount(inputs, :tax))
    :derived(formula, _) => panic("no formula is named {formula}")
  }
}

fn subtotal(invoice: Inputs) -> Int { invoice.all_linked(:lines).sum(it => amount(it, :cents)) }

fn assemble(factory: Str, fields: Inputs) -> Record {
  match factory {
    "customer" => :customer(as_customer(fields))
    "line" => :line(as_line(fields))
    "invoice" => :invoice(Invoice {
      number: text(fields, :number),
      customer: as_customer(fields.linked(:customer)),
      lines: fields.all_linked(:lines).map(as_line),
      total: amount(fields, :total),
    })
    else => panic("no record is made by {factory}")
  }
}

fn as_customer(fields: Inputs) -> Customer {
  Customer { name: text(fields, :name), tax_percent: amount(fields, :tax_percent) }
}

fn as_line(fields: Inputs) -> Line {
  Line {
    item: text(fields, :item),
    cents: amount(fields, :cents),
    currency: text(fields, :currency),
    invoice_number: text(fields, :invoice_number),
  }
}

fn text(fields: Inputs, field: Field) -> Text {
  :text(words) = fields.value(field) else panic("{field} should be text")
  words
}

fn amount(fields: Inputs, field: Field) -> Int {
  :amount(number) = fields.value(field) else panic("{field} should be an amount")
  number
}

fn print_invoice(edit session: Session<Field, Value, Record>, request: Request<Field, Value>) {
  built = session.build(request, derive, assemble) catch problem {
    Console.print("Refused: {problem}")
    return
  }

  :invoice(invoice) = built.record else panic("the request was for an invoice")
  items = invoice.lines.map(it => it.item).join(" and ")
  Console.print("{invoice.number} bills {invoice.customer.name} {invoice.total} cents for {items}")
  for it in invoice.lines {
    Console.print("  {it.item}: {it.cents} {it.currency} cents, on {it.invoice_number}")
  }
}

fn main() {
  var session = Session<Field, Value, Record>.new("billing", catalog())
  print_invoice(edit session, Request { factory: "invoice" })
  print_invoice(edit session, Request { factory: "invoice", traits: ["large"] })

  // The total sees the overridden tax.
  print_invoice(edit session, Request {
    factory: "invoice",
    overrides: [(:tax, :value(:amount(1)))],
  })

  // A refused build uses up no invoice number.
  print_invoice(edit session, Request { factory: "invoice", traits: ["overdue"] })

  charity = Request<Field, Value> { factory: "customer", traits: ["charity"] }
  print_invoice(edit session, Request {
    factory: "invoice",
    overrides: [(:customer, :one(:fresh(charity)))],
  })

  // The lines follow the overridden currency.
  print_invoice(edit session, Request {
    factory: "invoice",
    traits: ["large"],
    overrides: [(:currency, :value(:text("EUR")))],
  })

  Console.print("{session.size()} records in all")
}
