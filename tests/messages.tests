import factories { Catalog, Factory, ReadError, Refusal, Request }
import ./world { Field, World, make_ref, world_of }

fn message(refusal: Refusal<Field>) -> Text { "{refusal}" }

expect message(:unknown_trait("item", "free")) == "item has no trait named free"
expect message(:unknown_factory("itme")) == "no factory is named itme"
expect message(:unknown_shared("ann")) == "no shared record is named ann"
expect message(:unknown_field("item", :name)) == "item has no field name to override"
expect message(:duplicate_factory("item")) == "two factories are named item"
expect message(:duplicate_trait("item", "free")) == "two traits of item are named free"
expect message(:duplicate_shared("ann")) == "two shared records are named ann"

expect message(:association_cycle([:by_default("tree", :parts)]))
  == "associations form a cycle: tree.parts -> tree.parts"

expect message(:missing_dependency("item", :tax, :price))
  == "item.tax depends on price, which nothing sets"

expect message(:derivation_cycle("item", [:tax, :total]))
  == "fields of item form a cycle: tax -> total -> tax"

expect message(:association_cycle([:by_sharing("ann"), :by_trait("person", "rich", :owner)]))
  == "associations form a cycle: shared ann -> person.owner (trait rich) -> shared ann"

expect message(:nothing_to_inherit("part", :tax, :price))
  == "part.tax has no parent with a field price to inherit, and no fallback"

expect message(:inheritance_cycle([("box", :parts), ("part", :price), ("box", :total)]))
  == "inheriting forms a cycle: box.parts -> part.price -> box.total -> box.parts"

expect message(:counter_out_of_range("items", -1))
  == "counter items can't be set to -1, which isn't from 1 to 1000000000000000000"

expect message(:repeated_number("items", 7)) == "counter items has already given 7"
expect message(:repeated_number("customers", 10)) == "counter customers has already given 10"

fn read_message(problem: ReadError<Field>) -> Text { "{problem}" }

expect read_message(:not_a_value(:owner)) == "owner holds an association, and not a value"
expect read_message(:missing(:name)) == "name isn't set, or isn't among the formula's dependencies"
expect read_message(:not_one_record(:id)) == "id isn't an association with one record"

expect read_message(:not_many_records(:owner))
  == "owner isn't an association with a list of records"

test "a dangling reference is named by its session, factory and position" {
  var world = world_of([Factory { name: "item" }])
  item = make_ref(edit world, Request { factory: "item" })
  expect message(:dangling_reference(item)) == "test/item#0 isn't a record of this session"
}

test "reading a record's fields in the wrong way says what each one isn't" {
  var world = World.new("shop", Catalog {
    factories: [
      Factory { name: "customer", defaults: [(:id, :counter("customers"))] },
      Factory {
        name: "credit",
        defaults: [(:id, :counter("credits")), (:owner, :one(:shared("house")))],
      },
    ],
    shared: [("house", Request { factory: "customer" })],
  })

  fields = world.fields(make_ref(edit world, Request { factory: "credit" }))
    else panic("it was just built")
  expect fields.value(:name) fails :missing(:name)
  expect fields.record(:id) fails :not_one_record(:id)
  expect fields.records(:owner) fails :not_many_records(:owner)
}
