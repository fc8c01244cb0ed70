import factories { Factory, ReadError, Refusal, Request }
import ./world { Field, make_ref, world_of }

fn message(refusal: Refusal<Field>) -> Text { "{refusal}" }

expect message(:unknown_trait("item", "free")) == "item has no trait named free"

expect message(:missing_dependency("item", :tax, :price))
  == "item.tax depends on price, which nothing sets"

expect message(:derivation_cycle("item", [:tax, :total]))
  == "fields of item form a cycle: tax -> total -> tax"

expect message(:association_cycle([:by_sharing("ann"), :by_trait("person", "rich", :owner)]))
  == "associations form a cycle: shared ann -> person.owner (trait rich) -> shared ann"

expect "{ReadError<Field>.not_a_value(:owner)}" == "owner holds an association, and not a value"

test "a dangling reference is named by its session, factory and position" {
  var world = world_of([Factory { name: "item" }])
  item = make_ref(edit world, Request { factory: "item" })
  expect message(:dangling_reference(item)) == "test/item#0 isn't a record of this session"
}
