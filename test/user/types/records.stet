part of main

pub type F = id | name | level | owner | parts
type V = Int
pub data R { id: Int, factory: Text = "", rating: F64? = none }

const id_field: F = :id

fn value_of(number: Int) -> V { number }

fn formula(inputs: Inputs) -> V {
  max(inputs.linked(:owner).value(:id), inputs.record(:owner).id)
}

fn record_of(id: V) -> R { R { id } }
