// The types that the files in functions/ share.

pub type F = id | level
pub type V = Int
pub data R { id: Int }

pub const id_field: F = :id

pub fn value_of(number: Int) -> V { number }
