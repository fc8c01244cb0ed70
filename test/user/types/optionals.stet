part of main

type F = (u8, Bool)
type V = Int?
type R = Int?

const id_field: F = (0, true)

fn value_of(number: Int) -> V { number }
fn formula(inputs: Inputs) -> V { inputs.records((1, true)).size }
fn record_of(id: V) -> R { id }
