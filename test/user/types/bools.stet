part of main

type F = Bool
type V = Bool
type R = Bool

const id_field: F = true

fn value_of(number: Int) -> V { number > 0 }
fn formula(inputs: Inputs) -> V { inputs.get(false) is none }
fn record_of(id: V) -> R { id }
