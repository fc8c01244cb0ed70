part of main

type F = Int
type V = F64
type R = List<F64>

const id_field: F = 0

fn value_of(number: Int) -> V { F64(number) }
fn formula(inputs: Inputs) -> V { 1.5 * inputs.value(1) }
fn record_of(id: V) -> R { [id] }
