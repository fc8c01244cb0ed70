// It may divide by zero, or read past the end of a list.

part of main

import ./plain_types { F, R, V, id_field, value_of }

fn formula(inputs: Inputs) -> V { 100 / inputs.value(:level) }
fn record_of(id: V) -> R { R { id: [10, 20, 30, 40][id - 1] } }
