// Its arithmetic may overflow.

part of main

import ./plain_types { F, R, V, id_field, value_of }

fn formula(inputs: Inputs) -> V { 10 * inputs.value(:level) }
fn record_of(id: V) -> R { R { id: 1000 + id } }
