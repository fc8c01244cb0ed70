// It may panic on purpose.

part of main

import ./plain_types { F, R, V, id_field, value_of }

fn formula(inputs: Inputs) -> V { Size.of(inputs.value(:level)) else panic("no level") }
fn record_of(id: V) -> R { R { id: Size.of(id) else panic("no id") } }
