// It may fail.

part of main

import ./plain_types { F, R, V, id_field, value_of }

pub data Mishap {}

fn formula(inputs: Inputs) -> V { Size.of(inputs.value(:level)) else fail Mishap {} }
fn record_of(id: V) -> R { R { id: Size.of(id) else fail Mishap {} } }
