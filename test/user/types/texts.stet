part of main

type F = Text
type V = Text
type R = Text

const id_field: F = "id"

fn value_of(number: Int) -> V { "#{number}" }
fn formula(inputs: Inputs) -> V { inputs.value("name") }
fn record_of(id: V) -> R { id }
