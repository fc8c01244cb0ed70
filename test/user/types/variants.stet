part of main

import test/factories { Ref }

pub type F = key | named(Text)
pub type V = nothing | amount(Int) | words(Text) | items(List<V>) | link(Ref)
pub type R = row(V) | rows(Map<Text, V>)

const id_field: F = :key

fn value_of(number: Int) -> V { :amount(number) }
fn formula(inputs: Inputs) -> V { :items(inputs.all_linked(:key).map(it => it.value(:key))) }
fn record_of(id: V) -> R { :row(id) }
