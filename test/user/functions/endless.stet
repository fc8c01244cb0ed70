// It may loop or recurse for ever.

part of main

import ./plain_types { F, R, V, id_field, value_of }

fn halvings(number: Int) -> Int {
  var left = number, count = 0
  while left != 1 {
    left /= 2
    count += 1
  }

  count
}

fn factorial(number: Int) -> Int {
  if number <= 1 { 1 } else { number * factorial(number - 1) }
}

fn formula(inputs: Inputs) -> V { halvings(inputs.value(:level)) }
fn record_of(id: V) -> R { R { id: factorial(id) } }
