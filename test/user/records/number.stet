part of main

type R = Int

fn record_of(id: Int) -> R { id }
fn id_of(record: R) -> Int { record }
