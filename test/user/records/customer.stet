part of main

pub data R { id: Int }

fn record_of(id: Int) -> R { R { id } }
fn id_of(record: R) -> Int { record.id }
