// Builds the 50,000 links that README.md promises. Whether they fit depends on how much stack the
// built program uses for each.
import factories { Catalog, Factory, Link, Request, Rule, Session }

const links = 50_000

type Kind = fresh | list | shared

fn request_for(position: Int) -> Request<Int, Int> { Request { factory: "{position}" } }

fn leading_to(next: Int, kind: Kind) -> Rule<Int, Int> {
  match kind {
    :fresh => :one(:fresh(request_for(next)))
    :list => :many([:fresh(request_for(next))])
    :shared => :one(:shared("{next}"))
  }
}

// Returns how many records a chain of this kind makes.
fn build_chain(kind: Kind) -> Int {
  factories =
    List.filled_by(links, i => Factory { name: "{i}", defaults: [(0, leading_to(i + 1, kind))] })

  var session = Session<Int, Int, Int>.new("chain", Catalog {
    factories: factories + [Factory { name: "{links}" }],
    shared: List.filled_by(links + 1, i => ("{i}", request_for(i))),
  })

  _ = session.build(request_for(0), _ => 0, (_, _) => 0)
  session.size()
}

fn main() {
  for kind in Kind.all {
    if build_chain(kind) != links + 1 { panic("a chain of {kind} links has the wrong size") }
  }
}
