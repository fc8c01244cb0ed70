# Notes

## Rules that must always hold
1. What I set in a test is what I get. My override beats every trait, default, counter and derivation.
2. When I override an association, no spare record is built.
3. A derived field sees the final values of the fields that it depends on, in whatever order they were declared.
4. Every reference points to a record that was built earlier in the same session.
5. Cycles, unknown traits and dangling references are refused, and a build that fails leaves my session exactly as it was.
6. A counter never gives the same number twice in a session.
7. A shared record is built once in a session, and everything that asks for it gets that one.
