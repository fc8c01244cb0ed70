# Notes

## Rules that must always hold
1. What I set in a test is what I get. My override beats every trait, default, counter, derivation and inherited field, whether it's on the parent or on the child, and overriding an association builds no spare record.
2. A field that's made from others sees their final values, wherever they're declared. A derived field sees those of its dependencies. An inherited field holds exactly what that field holds in the finished parent, even if my function answers differently each time it's called.
3. Every reference points to a record that was built earlier in the same session, and it's the record that the reference was made for.
4. Cycles, unknown traits and dangling references are refused. A call that's refused, or a build or a batch that fails, leaves my session exactly as it was, including its shared records and the number that each counter gives next.
5. In a session, a counter never gives the same number twice, and a shared record is built once, so everything that asks for it gets that one. For a fork, this covers the numbers and records that it starts with.
6. Setting a counter changes no record, no other counter and no other session.

## Other rules
These are the ones that neither SPEC.md nor README.md gives.

- If one list of rules names a field twice, the last wins, so `common + [special]` works.
- Numbers are drawn, and associations built, in the order that their fields are first named: in the defaults, then the traits, then the overrides. An inherited field takes its turn among them, and a fallback that's used takes the turn that it would as a plain rule.
- A catalog that has two factories or shared records of one name, or a factory with two traits of one name, is refused when the session starts. Anything else is judged build by build, and only for the rules that win. So an override can break a cycle, and a mistake in a rule that loses, or in an unused fallback, isn't reported.
- An override may change a field's kind, as from an association to a value, and may point to a record of any factory. A child's inheriting a field isn't enough to let me override that field on its parent.
- A factory may be associated with itself, as long as the chain ends, even if it only ends because a record inherits what an earlier one fell back on.
- Only the stack limits how many formulas deep an inherited field's dependencies go, and 50,000 fit.
- If an inherit's fallbacks are themselves inherits, and they run out, the refusal names the last field sought. A cycle of inheriting is listed from the field that was reached twice.
- `build_batch` reports a later request's refusal ahead of my function's failure on an earlier one. `build_all` reports whichever comes first.
- Counters belong to the session, so factories that name the same one share it.
- A counter has only given the numbers that a successful build drew. It hasn't given one that it was only set to or jumped over, or that a failed build drew. Nor has it given one that an override used, so it doesn't skip that, even after a setting.
- A setting that's both out of range and already given is refused as out of range.
- After a fork, the two sessions may give the same number, and each builds its own copy of a shared record that neither had.
