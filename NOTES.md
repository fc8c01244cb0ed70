# Notes

## Open questions
None.

## Rules that must always hold
1. What I set in a test is what I get. My override beats every trait, default, counter, derivation and inherited field, whether it's on the parent or on the child.
2. When I override an association, no spare record is built.
3. A derived field sees the final values of the fields that it depends on, in whatever order they were declared.
4. Every reference points to a record that was built earlier in the same session, and it's the record that the reference was made for.
5. Cycles, unknown traits and dangling references are refused. A call that's refused, or a build or a batch that fails, leaves my session exactly as it was, including its shared records and the number that each counter gives next.
6. A counter never gives the same number twice in a session.
7. A shared record is built once in a session, and everything that asks for it gets that one.
8. An inherited field holds exactly what that field holds in the finished parent, wherever it's declared, and even if my function answers differently each time it's called.
9. Setting a counter changes no record, no other counter and no other session.

## Other rules
- If one list of rules names a field twice, the last wins, so `common + [special]` works.
- A catalog that has two factories or shared records of one name, or a factory with two traits of one name, is refused when the session starts.
- Anything else is judged build by build, and only for the rules that win. So an override can break a cycle, and a mistake in a rule that loses, or in an unused fallback, isn't reported.
- An override is refused if the factory never sets its field and no formula depends on it. A fallback's formula counts as one, used or not. A child that inherits the field doesn't.
- A factory may be associated with itself, as long as the chain ends, even if it only ends because a record inherits what an earlier one fell back on. Only the stack limits a chain's length. 50,000 links fit, even if they hand a field down, directly or through one formula each, wherever it's declared.
- Numbers are drawn, and associations built, in the order that their fields are first named: in the defaults, then the traits, then the overrides. An inherited field takes its turn among them, and a fallback that's used takes the turn that it would as a plain rule.
- If a child inherits a field that hasn't had its turn, it's settled at that moment, after its dependencies in the order listed. It's settled once, however many children inherit it. Only the stack limits how many formulas deep its dependencies go, and 50,000 fit.
- A record's parent is the record whose fresh association builds it. One that I ask for directly has none, and nor has a shared record. Only the direct parent is looked at, and a fallback is used whenever it lacks the field.
- With no field to inherit and no fallback, the build is refused. If the fallbacks are themselves inherits, the refusal names the last field sought.
- A child can't inherit something that waits for that child. That's refused as a cycle, which is listed from the field that was reached twice.
- A batch that's built in place is judged whole before my functions are called, so a later request's refusal is reported ahead of my function's failure on an earlier one. `build_all` reports whichever comes first.
- Counters belong to the session, so factories that name the same one share it. A counter doesn't skip a number that an override used, even after a setting.
- I can set the number that a counter gives next, from 1 to 1,000,000,000,000,000,000, even if the catalog doesn't name the counter. It then reads one less, and counts up by one, past that limit if need be. The latest setting counts.
- A counter may be set back to any number that it hasn't given. Setting it to one that it has is refused, and so is a build that counts up to one, which doesn't skip. One that it was only set to or jumped over, or that a failed build drew, hasn't been given. If a number is both out of range and given, it's refused as out of range.
- A fork starts with its session's counters, as they were set, and its shared records, so rules 6 and 7 cover the records that it inherits. After that the two are separate: they may give the same number, and each builds its own copy of a shared record that neither had.
- An override may change a field's kind, as from an association to a value, and may point to a record of any factory.
