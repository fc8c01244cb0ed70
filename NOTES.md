# Notes

## Open questions
- **Is it all right that builds use `Random`?** Sessions are plain values, so only a random stamp tells one's references from those of a copy that has gone its own way. Every user has to grant that port, and code that can't use ports, such as a constant, can't build. Without the stamp, a reference from one batch could silently mean another batch's record. Hashing the records would need no port, but every user's types would then have to be hashable, and floats aren't.
- **Should an override be able to add a field?** The spec says that overrides always win. One is refused if no default or trait of the factory sets its field and no formula depends on it, since the assembler would most likely ignore it without a word. So a field that only `assemble` reads needs a default or a trait before a test can set it.
- **Should a counter skip a number that an override has used?** It doesn't. A test that sets one record's id to 1, and lets the counter number the next, gets two with id 1. The package can't compare the user's values, so skipping would need a new call, such as one that moves a counter on.
- **Should a mistake in a rule that loses be refused?** It isn't, so a misspelled trait in a default association goes unnoticed while every test overrides that association. `Session.new` could check the whole catalog's names, but one bad rule would then stop every test.
- **Should a reference inside a user's value be checked?** Only associations are. A `Ref` that's put in a `:value`, or returned by `derive`, is stored even if it's another session's. Checking it would need a third function from the user, to list a value's references.

## Rules that must always hold
1. What I set in a test is what I get. My override beats every trait, default, counter and derivation.
2. When I override an association, no spare record is built.
3. A derived field sees the final values of the fields that it depends on, in whatever order they were declared.
4. Every reference points to a record that was built earlier in the same session, and it's the record that the reference was made for.
5. Cycles, unknown traits and dangling references are refused, and a build that fails leaves my session exactly as it was.
6. A counter never gives the same number twice in a session.
7. A shared record is built once in a session, and everything that asks for it gets that one.

## Other rules
- If one list of rules names a field twice, the last wins, so `common + [special]` works.
- A catalog that has two factories or shared records of one name, or a factory with two traits of one name, is refused when the session starts.
- Anything else is judged build by build, and only for the rules that win. So an override can break a cycle.
- A factory may be associated with itself, as long as the chain ends. Only the stack limits a chain's length, and 50,000 links fit.
- Numbers are drawn, and associations built, in the order that their fields are first named: in the defaults, then the traits, then the overrides.
- Counters belong to the session, so factories that name the same one share it.
- A fork starts with its session's counters and shared records, so rules 6 and 7 cover the records that it inherits. After that the two are separate: they may give the same number, and each builds its own copy of a shared record that neither had.
- An override may change a field's kind, as from an association to a value, and may point to a record of any factory.
