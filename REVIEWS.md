# Reviews

## 2027-01-06, at d9ade57
I found one minor bug. I saw no wrong record or number, and no fault in `set_counter`.

### What I tried
- README's three examples, from a separate project that adds the package. They pass, and a program that uses it can be released.
- Settings: made twice, set back, at 10^18 and past it, for empty and non-ASCII names, drawn by a fallback, after a shared record was built, and across other builds, empty batches and failed ones. A copy still refuses its sibling's reference.
- 10,000 more seeds against the model, of 20 calls each, with settings, forks, batches and inheriting. All agree.
- Sizes, in a built program: 500,000 builds, settings or list items; 200,000 counters, lookups or failed builds; 20,000 batches or overrides; and 50,000 nested overrides or formulas. Each took under a second.

### Bugs
1. **A chain of 50,000 links overflows the stack if it inherits a field that's declared after the link.** It's minor, since few users would go so deep.
   - **Input:** factories "0" to "50000". Factory i has the defaults `[(1, :one(:fresh(Request { factory: "{i + 1}" }))), (0, :inherit(0, :value(7)))]`, and the last has only the second of those. Build "0" with `_ => 0` and `(_, fields) => fields.value(0)`, in a program made by `stet build`.
   - **Right answer:** 50,001 records that are each 7. NOTES.md says that "50,000 links fit", and README.md that a field is inherited "wherever it's declared".
   - **What it did:** it stopped with `stopped: Depth`, "The recursion is too deep", and exit code 101. It works with the two defaults swapped, with 45,000 links, and under a plain `stet test`.

### For the owner to decide
I saw each of these. None breaks a rule as NOTES.md gives it.
1. **"Next invoice is 9999, whatever its setup has built" doesn't always work.** This is the open question in NOTES.md. After 10,000 numbers, the setting is refused. If the setup gave only 10000, the next invoice is 9999, and then every build that draws from that counter is refused until it's set again.
2. **A setting can give two records the same id, without a word.** Override one customer's id to 5001 and set "customers" to 5001, and the next customer is 5001 too. In README's first example, setting "heroes" to 900 gives a guard the id of its queen. You ruled that a counter doesn't skip an override's number, but that was before counters could be set.
3. **A user's own claim about `build` couldn't be proved in their project.** I put the build from README's counter example in a function with `claim if fails { identical(session, old session) }`. `stet prove` failed inside this package, at finishing.stet:15 and proofs/answers.stet:113. Without the example's `panic`, the first still failed, even with `--thorough`. Without the claim, the program is proved and released.
4. **Going on after a batch that may fail is slow in a large session.** A loop of `build_all(session, …) catch _ { continue }` took 8 s for 10,000 batches of two, against 0.03 s without the `catch`, though none failed. `stet check` warns that the session is copied each time. README.md doesn't mention it.

### What's called proved
Two deliberate slips, in a scratch copy, left every claim of the changed function proved: a `build_all` that first sets a counter back to 1, and a `build` that uses up a number of a counter that no field names. So it's only tested that a batch follows a setting, and that a setting outlasts other builds. README.md's lines on counters didn't make that plain, and it didn't say that the proofs can fail for a `derive` that can panic. The next commit corrects it.

## 2027-01-06, a second review, at 6175bb1
I found no new bug. The code hasn't changed since the review above, so its bug and its questions stand.

### What I tried
- Unusual types, from a separate project: optional values, records and field names, NaN, and text field names that are empty or differ only in case. A formula that gives `none` is still asked once, however many children inherit it.
- Failures: a `derive` and an `assemble` with different failure types, a refused build inside `derive`, and a reference that `assemble` kept from a build that then failed. The session was unchanged, and it refused that reference after a retry.
- Copies of a session in 200 tasks, and in isolated tasks under simulation. No two made the same reference.
- Order of declaration, without the model: 20,000 random catalogs with many inherits, each shuffled three times. Shuffling never changed a record, or whether the build was refused. 7,950 of them built.
- What a cycle's refusal lists, which the model doesn't compare: all 65,536 graphs on four fields, as formulas and as siblings that inherit each other. Each way, 543 were built, which is how many have no cycle, and every refusal listed a real cycle in order.
- The two tickets' promise that builds keep their speed: 200,000 invoices take 1.7 s before inheriting was added, 1.5 s before settings, and 1.6 s now.
- Large things that a build shouldn't pay for: a rule that lost, an unused fallback and a shared record, each of 100,000 links and met 100,000 times. Each took under a second.
- The stack: 50,000 links that inherit nothing fit in a task, with text fields and with large values, and 50,000 formulas fit with large values. A chain's time grows with the square of its length: 1 s for 25,000 links, 5 to 8 s for 50,000, and 26 s for 50,000 shared ones with text fields.

### For the owner to decide
I saw each of these. None breaks a rule as NOTES.md gives it.
1. **A fallback can hide a mistake, so that a euro order gets dollar lines without a word.** An order builds an invoice, which builds a line whose currency is `:inherit("currency", :value("USD"))`. With the order's currency overridden to "EUR", the line is "USD" if the invoice has no currency field. A direct child is "USD" too if its inherit is misspelled as "curency", though no factory has such a field. An unknown field in an override is refused.
2. **The proof failure in item 3 above can reach a user who wrote no claim.** I made README's first example a program under `must only panic explicitly`. With one unproved guard of my own, such as its `10 * inputs.value(:level)`, `stet prove` took 80 s, and its verdict named this package's finishing.stet:15. My own line was only a warning below that. Without the guard, the program is released. The step that fails is proofs/plans.stet:203, whose proof is also the slowest in the package's own release, at 31 s. That release passes, and so does `stet prove deps` in the user's project.
3. **Each child keeps its own copy of a list that it inherits.** 10,000 characters that inherit their world's 1,000 regions make 11,001 records, and take 945 MB. README.md says that an inherited association "builds nothing more", and doesn't mention this cost.
