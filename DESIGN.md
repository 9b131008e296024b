# How the package works

This is a map for someone who's going to change the code. README.md says what the package does, and
what's proved and tested. NOTES.md has the rules that a change has to keep.

## Where to start
A division is a list of *moves*, one for each value, and each move leads from one *state* to the
next. So the cheapest divisions are the shortest paths through those states. Read these first:

1. `divide`, in boundaries.stet.
2. src/moves.stet and src/costs.stet, for what a value can do and what that costs.
3. `lay_out`, in src/search.stet, which is the ordinary search.
4. `Walk.step` and `Frontier.advance`, which take it past one value.

The rest of the search makes that faster or smaller, and never changes its answer.

## How a call goes
The files are in src/.

1. **The pins are checked,** and become demands on each value (pins.stet).
2. **Repeats are taken out,** if the caller asked for that. They're put back after step 6
   (repeats.stet).
3. **The search walks through the input.** Each step moves the frontier past one value, drops the
   states that a split beats, and adds the cheapest edges to a lattice (search.stet, walk.stet,
   frontier.stet and draft.stet).
   - *If the frontier grows wide,* a survey looks ahead, and the walk then drops the hopeless states
     too (survey.stet, sketch.stet, floors.stet and pruning.stet).
   - *If the lattice grows long,* it's given up. A scout and two sieves go through the input, and
     find the preferred route and each value's options (sifting.stet, scout.stet and sieve.stet).
4. **Paths with a wrong guess are dropped** (lattice.stet). Only pins can leave none, and the search
   then goes back to step 3 with more caution (caution.stet). If the pins can't be kept at all,
   conflicts.stet finds where.
5. **One route is chosen** among the paths (lattice.stet), by the order in preference.stet.
6. **The ties are found,** where the paths disagree about a boundary (ties.stet).
7. **The spares are settled** as kept or stray (spares.stet).
8. **The records are built** (records.stet), and checked against the pins (verify.stet) and the
   route's cost (faults.stet).

All that a step holds is charged to a budget (budget.stet), which fails if that's over the limit.

The main claims are on `divide`, `Record` and `Schema.new`. fit.stet spells them out in terms of the
caller's fields, and reasons/ has most of the proof.

## The words
A *price* or a *cost* is always in penalties. Memory is always in *bytes*.

| Word | Means | Explained in |
|-|-|-|
| move | What becomes of one value. It's placed, left spare or left stray | moves.stet |
| spare | A value that's inside a record, with no place in its order. It's kept as out of order or left stray when the record ends | costs.stet |
| rank | Where a value comes among its field's, with the placed ones first. A spare is charged by it | costs.stet |
| state | The open records, and as little about their fields as later costs depend on | moves.stet |
| action | A move and its score | automaton.stet |
| automaton, arc | The cache of the states that have been met, and an action from one to another | automaton.stet |
| frontier, node | The states that the values so far can lead to, and one of them with its cost | frontier.stet |
| walk | One pass of a frontier through the input | walk.stet |
| lattice, layer, edge | The paths that are kept, one value's part of them, and one action in that | lattice.stet |
| route | The one path that's chosen | lattice.stet |
| merit | What it's chosen by, among paths of the same cost | preference.stet |
| split | Ending an open record here, and putting the rest in a new one. A state is *beaten* if that's sure to be cheaper | moves.stet |

These are for the *guesses*, which let a state forget more, and are checked afterward.

| Word | Means | Explained in |
|-|-|-|
| swap | A value that takes the rank of an earlier spare, on the guess that there is one | moves.stet |
| promise | What a swap needs of the values before it, for its guess to be right | lattice.stet |
| phantom | A record that's opened with no value. It stands in for the states that were beaten by a split that a pin then forbids | caution.stet |
| caution | Where a search has to do without those guesses | caution.stet |

These are for a search that grows wide.

| Word | Means | Explained in |
|-|-|-|
| sketch, cell | A rough version of the states, with few enough to price them all, and one of those | sketch.stet |
| floor | What the rest of the input costs at least, from some state | sketch.stet |
| ceiling | What a known path has cost, by a position where it's between records | floors.stet |
| hopeless | On no cheapest path, as its cost, its floor and the ceilings show | floors.stet |
| survey, beam | A walk that finds ceilings, and the few promising states that it follows | survey.stet |
| strain | How much more work a search is taking than a survey would | survey.stet |

These are for one that grows long.

| Word | Means | Explained in |
|-|-|-|
| scout, waypoint | What finds where the cheapest paths are between records without keeping them, and its finding at one position. A survey has one too | scout.stet |
| sieve | What picks the best edges a few records at a time, and frees the rest | sieve.stet |
| variant, link | A sieve's copy of a state for each thing that the rest of its record can mean, and an edge between two | sieve.stet |
| options | The actions that a value has on any cheapest path, which are all that the ties need | paths.stet |

## The tests and benchmarks
| Where | What |
|-|-|
| tests/model.tests, tests/plain.tests | A model that tries every division, and a search with no shortcuts |
| tests/cases.tests, tests/pinning.tests | Drawn schemas, inputs and pins to compare with them on |
| tests/tuning.tests | The shortcuts, forced on small inputs by the thresholds in src/tuning.stet |
| tests/helpers.tests | Ways to write an input, and to show a division |
| bench/workloads.stet | Schemas with one perfect record each, which the tests use too |
| bench/inputs.stet | Perfect and damaged inputs |
| bench/loads.stet | Whole calls, by name. bench/memory.stet runs one, and measures it |
| bench/main.stet, bench/repeats.stet | The times with every tie pinned, and with every value doubled |
| test/ | Scripts that run large loads, as part of `stet test --scripts` |
| slow/ | Scripts that take too long for that, with the rest of README.md's tables |

## When you change it
- Keep the model, the plain search and src/fit.stet apart from the code that they check. If they
  shared a function, one slip could change both.
- Charge the budget for whatever can outgrow the schema. Any change to a charge moves some refusal,
  so it's a change in behavior.
- If you change the order in src/preference.stet, change both the lattice and the sieve to follow it.
- A bug in a shortcut seldom changes a cheapest division. So after changing the search, try more
  cases with `stet test --for 10m`, and run the scripts in slow/, which take about ten minutes.
