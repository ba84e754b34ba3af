# Notes

## Open questions

- **Is the byte budget for each library, or for all of them?** It's taken to be for all the hash
  sections together. If none is given, it's what they take today.
- **Is a name hidden if no program imports it?** Here it isn't, since nobody can pick up the wrong
  function through it. A definition is hidden when a program imports the name, and an earlier
  library in that program's order exports it too.
- **Should a library keep room for programs that aren't listed?** Here it doesn't. Sizes are fitted
  to the listed lookups, so a library that none of them reaches is told to shrink to the least.

## Rules that must always hold

1. An import binds to the first library in its program's order that exports it, and is called
   missing only if none of them does.
2. A filter never rejects a name that its library exports.
3. The suggested sizes never take more bytes than the budget.
4. No choice of sizes changes what an import binds to.
5. Every hidden definition of an imported name is reported, and nothing else is called hidden.
6. A saving that's promised is the saving that I get when I use those sizes.
7. If today's sizes fit the budget, the suggested ones never cost more comparisons.
