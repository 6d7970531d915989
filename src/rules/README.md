# The rules, written a second time

The modules in this folder are only for claims, and none of their code runs in the game. They repeat
the numbers and tests that the game uses, so that a slip in the game's code can't change the rule too.
Don't merge them with the code that they check, or have them share its constants.

- A `spec fn` here states a rule. The claims on `Game` and `Session`, and on their public methods, say
  that the game follows it.
- A `proof fn` here is a step that the proofs of those claims need.
- A claim on a smaller part, such as an `Orchard` or a `Tally`, is either such a step, or says what a
  function means when a rule has to call it.

The rules that compare two cases, such as that a heavier crop never makes more buds, are each a
`pub proof fn` beside their code, in trees.stet, orchards.stet, market.stet and weather.stet.
