# Notes

## Open questions about the spec
- **Is the stroll one of the five rounds?** Here it isn't. A round is an evening at the inn and then
  a walk through the tale, so a game has five evenings and six walks.
- **Is "the actual walk" the first stroll, or the latest trip?** Both readings are kept. Every chain
  starts at an event of the stroll, and each later link is an event of the trip just before that
  evening. So a penny that she leaves lying on the stroll is in no tale.
- **Does the stroll have only the puddle and the goose?** Picking three things needs more than
  three, so it also has a hedge, a molehill, a penny and an apple.
- **What if she doesn't survive?** She walks the same tale again, so every game can reach its legend.

## Rules that must always hold
1. Everything that's exaggerated goes back to something that happened on my stroll, by a chain that
   I can read.
2. Each listener always stretches a thing in the same way, and changes nothing else.
3. I never meet an enlarged obstacle without a tool or a route that gets me past it.
4. Each evening I tell three different things, and they all happened on the trip I've just made.
5. Nothing hurts me unless its square was marked before I moved.
6. The legend comes after exactly five rounds, and the facts beside it are still the facts.

## Other rules
