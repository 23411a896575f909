# Notes

## Open questions about the spec
- **Is the stroll one of the five rounds?** Here it isn't. A round is an evening at the inn and then
  a walk through the tale, so a game has five evenings and six walks.
- **Is "the actual walk" the first stroll, or the latest trip?** Both readings are kept. Every chain
  starts at an event of the stroll, and each later link is an event of the trip just before that
  evening. So a penny that she leaves lying on the stroll is in no tale.
- **Does the stroll have only the puddle and the goose?** Picking three things needs more than
  three, so it also has a hedge, a molehill, a penny and an apple.
- **What if she doesn't survive?** She walks the same tale again, so every game can reach its legend.

## Rules that must always hold
1. Everything that's exaggerated goes back to something that happened on my stroll, by a chain that
   I can read.
2. Each listener always stretches a thing in the same way, and changes nothing else.
3. I never meet an enlarged obstacle without a tool or a route that gets me past it.
4. Each evening I tell three different things, and they all happened on the trip I've just made.
5. Nothing hurts me unless its square was marked before I moved.
6. The legend comes after exactly five rounds, and the facts beside it are still the facts.

## Other rules
- She has one story about each thing that she met on a walk: the most dramatic thing she did to it.
  Just getting past an obstacle counts, so she always has at least four to choose from.
- The tale uses the last story that she told about a thing. What she doesn't tell stays as it was.
- Being told for number makes 3, 5, 7, 9 and then 12 of a thing.
- A tool or route grows only with its obstacle's size. She starts a walk with the tools that haven't
  grown, and finds each of the others just before the first obstacle that it's for.
- A thing is worth (1 + 2 × its tellings for size) × (1 + 2 × its tellings for danger) in renown.
  She gets that for each penny picked up, goose routed or other obstacle passed.
- An apple gives no renown. It gives one heart, and one more for each telling for size.
- Each walk starts with five hearts. A blow costs one, or two after three tellings for danger, or
  three after five. She takes at most one blow in a turn.
- After each fall she starts the same lane with one more heart. Only the try that reaches the inn
  counts, and its renown is divided by the number of tries.
- Several dangers together can mark every square that she could move to.
- Nothing is saved. Quitting before the legend asks first, and prints nothing.
