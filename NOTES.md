# Notes

## Open questions about the spec
- **May a goose leave her no safe move?** Here it may. One large or dangerous goose can do it in a
  narrow place, and so can several geese, or a goose among hazards. She's warned, but loses hearts.
  The alternative is that a goose holds back unless she has a square to dodge to.
- **Is a large goose's wider strike part of its size?** Here it is, so Big Hob's first telling makes
  it strike three or four squares and not one. If only Sexton Grimm may do that, then no goose that
  he hasn't been told of can hit her while she keeps moving.
- **May dangerous prizes take over all of a small obstacle's danger?** Here they may, very rarely. A
  thorny hedge then has only their hazards, and none of its own. The alternative is to keep such
  prizes clear of dangerous obstacles.

## Rules that must always hold
1. Everything that's exaggerated goes back to something that happened on my stroll, by a chain that
   I can read.
2. Each listener always stretches a thing in the same way, and changes nothing else.
3. I never meet an enlarged obstacle without a tool or a route that gets me past it.
4. Each evening I tell three different things, and they all happened on the trip I've just made.
5. Nothing hurts me unless its square was marked before I moved.
6. The legend comes after exactly five rounds, and the facts beside it are still the facts.
7. Her own account never says more than she did, in number or in tools.
8. What a chain says a listener heard is word for word what I picked at the inn.

## Other rules
The owner has settled these four readings of the spec:
- The stroll isn't one of the five rounds. A round is an evening at the inn and then a walk through
  the tale, so a game has five evenings and six walks.
- Every chain starts at an event of the stroll, and each later link is an event of the trip just
  before that evening. So a penny that she leaves lying on the stroll is in no tale.
- Besides the puddle and the goose, the stroll has a hedge, a molehill, a penny and an apple.
- If she doesn't survive, she walks the same tale again, so every game can reach its legend.

Her own account is the line under the map, the list at the inn, and what a listener "heard":
- It counts only those that she did that very deed to, each once: "two of three pennies", or just
  "three pennies" for all of them. Of several geese, she's always pecked or mauled by "one of" them.
- It names a tool only if she held it for each one that it counts, when she first did the deed to
  that one. For a rout, that's at the last blow. A route, such as the burrow, is always named.
- She has crossed a lake or gone under a hill, or anything larger, only on the first square beyond
  it. One step in a puddle or on a molehill counts, and so does one cut at a hedge of any size.
- The line under the map is the story that changed last, or the one that's listed first if a move
  changed two. "That's worth telling." is for a new or better deed, and not for a higher count.
- The tavern's version (the cries, the tale that comes back, "So now" and the legend) always has the
  whole number and the grown tool.

The rest:
- She has one story about each thing that she met on a walk: the most dramatic thing she did to it.
  Just getting past an obstacle counts, so she always has at least four to choose from. The inn lists
  them in the order that she met them, and she meets a lake or a hill at her first step into it.
- The tale uses the last story that she told about a thing. What she doesn't tell stays as it was.
- Being told for number makes 3, 5, 7, 9 and then 12 of a thing.
- A tool or route grows only with its obstacle's size. She starts a walk with the tools that haven't
  grown, and finds each of the others just before the first obstacle that it's for.
- A thing is worth (1 + 2 × its tellings for size) × (1 + 2 × its tellings for danger) in renown.
  She gets that for each penny picked up, goose routed or other obstacle passed.
- An apple gives no renown. It gives one heart, and one more for each telling for size.
- Each walk starts with five hearts. A blow costs one, or two after three tellings for danger, or
  three after five. She takes at most one blow in a turn.
- After each fall she starts the same lane with one more heart. Only the try that reaches the inn
  counts, and its renown is divided by the number of tries.
- A goose may stand in her only way, such as a tunnel. She can always rout it, with or without a
  weapon, and it never recovers from a blow.
- A dangerous prize takes over the squares round it from any other danger, but never an earlier
  prize's own square. Where two dangers meet, a square is left calm if it could be struck in the
  same turn as the one next to it.
- A goose strikes just the square where she stood. Once it's told for size or danger, it strikes a
  line through her and the square to her east. Only danger lengthens that line, or its reach.
- Nothing is saved. Quitting before the legend asks first, and prints nothing.
