# Notes

## Rules that must always hold
1. Everything that's exaggerated goes back to something that happened on my stroll, by a chain that
   I can read. What it says a listener heard is word for word what I picked at the inn.
2. Each listener always stretches a thing in the same way, and changes nothing else. So every penny
   or apple that Sexton Grimm has made dangerous really has a hazard.
3. Whatever has grown, whatever lives where and whatever I throw, I can reach the inn and every
   tool and prize, with the tools that I find on the way. I can reach each goose where it starts.
4. Each evening I tell three different things, and they all happened on the walk I've just made.
5. Nothing hurts me unless its square was marked before I moved.
6. The legend comes after exactly five rounds, and the facts beside it are still the facts.
7. Her own account never says more than she did, in number or in tools.
8. A thing has a home only because I told the landlady of a deed that really happened near that
   place, and its chain shows it. Every one of it starts inside that home, with none lost or added.
9. Throwing never copies a tool or makes one vanish. I'm holding it, or it's lying on the map.
10. The screen never sends me the wrong way for a tool.

## Other rules
These are the ones that neither SPEC.md nor README.md gives.

### The tale
- The stroll isn't one of the five rounds. A round is an evening at the inn and then a walk through
  the tale, so a game has five evenings and six walks.
- Besides the puddle and the goose, the stroll has a hedge, a molehill, a penny and an apple.
- Every chain starts at a story of the stroll, and each later link is a story of the walk just
  before that evening. So a penny that she leaves lying on the stroll is in no tale.
- The tale uses the last story that she told about a thing.
- Being told for number makes 3, 5, 7, 9 and then 12 of a thing.
- The tavern's version (the cries, the tale that comes back, "So now" and the legend) always has the
  whole number and the grown tool.
- A fact leaves out a tool that she had thrown and not yet taken up. So does the tavern's version,
  until she first tells of that thing.
- Nothing is saved. Quitting before the legend asks first, and prints nothing.

### Her own account
This is the line under the map, the list at the inn, and what a listener "heard".
- She has one story about each thing that she met on a walk: the most dramatic thing she did to it.
  Just getting past an obstacle counts. The inn lists the stories in the order that she met their
  things, and she meets a lake or a hill at her first step into it.
- A story counts only those that she did that very deed to, each once: "two of three pennies", or
  just "three pennies" for all of them. Of several geese, she's always pecked or mauled by "one of"
  them.
- It names a tool only if she held it for each one that it counts, when she first did the deed to
  that one. For a rout, that's at the last blow. A route, such as the burrow, is always named.
- She has crossed a lake or gone under a hill, or anything larger, only on the first square beyond
  it. One step in a puddle or on a molehill counts, and so does one cut at a hedge of any size.
- She has outrun all the geese that started in a home on first getting beyond it.
- A story of a peck, rout, penny or apple ends "That was near a raging lake.", or "The last was
  near…" if it counts several. That's the closest place within four squares, across plus down, of
  where she stood when the story last changed. The places are the puddle (water), the hedge (cut or
  not) and the molehill (mound, rock or tunnel), and ties go in that order. It names just one of
  them, however many there are.
- The line under the map is the story that changed last, or the one that's listed first if a move
  changed two. "That's worth telling." is for a new or better deed, and not for a higher count.
  It's said at most once in a turn.

### The landlady
- Once three things are told, she asks about those that were near a place that has been told for
  size, counting this evening, and isn't already their home. The inn then lists just the three told
  stories, and marks those with their numbers and what each would be worth.
- A marked number answers her, once an evening. Backspace takes back the answer first, and Enter
  goes on with or without one.
- That place is the thing's home until a later answer moves it, and things may share a home.
- Her cry names all of the place, as it stood at the end of that evening: "Near? It was in the
  middle of three lakes!" The tale has the place as it stands now.

### Homes
- Where a thing has several homes, their shares differ by one at most, and the homes that she comes
  to first have the larger ones.
- A home bars the lane from edge to edge, with no verges. A hedge that's a home has no gap in either
  face.
- Housed geese have no stretch of their own, and may leave home. A home is widened by as much as its
  geese would need if it had been told for size just once, so Big Hob still always makes it larger.
- Whatever prizes are in or near a dangerous home, it keeps its own hazards along its west edge. In
  a thicket, which is only three squares deep, that may be just the two ends of that edge.

### Renown and hearts
- A thing is worth (1 + 2 × its tellings for size) × (1 + 2 × its tellings for danger) in renown.
  She gets that for each penny picked up, goose routed or other obstacle passed.
- An apple gives no renown. It gives one heart, and one more for each telling for size.
- A housed goose or penny is worth its own renown plus its home's, wherever she routs the goose. A
  housed apple gives one more heart. A prize that only happens to lie in a place gains nothing.
- A blow costs one heart, or two after three tellings for danger, or three after five. She takes at
  most one blow in a turn.

### Tools
- A tool or route grows only with its obstacle's size. She starts each walk and try with the tools
  that haven't grown, and finds each of the others just before the first obstacle that it's for. For
  housed geese, that's their first home.
- A prize in deep water lies on an islet. Islets may make a way over a lake that isn't a home, so
  that she can cross it with no oar.
- When she lacks a tool that she hasn't found on this try, the screen says that it's "back on this
  side". It names no side for one that she has thrown, or from the east shore of a lake that she has
  crossed by its islets.

### Geese and hazards
- A goose strikes just the square where she stood. Once it's told for size or danger, it strikes a
  line through her and the square to her east. That wider strike is part of a large goose's size.
  Only danger lengthens the line, or its reach.
- A goose may leave her no safe move, or stand in her only way, such as a tunnel. She can always
  rout it, with or without a weapon, and it never recovers from a blow.
- A dangerous prize has its hazard on its own square, and takes over the squares within two of it
  from any other danger, but never an earlier prize's own square. So prizes may take over all the
  hazards of an obstacle that isn't a home.
- Where two dangers meet, a square is left calm if it could be struck in the same turn as the one
  next to it. Dangerous prizes that touch take turns instead.

### Throwing
- The distance to a goose is counted to the first square of its body in her row or column. Ties go
  east, west, north, south.
- A throw flies over anything but rock, the inn (with its door) or another goose. She passes over a
  goose that's behind one of those.
- If no tool has somewhere to drop on the way to the nearest goose, she doesn't try a further one.
- The tool drops as near the goose as it can, on a square of its flight that has no tool or prize,
  and that she can get to with her other tools and any that she finds on the way.
- If a throw would leave her in deep water with no oar, her first step ashore can't be taken back.
  So she makes it only if she can step ashore, and can get to the tool from wherever she does.
- A throw takes a turn, in which she stays where she is, and hazards and other geese strike as
  usual. One that can't be made takes no turn, and the screen says why.
- A reeling goose neither moves nor rears. It's drawn as a winded one is, and another hit starts its
  count afresh.
- A throw isn't a blow, gives no renown, and neither makes a story nor changes one that she has.
  So "kept her spoon dry" is about the moment when she passed the puddle.
- To take up a tool that has dropped in a hedge, she cuts the hedge first.
- A throw leaves her other tools in their order, and one that she takes up goes to the end.
