# Notes

## Open questions about the spec
- **May islets make a way over a lake?** Very rarely, prizes lie in a line across one that isn't a
  home, and she can cross with no oar. Lanes are to stay as they are, so they may. From the east
  shore, "back on this side" would be wrong, so rule 15 comes first and the screen names no side,
  though she hasn't found the oar.

## Rules that must always hold
1. Everything that's exaggerated goes back to something that happened on my stroll, by a chain that
   I can read.
2. Each listener always stretches a thing in the same way, and changes nothing else.
3. I never meet an enlarged obstacle without a tool or a route that gets me past it.
4. Each evening I tell three different things, and they all happened on the trip I've just made.
5. Nothing hurts me unless its square was marked before I moved.
6. The legend comes after exactly five rounds, and the facts beside it are still the facts.
7. Her own account never says more than she did, in number or in tools.
8. What a chain says a listener heard is word for word what I picked at the inn.
9. A thing has a home only because I told the landlady of a deed that really happened near that
   place, and its chain shows it.
10. Every one that the tale houses starts inside its home, with none lost or added.
11. Whatever lives where, I can reach every tool, prize and goose, and the inn, with the tools that
    I find on the way.
12. Throwing never copies a tool or makes one vanish. I'm holding it, or it's lying on the map.
13. A game with no throw plays just as it would if there were no `t`, key for key.
14. Every penny or apple that Sexton Grimm has made dangerous really has a hazard.
15. The screen never sends me the wrong way for a tool.
16. No throw leaves a tool, a prize or the inn out of my reach.

## Other rules
The owner has settled these readings of the spec:
- The stroll isn't one of the five rounds. A round is an evening at the inn and then a walk through
  the tale, so a game has five evenings and six walks.
- Every chain starts at an event of the stroll, and each later link is an event of the trip just
  before that evening. So a penny that she leaves lying on the stroll is in no tale.
- Besides the puddle and the goose, the stroll has a hedge, a molehill, a penny and an apple.
- If she doesn't survive, she walks the same tale again, so every game can reach its legend.
- A goose may leave her no safe move.
- A large goose's wider strike is part of its size.
- Prizes may take over all the hazards of an obstacle that isn't a home.
- The landlady names all of a home that is several: "Near? It was in the middle of three lakes!" Her
  own account names just one: "That was near a lake."

Her own account is the line under the map, the list at the inn, and what a listener "heard":
- It counts only those that she did that very deed to, each once: "two of three pennies", or just
  "three pennies" for all of them. Of several geese, she's always pecked or mauled by "one of" them.
- It names a tool only if she held it for each one that it counts, when she first did the deed to
  that one. For a rout, that's at the last blow. A route, such as the burrow, is always named.
- She has crossed a lake or gone under a hill, or anything larger, only on the first square beyond
  it. One step in a puddle or on a molehill counts, and so does one cut at a hedge of any size.
- A story of a peck, rout, penny or apple ends "That was near a raging lake.", or "The last was
  near…" if it counts several. That's the closest place within four squares, across plus down, of
  where she stood when the story last changed. The places are the puddle (water), the hedge (cut or
  not) and the molehill (mound, rock or tunnel), and ties go in that order.
- The line under the map is the story that changed last, or the one that's listed first if a move
  changed two. "That's worth telling." is for a new or better deed, and not for a higher count.
  It's said at most once in a turn.
- The tavern's version (the cries, the tale that comes back, "So now" and the legend) always has the
  whole number and the grown tool.
- A fact leaves out a tool that she had thrown and not yet taken up. So does the tavern's version,
  until she first tells of that thing.

The landlady:
- Once three things are told, she asks about those that were near a place that has been told for
  size, counting this evening, and isn't already their home. The inn then lists just the three told
  stories, and marks those with their numbers and what each would be worth.
- A marked number answers her, once an evening. Backspace takes back the answer first, and Enter
  goes on with or without one.
- That place is the thing's home until a later answer moves it, and things may share a home. Her cry
  has the place as it stood at the end of that evening, and the tale has it as it stands now.

Homes:
- Each one of a housed thing starts inside its home. Among several, the counts differ by one at
  most, and the homes that she comes to first have the larger shares.
- A home bars the lane from edge to edge, with no verges. A hedge that's a home has no gap in either
  face.
- Housed geese have no stretch of their own, and may leave home. A home is widened by as much as its
  geese would need if it had been told for size just once, so Big Hob still always makes it larger.
- She has outrun all the geese that started in a home on first getting beyond it.
- Whatever prizes are in or near a dangerous home, it keeps its own hazards along its west edge. In
  a thicket, which is only three squares deep, that may be just the two ends of that edge.
- A housed goose or penny is worth its own renown plus its home's, wherever she routs the goose. A
  housed apple gives one more heart. A prize that only happens to lie in a place gains nothing.

Throwing:
- She throws at the nearest goose that's two to five squares away in her row or column, counting to
  the first square of its body there. Ties go east, west, north, south.
- She throws the last tool in her list that has somewhere to drop, and the others keep their order.
  If none has, she doesn't throw, and doesn't try a further goose.
- A throw flies over anything but rock, the inn (with its door) or another goose. She passes over a
  goose that's behind one of those.
- It takes a turn, in which she stays where she is, and hazards and other geese strike as usual. One
  that can't be made takes no turn, and the screen says why.
- The goose's marks go at once, and it neither moves nor rears on that turn or the next three. It's
  drawn as a winded goose is. Another hit starts the count afresh.
- A throw isn't a blow, gives no renown, and neither makes a story nor changes one that she has.
  So "kept her spoon dry" is about the moment when she passed the puddle.
- The tool drops as near the goose as it can, on a square of its flight that has no tool or prize,
  and that she can get to with her other tools and any that she finds on the way.
- If a throw would leave her in deep water with no oar, her first step ashore can't be taken back.
  So she makes it only if she can step ashore, and can get to the tool from wherever she does.
- She takes a tool up by stepping on it, after cutting any hedge there, and it goes to the end of
  her list. What she leaves lying makes no difference to the next walk or try.

The rest:
- She has one story about each thing that she met on a walk: the most dramatic thing she did to it.
  Just getting past an obstacle counts, so she always has at least four to choose from. The inn lists
  them in the order that she met them, and she meets a lake or a hill at her first step into it.
- The tale uses the last story that she told about a thing. What she doesn't tell stays as it was.
- Being told for number makes 3, 5, 7, 9 and then 12 of a thing.
- A tool or route grows only with its obstacle's size. She starts a walk with the tools that haven't
  grown, and finds each of the others just before the first obstacle that it's for. For housed
  geese, that's their first home.
- When she lacks a tool that she hasn't found on this try, the screen says that it's "back on this
  side". For one that she has thrown, it names no side.
- A thing is worth (1 + 2 × its tellings for size) × (1 + 2 × its tellings for danger) in renown.
  She gets that for each penny picked up, goose routed or other obstacle passed.
- An apple gives no renown. It gives one heart, and one more for each telling for size.
- Each walk starts with five hearts. A blow costs one, or two after three tellings for danger, or
  three after five. She takes at most one blow in a turn.
- After each fall she starts the same lane with one more heart. Only the try that reaches the inn
  counts, and its renown is divided by the number of tries.
- A goose may stand in her only way, such as a tunnel. She can always rout it, with or without a
  weapon, and it never recovers from a blow.
- A dangerous prize always has its hazard on its own square, and takes over the squares within two
  of it from any other danger, but never an earlier prize's own square. Where two dangers meet, a
  square is left calm if it could be struck in the same turn as the one next to it. Dangerous prizes
  that touch take turns instead.
- A goose strikes just the square where she stood. Once it's told for size or danger, it strikes a
  line through her and the square to her east. Only danger lengthens that line, or its reach.
- Nothing is saved. Quitting before the legend asks first, and prints nothing.
