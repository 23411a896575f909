# It Grows in the Telling

A dungeon crawl for the terminal. She strolls to the inn past a puddle and one cross goose, and
tells three things that happened. Big Hob makes his bigger, Tally Meg makes more of hers, and Sexton
Grimm makes his more dangerous. Then she has to walk the tale as it comes back. After five rounds,
the game prints the legend beside the facts:

    WHAT HAPPENED                         | THE LEGEND
                                          |
    She stepped round a puddle, and kept  | She rowed across three raging lakes
    her spoon dry.                        | with her oar.

She only ever tells what she did, as in "She picked up one of three pennies." The stretching is all
the listeners'.

If she tells of a goose, penny or apple that was near a place that Big Hob has enlarged, the
landlady asks "And where was this?" Answer, and she turns near into in: "Near? It was in the middle
of a lake!" That's the thing's home from then on, and it's worth more there.

## Playing

    stet build
    tmp/main              # best at 80 by 24 or more, in 256 colors
    tmp/main --seed 7     # the same lanes each time

| Key | What it does |
|-|-|
| arrows, `hjkl` or `wasd` | Move. Walk into a hedge to cut it, or a goose to strike it |
| Space | Wait a turn |
| `t` | Throw a tool at the nearest goose, two to five squares off in her row or column |
| `1` to `6`, Backspace or Ctrl-H | At the inn, tell a thing or answer the landlady, or take that back |
| Enter | Go on |
| `c` | "Who says so?": trace each thing back to the stroll |
| `q` | Quit |

Nothing moves until she does. Get the `@` to the inn's door, `>>`, and don't end a move on a red
`!`. For the most renown, take the same thing to different listeners on different evenings,
and give it a home.

A goose that's hit by a throw loses its marks, and reels for that turn and three more. The tool
drops near it, but only where she can get it back, and she takes it up by stepping there. She throws
the last tool in her list that has such a place to drop, so out on a lake she keeps her oar and
throws something else. She refuses only if no tool will do.

## How sure it is

A *story* is her own account of one thing that she met on a walk. A thing's *chain* is what `c`
shows: its story from the stroll, and then a link for each time that she told of it. A *lane* is the
map of one walk.

**Proved of the tale**
- A thing's size, number and danger come from its chain alone. Each link adds one level of what its
  listener exaggerates, and none of the other two.
- An evening adds one link, dated that evening, to the chain of each thing that she told about. It
  leaves the other chains alone.
- The inn offers the stories of the walk just made, which are about at least four different things.
  She tells three of them, one to each listener.
- What a listener heard is the story that she told, with the thing as it stood that evening. Later
  evenings don't change it.
- A thing gets a home, or a new one, only when the player answers the landlady with one of that
  evening's three stories. The home is the place that the story was near, and Big Hob has enlarged
  it. The thing's chain then shows the landlady after that evening's listener.
- The facts are the stories of the stroll, and after it none is added, lost or changed. The legend
  only ever comes after exactly five evenings.

**Proved of a lane,** as it's laid out, for every tale and seed
- Laying it out always ends, and never crashes.
- It has exactly as many geese, pennies and apples as the tale says, and a strip set aside for each
  puddle, hedge and molehill. What fills that strip is only tested.
- Deep water, rock and tunnels come only from a telling for size. Hazards, the squares that strike
  every few turns, come only from a telling for danger.
- Each penny or apple that has been told for danger has a hazard of its own kind on its square.
- Each penny, apple or goose that has a home starts wholly inside the strip of one of its homes.
  Such geese get no strip of their own.
- There's a route from the gate to the inn, and one to each tool, each prize and where each goose
  starts, that needs only the tools that she has come by on the way.
- If she has enough hearts and throws nothing, she can walk any such route, wherever the geese
  stand. Each fall gives her the same lane and one more heart. Nothing is proved of how many falls
  that should take.
- Hazards never strike two squares that touch in the same turn. So if one marks the square ahead,
  she can wait a turn unhurt, and that square is then clear. Geese can still corner her.

**Proved of a walk**
- She starts with five hearts, and one more for each fall. Each turn changes her hearts and renown
  exactly as NOTES.md says, for a blow, an apple, a penny, a rout or an obstacle passed. Her renown
  from a walk is added when she reaches the inn, divided by her tries.
- She loses hearts only on a square that was under threat before she moved, and at most three in a
  turn. She never loses renown in the course of a walk, nor a tool unless she throws it.
- No turn copies a tool or makes one vanish: she's holding it, or it's on the map. Whatever she has
  thrown, each walk and try starts with the tools that haven't grown.
- She throws just when this page and NOTES.md say, and the tool, the goose and the drop are as they
  say. Her other tools keep their order. There's then a route to that square that doesn't need the
  thrown tool, though geese or hazards may be on it. A throw that can't be made takes no turn.
- A throw takes that goose's marks away before anything strikes, and the goose neither moves nor
  rears for four turns. The throw doesn't wear it down or give renown. That turn makes no story,
  unless it's of a peck.
- A turn adds at most one to a story's count, such as the "two" in "two of three pennies", except
  that she outruns all the geese of a home at once.
- That count is at least one, and never more than there are of the thing, whether it's under the
  map, at the inn or in a chain. Nor does she count more prizes taken or geese routed than are gone,
  or more lakes crossed or hills gone under than she has been beyond.
- A story that's new or changed credits her with a tool only if she's holding it. Once a story has
  left the tool out, doing the same deed again doesn't bring it back.
- Whenever a story of a peck, rout, penny or apple changes, it takes the closest place within four
  squares of her, or none if there's none. No other story has a place.

That the game never crashes is proved only of laying out a lane. For the rest it's only tested, by
whole games.

**Only tested**
- That each story is of a deed that she really did, and that no deed is missed. A test reads her
  deeds off the map in random tales, and checks her sentences against them and against her tools.
- That the screens show what's proved: the warnings, her hearts and renown, the same words at the
  inn and in the chain, and the facts beside the legend.
- That the exaggeration shows on the map: a telling for size makes an obstacle larger, a lake or a
  thicket really bars the lane, and a dangerous place has hazards. Very rarely, dangerous prizes
  take over all the hazards of a hedge that isn't a home, or islets make a way over a lake that
  isn't one.
- That being told for number changes nothing about each one, such as its width or how often it
  strikes. A home can be narrower once there are more homes to share its geese.
- That a thing is shared evenly among its homes, no two geese overlap, and her weapon lies before
  the first of them. That a home still bars the lane, and keeps some hazards if it's dangerous.
- That the landlady asks whenever she should, what she says, and the worth that the inn promises.
- That a game with no answer has the lanes and renown that it had before there was a landlady.
- That the inn and every tool and prize stay within her reach through any run of throws and moves.
- That the screen says a tool is "back on this side" only when it is.
- That throwing changes no screen of a game with no throw, and that the facts leave out a tool that
  she had thrown.
- How the geese move, the wording and the keys, including that a number at the inn tells the story
  that it stands beside.

## The code

| In src/ | What it has |
|-|-|
| things, tavern, tale | Stories, an evening's tellings and answer, and the chains that they make |
| lane, layout, maze, homes, prizes, hazards | The map, and how a tale becomes one |
| walk, goose | The rules of a turn |
| account | Which of her deeds become stories |
| throwing, fetch | Where a throw goes, and whether she could get the tool back |
| game | The order of the rounds |
| words, legend | Names, sentences and the last page |
| view, walk_view, tavern_view, chain_view, scenery, styles | The screens |
| route, and the files that end in _rules | The terms that the claims use |
| proofs/ | Lemmas about routes and layouts |
