# It Grows in the Telling

This is a dungeon crawl for the terminal, in which the tale of each walk becomes the next one. The
heroine strolls to the inn past a puddle and one cross goose, and tells three things that happened.
Big Hob makes his bigger, Tally Meg makes more of hers, and Sexton Grimm makes his more dangerous.
Then she has to walk the tale as it comes back. After five rounds, the game prints the legend beside
the facts:

    WHAT HAPPENED                         | THE LEGEND
                                          |
    She stepped round a puddle, and kept  | She rowed across three raging lakes
    her spoon dry.                        | with her oar.

The map of one walk is a *lane*. Her own account of one thing that she met there is a *story*, such
as "She picked up one of three pennies." She only ever tells what she did, so the stretching is all
the listeners'. The *tale* is what they've made of all the things so far. A thing's *chain* shows
how it got that way: its story from the stroll, and then a link for each time that she told of it.

## Building and playing

The game is written in Stet. It's best on a terminal of 80 by 24 or more, with 256 colors.

    stet build
    tmp/main              # new lanes each time
    tmp/main --seed 7     # the same lanes each time

| Key | What it does |
|-|-|
| arrows, `hjkl` or `wasd` | Move. Walk into a hedge to cut it, or a goose to strike it |
| Space | Wait a turn |
| `t` | Throw a tool at the nearest goose, two to five squares off in her row or column |
| `1` to `6` | At the inn, tell a story or answer the landlady |
| Backspace or Ctrl-H | Take that back |
| Enter | Go on |
| `c` | Ask "Who says so?", and read each thing's chain |
| `q` | Quit |

For example, run `tmp/main --seed 7`. Press Enter to set out, and then `l` 33 times, which takes her
to the inn. Press `1`, `2` and `3` to tell of the puddle, the goose and the hedge, and then Enter.
The screen shows:

    The tale comes back (1 of 5)

    She charted a lake, and sounded the depths with her oar.
      Her oar, -D, lies on the near shore.

    She shooed three cross geese with her twig.

    She snipped at a thorny hedge with her scissors.

    She trod on a molehill, and put her foot down the mole hole.

Press Enter again to walk that tale.

**On a walk,** nothing moves until she does. Get the `@` to the inn's door, `>>`, and don't end a
move on a red `!`. That's where a goose is about to strike, or a *hazard*, which is a square that
strikes every few turns. Pennies and apples are *prizes*, which give renown and hearts. She starts
each walk with five hearts. If she loses them all she falls, and starts the same lane again with one
more. Only the try that reaches the inn counts, and its renown is divided by the number of tries.

**A throw** takes a goose's marks away, and the goose reels for that turn and three more. The tool
drops near it, but only where she can get it back, and she takes it up by stepping there. She throws
the last tool in her list that has somewhere to drop, so out on a lake she keeps her oar and throws
something else. She refuses only if no tool will do.

**At the inn,** she may tell of a goose or a prize that was near a *place*: a puddle, a hedge or a
molehill. If Big Hob has enlarged that place, the landlady asks "And where was this?" Answer, and
she turns near into in: "Near? It was in the middle of a lake!" That's the thing's *home* from then
on, and it's worth more there. For the most renown, take the same thing to different listeners on
different evenings, and give it a home.

NOTES.md has the finer rules.

## How sure it is

These promises are proved, for every seed and tale:
- **Every exaggeration has a source.** A thing's size, number and danger come from its chain alone.
  Each link adds one level of what its listener exaggerates, and none of the other two.
- **Every lane has a way through.** As it's laid out, there's a route to the inn, and one to each
  tool, each prize and where each goose starts, that needs only the tools found on the way.
- **Nothing hurts her unawares.** She loses hearts only on a square that was under threat before she
  moved, and at most three in a turn. That the screen marks those squares is only tested.
- **The facts stay the facts.** They're the stories of the stroll, and none is then added, lost or
  changed. The legend only ever comes after exactly five evenings.

That the game never crashes is proved only of laying out a lane, which also always ends. For the
rest it's only tested, by whole games. So are the wording, the keys, how the geese move, and that
the screens show what's proved. A few whole games are pinned, so that a seed's lanes, renown and
screens don't change by accident. The other promises are grouped below.

### The inn
It's proved that the inn offers the stories of the walk just made, about at least four things, and
that she tells three, one to each listener. That adds one link, dated that evening, to just those
three chains. What a listener heard is the story that she told, with the thing as it then stood, and
no later evening changes it. A thing gets a home only when the player answers the landlady with one
of the three. The home is the enlarged place that the story was near, and the chain shows the
answer.

It's only tested that a number tells the story that it stands beside, that the landlady asks
whenever she should, what she says, and the worth that the inn promises.

### Lanes
It's proved that a lane has a strip set aside for each place, and starts with as many geese and
prizes as the tale says, each wholly inside its home's strip if it has a home. Deep water, rock and
tunnels come only from a telling for size, and hazards only from one for danger. Each dangerous
prize has a hazard of its own kind on its square. Hazards never strike squares that touch in the
same turn, so she can wait for the one ahead to clear, though geese can still corner her. With
enough hearts and no throw, she can walk any route through a lane, wherever the geese stand. Nothing
is proved of how many falls that takes.

What fills each strip is only tested: that size makes an obstacle larger, that a lake, a thicket or
a home bars the lane, that a dangerous place has hazards, and that number changes nothing about each
one. It's also only tested that a thing is shared evenly among its homes, that no two geese overlap,
and that her weapon lies before the first of them. A home can be narrower once there are more to
share its geese. Very rarely, dangerous prizes take over all the hazards of a hedge that isn't a
home, or islets make a way over a lake that isn't one.

### Walks and throws
It's proved that each try, turn and arrival leaves her with the hearts and renown that this page and
NOTES.md say. She never loses renown during a walk, nor a tool unless she throws it, and no tool is
copied or vanishes. She throws just when those rules say, and the tool, the goose, its reeling and
the drop are as they say. There's then a route to the tool that doesn't need it, though geese or
hazards may be on that route.

It's only tested that the inn and every tool and prize stay within her reach through any run of
throws and moves, and that the screen says a tool is "back on this side" only when it is.

### Her own account
It's proved that a story counts at least one of a thing, and no more than there are. Nor does it
count more prizes taken or geese routed than are gone, or more lakes crossed or hills gone under
than she has been beyond. A turn adds at most one, unless she outruns a home's geese all at once. A
story that's new or changed credits her with a tool only if she's holding it, and doing the deed
again doesn't bring back a tool that was left out. It names the closest place as NOTES.md says.

It's only tested that each story is of a deed that she really did, that no deed is missed, and that
the facts leave out a tool that she had thrown.

## The code

`stet test --scripts` runs the tests, and `stet prove` proves the claims.

| In src/ | What it has |
|-|-|
| main, game | The command line, and the order of the rounds |
| things, tavern, tale | Stories, an evening's tellings and answer, and the chains that they make |
| lane | The map |
| layout, maze, homes, prizes, hazards | How a tale becomes a lane |
| walk, goose | The rules of a turn |
| account | Which of her deeds become stories |
| throwing, fetch | Where a throw goes, and whether she could get the tool back |
| words, legend | Names, sentences and the last page |
| view, walk_view, tavern_view, chain_view, scenery, styles | The screens |
| route, and the files that end in _rules | The terms that the claims use |
| proofs/ | Lemmas about routes and layouts |

A file's tests are in the .tests file of the same name, and test/ has two scripts that run the built
program. These .tests files stand alone:

| In src/ | What it has |
|-|-|
| samples | Helpers that make tales and lanes |
| screens | Helpers that press keys and read the screen |
| player, errands | Helpers that play a whole game, or do one particular thing in it |
| flood, witness | Slow models of what she can reach, and of what she did |
| landlady | Tests that follow a thing from her question into its home |
| pinned | The pinned games, and when their numbers may change |
