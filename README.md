# It Grows in the Telling

A dungeon crawl for the terminal. She strolls to the inn past a puddle and one cross goose, and
tells three things that happened. Big Hob makes his bigger, Tally Meg makes more of hers, and Sexton
Grimm makes his more dangerous. Then she has to walk the tale as it comes back. After five rounds,
the game prints the legend beside the facts:

    WHAT HAPPENED                         | THE LEGEND
                                          |
    She stepped round a puddle, and kept  | She rowed across three raging lakes
    her spoon dry.                        | with her oar.

She only ever tells what she did, as in "She picked up one of three pennies." The stretching is all
the listeners'.

## Playing

    stet build
    tmp/main              # best at 80 by 24 or more, in 256 colors
    tmp/main --seed 7     # the same lanes each time

| Key | What it does |
|-|-|
| arrows, `hjkl` or `wasd` | Move. Walk into a hedge to cut it, or a goose to strike it |
| Space | Wait a turn |
| `1` to `6`, Backspace | At the inn, tell a thing or take it back |
| Enter | Go on |
| `c` | "Who says so?": trace each thing back to the stroll |
| `q` | Quit |

Nothing moves until she does. Get the `@` to the inn's door, `>>`, and don't end a move on a red
`!`. For the most renown, take the same thing to different listeners on different evenings.

## How sure it is

**Proved**
- A thing's size, number and danger are worked out from its chain, and each link adds one level of
  its teller's kind and none of any other.
- An evening adds one link to each chain whose thing she told about, and leaves the others alone.
  Every link is about the same thing as its chain's fact.
- She tells three different things, one to each listener, all from the record of the walk just made.
- Once the stroll is over, no fact is added, lost or changed. The legend only ever comes after
  exactly five evenings.
- She loses hearts only on a square that was under threat before she moved, and never loses a tool
  in the course of a walk.
- Recording a deed adds at most one to a story's count. It credits her with the tool only if she's
  holding it, and a higher count never brings back a tool that was left out.
- What a listener heard is her account of the event that she told, with the thing as it stood that
  evening, and later evenings don't change it. That the inn and the chain show those same words on
  the screen is only tested.

**Checked each time a lane is laid out:** she can reach the inn and every tool and prize, using only
the tools that she has by then. The check itself is tested, and so is that lanes pass it, for every
form that each thing can take.

**Only tested:** that each deed is recorded when she does it, and once for each thing. A witness
reads that off the map in random tales, and checks her sentences against it. Also that a lane has
what the tale says, that threatened squares are drawn as warnings, that whole games reach the
legend, and the geese, the wording, the screens and the keys.

## The code

| In src/ | What it has |
|-|-|
| things, tavern, tale | Events, an evening's tellings, and the chains that they make |
| lane, layout | The map, and how a tale becomes one |
| walk, goose | The rules of a turn |
| game | The order of the rounds |
| words, legend | Names, sentences and the last page |
| view, walk_view, tavern_view, chain_view, scenery, styles | The screens |
