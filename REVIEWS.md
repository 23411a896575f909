# Reviews

## 2027-01-08, after throwing was added
**No bug found.**

What I tried:
- The built program in a real terminal: the ticket's throws on seed 10, a whole game on seed 7 and
  its printed legend, keys during the quit question, shrinking to 3 by 2 and back, Ctrl-Z, and
  redirected input and output.
- 120 whole games with answers, stray steps and 6,450 throws, drawn at 80 by 24. None panicked, no
  throw stranded her or a tool, and no story, returning tale or legend was cut off.
- Each listener's cry for every form of every thing. They all fit in their seats.
- 300 more games to count falls, and 200 to count refused throws.

### For the owner to decide
These follow from rules or gaps that NOTES.md or README.md names. In the keys, `⏎` is Enter.

1. **`t` seldom works on geese that live in a lake.** She has just found her oar, so it's the tool
   that she'd throw, and she can't choose another. Afloat with such geese about and one in line, the
   throw was refused on 2,786 turns of 3,004. That's the first open question in NOTES.md, and the
   ticket has no such refusal. With `--seed 173`, these keys end with a goose two squares south of
   her, a twig in her hand, and "She might never get it back.":

       ⏎llllllkkklllklllllllllllllljjjjjjllllllllkk231⏎⏎
       lllkllllljjjjjllllllklklkhhhhlllllllllllklllllllllllllllljlllllk4511⏎⏎
       lljjjlkklllklt

2. **She can say that she kept her spoon dry while it lies in the puddle.** With `--seed 24`,
   `⏎lllllllhhhkttt` takes her past the puddle and back, and throws the spoon into it. If she leaves
   it there, the inn still offers "She stepped round a puddle, and kept her spoon dry.", and that
   becomes a fact. It was true when she passed, and NOTES.md says that a throw changes no story.
3. **A few tales take very many tries,** since a fall gives just one heart, and nothing can be saved
   or skipped. The tests' careful player, who fetches every prize and never throws, had no fall in
   217 games of 300. But in three she fell 15, 21 and 28 times on one walk. Each of those had five
   fire-breathing or seven fanged geese that lived in a wood, a forest or a lake. I didn't work out
   how few falls the best play would need.

## 2027-01-08, a second look
**Two small bugs,** both seen in the built program. In the keys, `⏎` is Enter.

1. **The screen says that a thrown tool is "back on this side" when it's on the far side.** With
   `--seed 1494`, these keys throw her shears over a thicket, and then walk into its west face:

       ⏎lllllllllklllljjllllllllllllllllllk534⏎⏎
       lllllllkkklklllklllllllllllllljjjjjjjhhhhhhhjjtl

   It says "She needs her shears, back on this side." They lie four squares east, beyond the
   thicket, and she has to go through her earlier cut to get them. It should name the right side or
   none, as it does for thrown scissors: "She needs her scissors." The oar has the same fault. With
   `--seed 333`, these keys leave her afloat with it ahead of her on the far shore, and the screen
   says "She needs her oar, back on this side.":

       ⏎llllllllllkkkkklllllllllllllllklllljljjjjjl135⏎⏎lllklllllljjlllllltk

2. **Rarely, a prize that has been told for danger has no hazard at all.** With `--seed 954`, stroll
   by `⏎lllllllllllklllllljjjjllllllllllllllkkk`. Take a penny and the apple on each walk, never
   answer the landlady, and tell these:

   | Evening | Big Hob | Tally Meg | Sexton Grimm |
   |-|-|-|-|
   | 1, 2, 4 and 5 | molehill | penny | apple |
   | 3 | puddle | penny | molehill |

   On the last walk, the "bewitched apple" lies in a tunnel, just south of a penny. None of that
   lane's hazards is the apple's, and I stood on its square for 24 turns unhurt. It should have some:
   SPEC.md says that each teller always distorts in the same way, and README.md that a dangerous
   prize has hazards. NOTES.md lets a square be calm where dangers meet, but names only an obstacle
   as able to lose them all. These tellings did it on 14 seeds of 40,000, such as 4723 and 5439.

What I tried:
- 100,000 lanes of random tales, half of them with tries at the landlady, and 200,000 of five tales
  chosen to crowd prizes. I looked for a dangerous thing with no hazard, and for islets or glades
  that make a way over a lake or a thicket without its tool. There was no such way.
- 1,500 games to the end of the first tale, trying a throw of the oar or shears wherever she could,
  and then a step each way. Bug 1 could be had in 39 of them.
- In a real terminal: bad options, the largest seed, `NO_COLOR`, `TERM=dumb` and `vt100`, and about
  700 keys sent in bursts. At 50 by 14, I scrolled the title, the inn and the returning tale, and a
  chain after the quit question, Tab, reopening it and changing its page.

### For the owner to decide
1. **A "thorny hedge" can have no hazard either,** which README.md names and NOTES.md allows. It
   happened on 2 seeds of 40,000, with nine unlucky pennies and three waspy apples.
2. **"That's worth telling." is said twice** when one move makes two stories, though only one story
   is shown. Try `--seed 122` and `⏎lllllll`. It happened in 66 of those 1,500 games.
3. **Backspace does nothing on a terminal that sends it as Ctrl-H,** and no other key takes a
   telling back.
