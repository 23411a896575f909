# Reviews

## 2027-01-08, after throwing was added
**No bug found.**

What I tried:
- The built program in a real terminal: the ticket's throws on seed 10, a whole game on seed 7 and
  its printed legend, keys during the quit question, shrinking to 3 by 2 and back, Ctrl-Z, and
  redirected input and output.
- 120 whole games with answers, stray steps and 6,450 throws, drawn at 80 by 24. None panicked, no
  throw stranded her or a tool, and no story, returning tale or legend was cut off.
- Each listener's cry for every form of every thing. They all fit in their seats.
- 300 more games to count falls, and 200 to count refused throws.

### For the owner to decide
These follow from rules or gaps that NOTES.md or README.md names. In the keys, `⏎` is Enter.

1. **`t` seldom works on geese that live in a lake.** She has just found her oar, so it's the tool
   that she'd throw, and she can't choose another. Afloat with such geese about and one in line, the
   throw was refused on 2,786 turns of 3,004. That's the first open question in NOTES.md, and the
   ticket has no such refusal. With `--seed 173`, these keys end with a goose two squares south of
   her, a twig in her hand, and "She might never get it back.":

       ⏎llllllkkklllklllllllllllllljjjjjjllllllllkk231⏎⏎
       lllkllllljjjjjllllllklklkhhhhlllllllllllklllllllllllllllljlllllk4511⏎⏎
       lljjjlkklllklt

2. **She can say that she kept her spoon dry while it lies in the puddle.** With `--seed 24`,
   `⏎lllllllhhhkttt` takes her past the puddle and back, and throws the spoon into it. If she leaves
   it there, the inn still offers "She stepped round a puddle, and kept her spoon dry.", and that
   becomes a fact. It was true when she passed, and NOTES.md says that a throw changes no story.
3. **A few tales take very many tries,** since a fall gives just one heart, and nothing can be saved
   or skipped. The tests' careful player, who fetches every prize and never throws, had no fall in
   217 games of 300. But in three she fell 15, 21 and 28 times on one walk. Each of those had five
   fire-breathing or seven fanged geese that lived in a wood, a forest or a lake. I didn't work out
   how few falls the best play would need.
