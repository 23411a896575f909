import ./samples
import ./tavern { Evening }

test "each fact stands beside what became of it" {
  tale = samples.tale_after([[0, 1, 2], [1, 0, 2], [1, 4, 0], [3, 2, 1], [0, 4, 1]])
  expect broadsheet(tale, 150) == """
    IT GROWS IN THE TELLING

    WHAT HAPPENED                         | THE LEGEND
                                          |
    She splashed through a puddle, and    | She rowed across three choppy gulfs
    got her spoon wet.                    | with her barge sweep.
                                          |
    She was pecked by one cross goose, in | She was mauled by three fanged
    spite of her twig.                    | cart-sized geese, and no quarterstaff
                                          | saved her.
                                          |
    She snipped at a hedge with her       | She snipped at three lashing hedges
    scissors.                             | with her scissors.
                                          |
    She passed a molehill, and kept out   | She strode over a hill, scorning the
    of the mole hole.                     | burrow.
                                          |
    She picked up a penny.                | She picked up five pennies.
                                          |
    She ate an apple.                     | She ate an apple.

    Renown 150. They sing of her three parishes away.
    """
}

test "a penny that's told for number and for danger becomes unlucky pennies" {
  expect broadsheet(samples.tale_after([[0, 4, 1], [0, 1, 4]]), 0)
    .contains("She picked up a penny.                | She picked up three unlucky pennies.")
}

test "the legend has the last story that she told, and the fact stays the first" {
  var tale = samples.tale_after([[1, 0, 2]]), happened = samples.facts
  happened[1].deed = :routed
  var evening = Evening.new(happened)
  for choice in [0, 2, 1] { evening.tell(choice) }
  tale.retell(evening)
  expect broadsheet(tale, 0)
    .contains("She was pecked by one cross goose, in | She vanquished one vicious pony-sized")
}

test reputation {
  79  => "They'll talk of her until closing time."
  80  => "They'll talk of her all winter."
  140 => "They sing of her three parishes away."
  220 => "They've renamed the inn after her."
  320 => "Scholars now doubt that she ever existed."
}
