# Notes

## Open questions
- **How many may eat at once?** The spec sets no limit. With none, everyone around the pot eats
  for ever, and every village is won without a thought. So a village has two spoons, and an eater
  keeps one until they swallow.
- **Where does the word have to go?** The spec only says that it stops the pot. Here the pot stands
  on a corner of its own, and one of its neighbours has to say the word to it.

## What must always hold
1. A villager can speak exactly when their mouth is empty and their house is unburied.
2. Each turn the word passes to at most one neighbour, and the porridge spreads one street farther,
   except to a corner where someone is eating.
3. Every seeded village can be won.
4. No village can be won without eating.
5. The solver plays by my rules. What it suggests wins when I type it, and when it says that there
   is no rescue, there is none.
6. After a loss, the marked panel is the last one from which I could still have won.
7. The same seed and the same moves give the same village and the same comic.
