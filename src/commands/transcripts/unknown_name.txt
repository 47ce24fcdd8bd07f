Get the word to the pot. Type a turn on a line, as in "eat K L, tell B".
  eat K    K takes a spoon and holds back the porridge, but can't speak until they swallow
  tell B   pass the word to a neighbour, or to the pot, and end the turn
  wait     end the turn without passing the word
  hint     ask the solver for this turn's moves
  best     ask how many can still be saved, and how
  solve    let the solver finish the game
  undo     take back this turn's orders, or the last turn
  map      show the village again
  help     show this list
  quit     stop here
B3 is villager B, who chews for 3 turns. * has the word, ( ) a full mouth, ~~~~ is porridge.

The pot boils over! Only Old Agnes knows the word.
Par is 14 of 23 villagers saved.

   *A2 ------ B2 ------ C3 ------ D3        E2 ------ F3
    |         |         |         |      /  |         |
    |         |         |         |   /     |         |
    G2 ------ H2        I3        J3 ------ K2 ------ L2
    |         |         |         |         |         |
    |         |         |         |         |         |
    M4        N3 ------ O4 ------ P2 ------ Q2 ----- POT
    |      /            |  \      |         |         |
    |   /               |     \   |         |         |
    S2 ------ T3 ------ U4 ------ V3 ------ W4 ------ X3

Old Agnes can tell: B G
Buried this turn unless they eat: L Q X
Free spoons: 2

   *A2 ------ B2 ------ C3 ------ D3        E2 ------ F3
    |         |         |         |      /  |         |
    |         |         |         |   /     |         |
    G2 ------ H2        I3        J3 ------ K2 ----- (L2)
    |         |         |         |         |         |
    |         |         |         |         |         |
    M4        N3 ------ O4 ------ P2 ------ Q2 ----- POT
    |      /            |  \      |         |         |
    |   /               |     \   |         |         |
    S2 ------ T3 ------ U4 ------ V3 ------ W4 ------ X3

Old Agnes can tell: B G
Chewing: L for 2 turns
Buried this turn unless they eat: Q X
Free spoons: 1
Nobody here is called rosa.
