Get the word to the pot. Type a turn on a line, as in "eat K L, tell B".
  eat K    K takes a spoon and holds back the porridge, but can't speak until they swallow
  tell B   pass the word to a neighbour, or to the pot, and end the turn
  wait     end the turn without passing the word
  hint     ask the solver for this turn's moves
  best     ask how many can still be saved, and how
  solve    let the solver finish the game
  undo     take back this turn's orders, or the last turn
  map      show the village again
  help     show this list
  quit     stop here
B3 is villager B, who chews for 3 turns. * has the word, ( ) a full mouth, ~~~~ is porridge.

The pot boils over! Only Old Agnes knows the word.
Par is 14 of 23 villagers saved.

   *A2 ------ B2 ------ C3 ------ D3        E2 ------ F3
    |         |         |         |      /  |         |
    |         |         |         |   /     |         |
    G2 ------ H2        I3        J3 ------ K2 ------ L2
    |         |         |         |         |         |
    |         |         |         |         |         |
    M4        N3 ------ O4 ------ P2 ------ Q2 ----- POT
    |      /            |  \      |         |         |
    |   /               |     \   |         |         |
    S2 ------ T3 ------ U4 ------ V3 ------ W4 ------ X3

Old Agnes can tell: B G
Buried this turn unless they eat: L Q X
Free spoons: 2
Get the word to the pot. Type a turn on a line, as in "eat K L, tell B".
  eat K    K takes a spoon and holds back the porridge, but can't speak until they swallow
  tell B   pass the word to a neighbour, or to the pot, and end the turn
  wait     end the turn without passing the word
  hint     ask the solver for this turn's moves
  best     ask how many can still be saved, and how
  solve    let the solver finish the game
  undo     take back this turn's orders, or the last turn
  map      show the village again
  help     show this list
  quit     stop here
B3 is villager B, who chews for 3 turns. * has the word, ( ) a full mouth, ~~~~ is porridge.
Turn 1: Lutz and Quinn tuck in. Old Agnes tells Bram.

    A2 ----- *B2 ------ C3 ------ D3        E2 ------ F3
    |         |         |         |      /  |         |
    |         |         |         |   /     |         |
    G2 ------ H2        I3        J3 ------ K2 ----- (L2)
    |         |         |         |         |         |
    |         |         |         |         |         |
    M4        N3 ------ O4 ------ P2 ----- (Q2) ---- POT
    |      /            |  \      |         |
    |   /               |     \   |         |
    S2 ------ T3 ------ U4 ------ V3 ------ W4 ----- ~~~~

Bram can tell: A C H
Chewing: L for 1 turn, Q for 1 turn
Buried this turn unless they eat: W
Free spoons: 0
Turn 2: Bram tells Cleo.

    A2 ------ B2 ----- *C3 ------ D3        E2 ------ F3
    |         |         |         |      /  |         |
    |         |         |         |   /     |         |
    G2 ------ H2        I3        J3 ------ K2 ------ L2
    |         |         |         |         |         |
    |         |         |         |         |         |
    M4        N3 ------ O4 ------ P2 ------ Q2 ----- POT
    |      /            |  \      |         |
    |   /               |     \   |         |
    S2 ------ T3 ------ U4 ------ V3 ----- ~~~~      ~~~~

Cleo can tell: B D I
Buried this turn unless they eat: L Q V
Free spoons: 2
Turn 3: Quinn and Veit tuck in. Cleo tells Dirk.

    A2 ------ B2 ------ C3 ----- *D3        E2 ------ F3
    |         |         |         |      /  |         |
    |         |         |         |   /     |         |
    G2 ------ H2        I3        J3 ------ K2 ----- ~~~~
    |         |         |         |         |
    |         |         |         |         |
    M4        N3 ------ O4 ------ P2 ----- (Q2) ---- POT
    |      /            |  \      |         |
    |   /               |     \   |         |
    S2 ------ T3 ------ U4 ----- (V3) ---- ~~~~      ~~~~

Dirk can tell: C J
Chewing: Q for 1 turn, V for 2 turns
Buried this turn unless they eat: F K
Free spoons: 0
Turn 4: Dirk tells Jakob.

    A2 ------ B2 ------ C3 ------ D3        E2 ----- ~~~~
    |         |         |         |      /  |
    |         |         |         |   /     |
    G2 ------ H2        I3       *J3 ----- ~~~~      ~~~~
    |         |         |         |         |
    |         |         |         |         |
    M4        N3 ------ O4 ------ P2 ------ Q2 ----- POT
    |      /            |  \      |         |
    |   /               |     \   |         |
    S2 ------ T3 ------ U4 ----- (V3) ---- ~~~~      ~~~~

Jakob can tell: D E P
Chewing: V for 1 turn
Buried this turn unless they eat: E J Q
Free spoons: 1
Turn 5: Quinn tucks in. Jakob tells Piet.

    A2 ------ B2 ------ C3 ------ D3       ~~~~      ~~~~
    |         |         |         |
    |         |         |         |
    G2 ------ H2        I3       ~~~~      ~~~~      ~~~~
    |         |         |         |         |
    |         |         |         |         |
    M4        N3 ------ O4 ----- *P2 ----- (Q2) ---- POT
    |      /            |  \      |         |
    |   /               |     \   |         |
    S2 ------ T3 ------ U4 ------ V3 ----- ~~~~      ~~~~

Piet can tell: O Q V
Chewing: Q for 1 turn
Buried this turn unless they eat: D P V
Free spoons: 1
Turn 6: Dirk tucks in. Piet tells Quinn.

    A2 ------ B2 ------ C3 ----- (D3)      ~~~~      ~~~~
    |         |         |         |
    |         |         |         |
    G2 ------ H2        I3       ~~~~      ~~~~      ~~~~
    |         |         |                   |
    |         |         |                   |
    M4        N3 ------ O4 ----- ~~~~ ---- *Q2 ----- POT
    |      /            |  \                |
    |   /               |     \             |
    S2 ------ T3 ------ U4 ----- ~~~~      ~~~~      ~~~~

Quinn can tell: pot
Chewing: D for 2 turns
Buried this turn unless they eat: O Q U
Free spoons: 1
Turn 7: Quinn tells the pot.

    A2 ------ B2 ------ C3 ----- (D3)      ~~~~      ~~~~
    |         |         |         |
    |         |         |         |
    G2 ------ H2        I3       ~~~~      ~~~~      ~~~~
    |         |         |                   |
    |         |         |                   |
    M4        N3 ------ O4 ----- ~~~~ ----- Q2 ----- *POT
    |      /            |  \                |
    |   /               |     \             |
    S2 ------ T3 ------ U4 ----- ~~~~      ~~~~      ~~~~

The pot stops. Nobody wants supper. You win!
You saved 14. That's par!
