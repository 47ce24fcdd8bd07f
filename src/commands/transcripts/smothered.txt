Get the word to the pot. Type a turn on a line, as in "eat K L, tell B".
  eat K    K takes a spoon and holds back the porridge, but can't speak until they swallow
  tell B   pass the word to a neighbour, or to the pot, and end the turn
  wait     end the turn without passing the word
  hint     ask the solver for this turn's moves
  best     ask how many can still be saved, and how
  solve    let the solver finish the game
  undo     take back this turn's orders, or the last turn
  map      show the village again
  help     show this list
  quit     stop here
B3 is villager B, who chews for 3 turns. * has the word, ( ) a full mouth, ~~~~ is porridge.

The pot boils over! Only Old Agnes knows the word.
Par is 14 of 23 villagers saved.

   *A2 ------ B2 ------ C3 ------ D3        E2 ------ F3
    |         |         |         |      /  |         |
    |         |         |         |   /     |         |
    G2 ------ H2        I3        J3 ------ K2 ------ L2
    |         |         |         |         |         |
    |         |         |         |         |         |
    M4        N3 ------ O4 ------ P2 ------ Q2 ----- POT
    |      /            |  \      |         |         |
    |   /               |     \   |         |         |
    S2 ------ T3 ------ U4 ------ V3 ------ W4 ------ X3

Old Agnes can tell: B G
Buried this turn unless they eat: L Q X
Free spoons: 2
Turn 1: Lutz and Quinn tuck in. Old Agnes tells Bram.

    A2 ----- *B2 ------ C3 ------ D3        E2 ------ F3
    |         |         |         |      /  |         |
    |         |         |         |   /     |         |
    G2 ------ H2        I3        J3 ------ K2 ----- (L2)
    |         |         |         |         |         |
    |         |         |         |         |         |
    M4        N3 ------ O4 ------ P2 ----- (Q2) ---- POT
    |      /            |  \      |         |
    |   /               |     \   |         |
    S2 ------ T3 ------ U4 ------ V3 ------ W4 ----- ~~~~

Bram can tell: A C H
Chewing: L for 1 turn, Q for 1 turn
Buried this turn unless they eat: W
Free spoons: 0
Turn 2: Bram tells Cleo.

    A2 ------ B2 ----- *C3 ------ D3        E2 ------ F3
    |         |         |         |      /  |         |
    |         |         |         |   /     |         |
    G2 ------ H2        I3        J3 ------ K2 ------ L2
    |         |         |         |         |         |
    |         |         |         |         |         |
    M4        N3 ------ O4 ------ P2 ------ Q2 ----- POT
    |      /            |  \      |         |
    |   /               |     \   |         |
    S2 ------ T3 ------ U4 ------ V3 ----- ~~~~      ~~~~

Cleo can tell: B D I
Buried this turn unless they eat: L Q V
Free spoons: 2
Turn 3: Lutz tucks in. Cleo tells Dirk.

    A2 ------ B2 ------ C3 ----- *D3        E2 ------ F3
    |         |         |         |      /  |         |
    |         |         |         |   /     |         |
    G2 ------ H2        I3        J3 ------ K2 ----- (L2)
    |         |         |         |         |         |
    |         |         |         |         |         |
    M4        N3 ------ O4 ------ P2 ----- ~~~~      POT
    |      /            |  \      |
    |   /               |     \   |
    S2 ------ T3 ------ U4 ----- ~~~~      ~~~~      ~~~~

Dirk can tell: C J
Chewing: L for 1 turn
Buried this turn unless they eat: K O P U
Free spoons: 1
Turn 4: Klara tucks in. Dirk tells Jakob.

    A2 ------ B2 ------ C3 ------ D3        E2 ------ F3
    |         |         |         |      /  |         |
    |         |         |         |   /     |         |
    G2 ------ H2        I3       *J3 ----- (K2) ----- L2
    |         |         |         |         |         |
    |         |         |         |         |         |
    M4        N3 ----- ~~~~      ~~~~      ~~~~      POT
    |      /
    |   /
    S2 ------ T3 ----- ~~~~      ~~~~      ~~~~      ~~~~

Jakob can tell: D E K
Chewing: K for 1 turn
Buried this turn unless they eat: I J L N T
Free spoons: 1
Turn 5: Lutz tucks in. Jakob tells Klara.

    A2 ------ B2 ------ C3 ------ D3        E2 ------ F3
    |         |         |         |      /  |         |
    |         |         |         |   /     |         |
    G2 ------ H2       ~~~~      ~~~~ ---- *K2 ----- (L2)
    |         |                             |         |
    |         |                             |         |
    M4       ~~~~      ~~~~      ~~~~      ~~~~      POT
    |      /
    |   /
    S2 ----- ~~~~      ~~~~      ~~~~      ~~~~      ~~~~

Klara can tell: E L
Chewing: L for 1 turn
Buried this turn unless they eat: C D E H K S
Free spoons: 1
Turn 6: Klara tells Lutz.

    A2 ------ B2 ----- ~~~~      ~~~~      ~~~~ ----- F3
    |         |                                       |
    |         |                                       |
    G2 ----- ~~~~      ~~~~      ~~~~      ~~~~ ---- *L2
    |                                                 |
    |                                                 |
    M4       ~~~~      ~~~~      ~~~~      ~~~~      POT
    |
    |
   ~~~~      ~~~~      ~~~~      ~~~~      ~~~~      ~~~~

Lutz can tell: F pot
Buried this turn unless they eat: B F G L M
Free spoons: 2
Turn 7: Lutz tucks in. Lutz has the word, and a mouthful.

    A2 ----- ~~~~      ~~~~      ~~~~      ~~~~      ~~~~
    |                                                 |
    |                                                 |
   ~~~~      ~~~~      ~~~~      ~~~~      ~~~~ --- *(L2)
                                                      |
                                                      |
   ~~~~      ~~~~      ~~~~      ~~~~      ~~~~      POT


   ~~~~      ~~~~      ~~~~      ~~~~      ~~~~      ~~~~

Lutz has the word, but can't speak.
Chewing: L for 1 turn
Buried this turn unless they eat: A
Free spoons: 1
Turn 8: Lutz swallows at last.

   ~~~~      ~~~~      ~~~~      ~~~~      ~~~~      ~~~~
                                                      |
                                                      |
   ~~~~      ~~~~      ~~~~      ~~~~      ~~~~ ---- *L2
                                                      |
                                                      |
   ~~~~      ~~~~      ~~~~      ~~~~      ~~~~      POT


   ~~~~      ~~~~      ~~~~      ~~~~      ~~~~      ~~~~

Lutz can tell: pot
Buried this turn unless they eat: L
Free spoons: 2
Turn 9: Lutz waits.

   ~~~~      ~~~~      ~~~~      ~~~~      ~~~~      ~~~~


   ~~~~      ~~~~      ~~~~      ~~~~      ~~~~      ~~*~


   ~~~~      ~~~~      ~~~~      ~~~~      ~~~~      POT


   ~~~~      ~~~~      ~~~~      ~~~~      ~~~~      ~~~~

The porridge swallows Lutz, word and all. You lose.
Rescue was last possible in panel 8. Turn 9 could have been: tell pot
Type undo to take back a turn, or quit.
