stet 55 sha384:26ddffcae810c9e652173bd82c143449b901fbec22662ef3d37be99e9c436ea6b13803723d2f2c6d0cbd96cded67af8a

// All that this program may access. If its code needs more, stet check says what to add.
limits src/main.stet
  may read $--mark
  may edit $1
  // The sheet can't reach the solver by any of these ways, so it can't give the answer away.
  only src/puzzles, src/maker, src/arrivals may use src/delivery.quickest
  only src/marking, src/key_notes may use src/arrivals.stet
  only src/maker, src/key_notes may use src/decoys.stet
  only src/maker may use src/puzzles.Puzzle.new
  only src/main may use src/maker.stet
