stet 56 sha384:658c0ceddce032c2ec93ad0d6c2df790ca35b82e3f3ce2910de0543e517042ed50e513aa28f6096ac7d51be6bb79e9c1

// The sites that the page may load from or send to. It checks each address against this as it runs (stet doc NEEDS, Pages).
limits site
  may connect to self

  // A puzzle has its answer in it, so a view mustn't make one of its own, or read the game's.
  only site/src/game may use site/src/setter.puzzle_for
  only site/src/hinting, site/src/water may use site/src/game.puzzle

  // Writing a table any other way would leave Undo, the note and the float out of step with it.
  only site/src/moves may use site/src/saving.save_work

ui site/
