stet 56 sha384:658c0ceddce032c2ec93ad0d6c2df790ca35b82e3f3ce2910de0543e517042ed50e513aa28f6096ac7d51be6bb79e9c1

// The sites that the page may load from or send to. It checks each address against this as it runs (stet doc NEEDS, Pages).
limits site
  may connect to self

  // A choice made with nobody in sight would give a hint away, so only a fork may ask for one, and
  // only the festival may bring someone to a fork.
  only site/src/rules/forks may use site/src/rules/hints.Hint.choose
  only site/src/rules/festival may use site/src/rules/forks.Fork.pass

  // A hint could be worked out from the luck that went into it.
  only site/src/rules/hints may use site/src/rules/luck.Luck.hint_draw

ui site/
