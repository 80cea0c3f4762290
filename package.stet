stet 56 sha384:658c0ceddce032c2ec93ad0d6c2df790ca35b82e3f3ce2910de0543e517042ed50e513aa28f6096ac7d51be6bb79e9c1

// The sites that the page may load from or send to. It checks each address against this as it runs (stet doc NEEDS, Pages).
limits site
  may connect to self

  // What's saved includes the enthusiasms, so no view may read it.
  only site/src/referee may use Storage

  // These are all that the referee offers. Each has claims, which anything new would need too.
  only site/src/referee may use site/src/referee.stet except site/src/referee.seen, site/src/referee.snapshot, site/src/referee.refusal_of, site/src/referee.say, site/src/referee.leave, site/src/referee.meet_someone_new, site/src/referee.switch_to, site/src/referee.ask_waiter, site/src/referee.move_on, site/src/referee.pick, site/src/referee.hand_in, site/src/referee.best, site/src/referee.shows_new_best

ui site/
