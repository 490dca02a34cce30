stet 56 sha384:658c0ceddce032c2ec93ad0d6c2df790ca35b82e3f3ce2910de0543e517042ed50e513aa28f6096ac7d51be6bb79e9c1

// The sites that the page may load from or send to. It checks each address against this as it runs (stet doc NEEDS, Pages).
limits site
  may connect to self
  // No other file can ask a rabbit about its genes. Drawing a newborn's luck tells nothing of them.
  only site/src/game, site/src/sellers may use site/src/nature.stet except site/src/nature.founders_luck, site/src/nature.kits_luck, site/src/nature.nursery_warmth
  // Only a game can hold a fair, and it passes none of the breeder's rabbits to the sellers.
  only site/src/game may use site/src/sellers.stet
  only site/src/sellers may use site/src/fairs.stet
  // Neither the book's arithmetic nor the views can call on a game, or read the saved one.
  only site/src/save, site/src/rivals, site/src/hindsight may use site/src/game.stet
  only site/src/session may use Storage, site/src/save.stet
  // Nor can they play a season out to learn its truths, or read the genes from a game's JSON.
  only site/src/game, site/src/fairs may use site/src/births.stet
  only site/src/judging may use site/src/rivals.Rival.play
  only site/src/save, site/src/judging may use site/src/hindsight.of, site/src/judging.exhibits
  only site/src/save may use json.encode
  // Each stream of luck is numbered in one place, so that no two collide.
  only site/src/streams may use random.stream
  // Every message is kept clear of the pairs, and goes with its week.
  only site/src/messages may use widgets/toasts.show, widgets/toasts.show_with_button

ui site/
