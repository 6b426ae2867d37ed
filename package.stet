stet 56 sha384:658c0ceddce032c2ec93ad0d6c2df790ca35b82e3f3ce2910de0543e517042ed50e513aa28f6096ac7d51be6bb79e9c1

// The sites that the page may load from or send to. It checks each address against this as it runs (stet doc NEEDS, Pages).
limits site
  may connect to self

  // A market and a visit hold the traders' values and the route, so no view may get hold of one.
  only site/src/rules/, site/src/open_market may use site/src/rules/builder.build, site/src/rules/visit.stet
  only site/src/rules/ may use site/src/rules/market.Market.checked

  // Nor may a view try out moves on a journal of its own.
  only site/src/open_market, site/src/progress, site/src/saving, site/src/stores/ may use site/src/rules/journal.stet
  only site/src/open_market, site/src/progress may use site/src/saving.journal
  only site/src/progress may use site/src/saving.begin_move, site/src/saving.save_game
  only site/src/saving may use site/src/stores/

ui site/
