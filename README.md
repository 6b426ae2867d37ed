# What's a Pineapple Worth?

A haggling puzzle at a floating market. You arrive with ten pineapples and a shopping list. Each trader secretly values every fruit, and all that you ever hear is yes or no. A yes is binding.

Choose a boat, pick fruit for both baskets, and make the offer. The chart crosses off the values that the answer rules out, and its Everyone tab shows where a fruit is cheap and where it's prized. Each offer moves the sun. Fill the list by noon for three stars, by sunset for two, or later for one.

Twelve markets are on the map, and there are 999 in all. `?market=42` is the same puzzle for everyone, so you can send it to a friend. Games are saved in the browser.

    stet run --watch    # serves the page at http://127.0.0.1:8080
    stet test           # runs the tests, some of them in Chromium
    stet prove          # proves the claims
    stet release        # writes the site to site/dist

It's written in Stet, whose pages are experimental. It needs Node 22.15 or later to build, and has only been tried in Chromium.

## The rules that it keeps

These are **proved** of the code in site/src/rules, for every call that returns.

- Fruit moves in whole pieces, no boat has less than none, and the total of each fruit never changes.
- A trader's values never change, and every answer comes from them.
- While the day lasts, a swap of fruit that both sides have is accepted exactly when it leaves the trader no worse off. A yes moves just the two baskets, and a no moves nothing.
- A chart crosses off a value exactly when no set of values that has it fits the answers that the chart is given. A trader's real values are never crossed off. That the chart is given all of their answers is only tested.
- "A sure yes", "a sure no" and the range under each basket hold for everything that's left on the chart. That the range is no wider than it need be is only tested.
- The game is won exactly when your boat holds the whole list.
- If the page says that the list is out of reach, no trades could fill it. The reverse doesn't hold, so you can be stuck without being told.

This is **checked each time that a market is built,** and it's proved that no market gets past the check: you start with ten pineapples and an unfilled list, and the market has a route of accepted trades that fills it.

These are **only tested.**

- Each of the 999 numbers does give a market, whose route leaves two pineapples to spare.
- The number of stars, the percentages, the bars' heights, the ranges in the Everyone tab, and the total overpaid.
- What the page draws and says, its controls, and saving, including from two tabs and with damaged storage.

The number of offers that fit before noon was chosen by judgment, and hasn't been tried on players.

## Where the brief was silent

- Answers only reveal how values compare, so a pineapple counts as 6 for everyone. Each other fruit is a whole number from 1 to 12.
- The chart counts every combination that's left equally. Its percentage isn't a true chance, since traders tend to think little of the fruit that they have heaps of.
- Both baskets need some fruit, and an offer that a trader has refused can't be put to them again.
- The page ends the day when it finds that the list is out of reach. That's the one thing that it tells you during play which doesn't come from the answers.
- There's no undo. You can come back tomorrow to the opening stock and keep your chart, but that earns one star at most.

## The code

- site/src/rules has the game, with no vars or views. Start with boats.stet, chart.stet and visit.stet.
- site/src/progress.stet saves each game as its moves, which are replayed through the rules. So a change to builder.stet or to the search in dead_end.stet can change what saved games mean, and a test watches for that.
- site/src/views has the screens, and site/src/art has the drawings.

The page uses Stet's look, dialogs, tabs and icons. It leaves out extra/data_table, since its lists are a few lines of pictures with nothing to sort or search. It leaves out toasts too, since an answer belongs beside its trader and should stay until the next offer.
