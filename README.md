# What's a Pineapple Worth?

This is a haggling puzzle that runs in a browser. You arrive at a floating market with ten pineapples and a shopping list. Each trader secretly values every fruit, and answers your offers with only a yes or a no. A yes is binding, so a generous experiment is expensive. The game is to narrow down each trader's values on a chart, and find the chain of swaps that fills your list.

## Run it

The page is written in Stet, whose pages are experimental. Building it needs Node 22.15 or later.

    stet run --watch    # serves the page at http://127.0.0.1:8080
    stet test           # runs the tests, some of them in Chromium
    stet prove          # proves the claims
    stet release        # writes the site to site/dist

## Win market 1

Open http://127.0.0.1:8080/?market=1. Your list is 4 pineapples, 3 coconuts and 10 limes. To make an offer, click a boat, pick fruit under "You give" and "You get", and press "Make the offer".

1. Offer Arun 1 pineapple for 3 coconuts. He says no, which costs you no fruit. A pineapple counts as 6, so his chart crosses off 1 and 2 for a coconut.
2. Offer Arun 4 pineapples for 8 coconuts. He says yes, and the chart shows that a coconut is worth just 3 to him.
3. Offer Mali 5 coconuts for 10 limes. She prizes coconuts, so she says yes, and your list is full.

You win three stars, and the page says "It took you 3 offers, and you overpaid by 1 2/3 pineapples in all." Mali would have given you 12 limes.

This command plays the same game without a window, and prints that sentence and the last screen:

```sh
stet eval site/src/app.stet <<'END'
tab = open_tab("/?market=1"); offer(tab, "Arun", "1 pineapple", "3 coconuts"); offer(tab, "Arun", "4 pineapples", "8 coconuts"); offer(tab, "Mali", "5 coconuts", "10 limes"); tab.texts(css(".summary"))
END
```

## The rules

### What must always hold

1. Fruit is traded in whole pieces, and is never created or lost.
2. A trader's values never change, and every answer comes from them.
3. The chart crosses off only the values that a trader's answers contradict.
4. Every market has a route of accepted trades that fills its list.
5. Until you win or give up, play tells you about the values only through the answers, and through a dead end if the page declares one.
6. Planning is free, and tells no secrets. It never moves fruit or the sun, or changes a real chart. All that it shows comes from the boats, the list and the answers so far.
7. A plan that's called sure, and fills the list, wins when its steps are offered in order, with the stars that it showed.
8. No press offers a swap that you're in the middle of changing.
9. The receipt has exactly today's accepted trades. Applied in order to your ten pineapples, they give what's in your boat.
10. No amount on the receipt is ever wrong, and the amounts add up to its total.
11. A move that the page shows is either saved, or the page is saying that it isn't.
12. Work that one tab couldn't save never replaces work that another tab did save.

### Markets

There are 999 markets, and an address such as `?market=42` gives everyone the same puzzle. With no market in its address, the page opens at the last one where you made a move.

The map shows the first twelve. Under its river is a link to each later market that has a game or a plan, even a damaged one, lowest first. Only a market that you've won has stars lit. One that you only opened, or wiped and haven't played since, isn't listed.

### Trading

Answers only reveal how values compare, so a pineapple counts as 6 for everyone. Each other fruit is worth a whole number from 1 to 12. A trader accepts exactly the swaps that leave them no worse off. A yes moves the two baskets, with no undo, and a no moves nothing.

Both baskets need some fruit, and a trader can't be asked again for an offer that they've refused. An answer shows by its trader until the next offer. In a window that's at least 320 pixels wide, it covers no boat's label.

### The chart and the scales

A trader's chart holds every combination of values that fits their answers, and counts each one equally. Its Everyone tab shows where a fruit is cheap and where it's prized.

An offer is a sure yes if every combination accepts it, and a sure no if none does. Otherwise you see the percentage that accepts. As "How to play" says, that's only a count, and not the trader's real chance of saying yes, since traders tend to think little of the fruit that they have heaps of.

The range under a basket runs from the least that it could be worth to the most. The scales settle on level, your side or the trader's only if every combination agrees. If the chart allows both even and more, but never less, they waver between level and your side. Otherwise they waver both ways. If you've asked for less motion, a question mark replaces the wavering.

### Days and stars

Each offer moves the sun. You win as soon as your boat holds the whole list, and earn three stars by noon, two by sunset, or one after that. Winning or giving up reveals the traders' values and the route.

The page ends the day if it finds a dead end, where no trades could fill the list. After a dead end, giving up or "Start over", you can come back tomorrow. That restores the opening stock and keeps your chart, but a win then earns just one star.

"Play it afresh" asks first, and then wipes the stars, chart and plan of a market that you've won. You can then earn three stars there, even though you've seen its answer.

### Plans

Switch the baskets to "Plan" to try out a chain of up to 12 steps. A step is one swap with one trader, with fruit in both baskets. You can change, remove and reorder steps, and the page never trims one to fit. Going back to "Real offer" empties the baskets. A plan lasts through a new day, and is put away while the day is over.

Each step is judged as if the earlier ones had been accepted, by what the boats would then hold and by its trader's chart, narrowed by their earlier steps. The chart fades the part of each bar that would refuse an earlier step. Steps after the list would be full aren't needed, and count for nothing.

A step is blocked if it's a sure no, or needs fruit that wouldn't be there, in which case it says only what's lacking. Later steps aren't judged, but you can still add and change them. Their shelves go by as much of each earlier basket as would be there, and their scales and chart go by the steps before the block.

Unless it's empty or blocked, a plan's summary gives what the list would still lack, or else the stars, counting today's offers and one for each needed step. It's called sure if every needed step is a sure yes. Otherwise its percentage is the steps' exact shares multiplied, rounded once with halves up, and kept from 1 to 99. While you plan, a line under the baskets repeats the summary, or says where the plan is blocked, on any size of screen.

"Offer step 1" makes one ordinary offer for each press or double click, unless that step is blocked. While you're changing that step, it leaves the baskets alone, and says to save or cancel first. A yes to exactly the first step takes it off the plan, however it was offered, and no other answer changes the plan.

### The receipt

The screen that ends the day has a receipt under its buttons. It numbers today's trades, oldest first, with the trader and both baskets, or says that there were none.

Each line says how much more your basket was worth to its trader than theirs, as an exact fraction of a pineapple, or else reads "even". The total is at the foot. The costliest trade is named in words. In a tie it's the earliest, and if all were even there's none. At a dead end, all of that is held back until you press "Show the answer", since it would give the values away.

### Saving

The browser saves each game as its moves, and the page works out the boats, charts and receipt from those. All the games are in one text, the journal, and each plan has a text of its own. Every tab shows the same games and plans. A move or a wipe does nothing if another tab has changed the game since you saw it.

**If storage is full,** you can still play. A tab holds its unsaved work until it's closed or reloaded. Here, a wipe counts as a move.

- While any move is unsaved, a warning stays at the top of the window in every market, and can't be dismissed. Once there's room, the tab's next move saves all of its unsaved moves, and keeps what other tabs have saved meanwhile. Planning saves no moves.
- An unsaved plan warns only in its own market, and is tried again at the next move or change there.
- If another tab saves a game or a plan that this tab has unsaved work on, the saved one wins, even if the two are the same. This tab drops that work for good, even a win, and keeps the rest. In every market it says what it dropped and where, until you move or plan there, or reload.

**If something can't be read,** the page warns of it.

- A damaged game costs only its own market, whichever release saved it. That market starts afresh, and warns until your next move there. The game's text stays in the journal for good, under `damage`.
- If a game's number can't be read, that game is lost, and every market shows a general warning until your next move. If two games have one number, both are lost in the same way, and their market shows its own warning too.
- If the journal is no longer JSON with a list of games, as when it's been cut short, no game is read and the general warning shows. Your next move copies its text to "pineapple-journal.unread", unless it's the first release's, which stays where it is. The first release's copy never stands in for a damaged journal, since it may have games that you've wiped.
- A plan is dropped if its text isn't a plan, or names a trader or more of a fruit than its market has. That costs no game and no other plan. Its market warns until you next plan or move there, and then its text is gone.

## Limits

- The page can miss a dead end. In market 1, giving Mali 9 pineapples for 1 lime leaves no way to win, and the day goes on. "How to play" warns everyone of that in the same words, and says that "Start over" is the way out.
- "Clear the plan" doesn't ask first.
- The plain address resumes your last market without naming it, so it isn't a link to share. After a crash it may resume an earlier one, though the moves in both are kept.
- If two tabs move at the same instant, one move can be lost with no warning.
- A game and its plan are two writes. If storage refuses only the game's, a reload takes back a yes without bringing back its step.
- Damage that still reads as a game or a plan isn't noticed, such as a changed count, a misspelled name for a basket, or a number that's become that of an unplayed market. It goes through the rules like any other game or plan.
- In a dark high-contrast theme, the ranges under the scales are hard to read, and the chart's legend loses its colors.
- With text at 150%, the screen that ends market 12 scrolls sideways at 390 pixels wide.
- The page has only been tried in Chromium, and the number of offers before noon hasn't been tried on players.

## What's proved

These are proved of the code in site/src/rules, for any market and any list of moves. The numbered rules are those that [must always hold](#what-must-always-hold).

- **Markets.** A market can't be played unless it starts with ten pineapples and an unfilled list, and its route fills the list. So rule 4 is checked each time that a market is built.
- **Trading.** Rules 1 and 2 hold, and no boat has less than none. A saved game's moves are replayed in order. Each has just one outcome, which `follows` in visit.stet writes out, including which swaps are accepted and what a new day restores. Your fruit is what you came with, changed by today's yeses. Picking a fruit leaves the others alone, and fitting the baskets to the boats adds no piece.
- **The chart.** Every answer stays in the log. A chart has each combination that fits its own trader's answers, once, so rule 3 holds and the real values stay on it. The crosses, ranges, sure answers and scales are exact. A percentage is from 1 to 99, and less than a point from the truth.
- **Days and stars.** You've won exactly when you hold the list, and no later move changes that. A declared dead end is real. A win earns the stars for its day and hour, so giving up leaves at most one. The map gives stars to just the markets that are won.
- **Secrets.** The values and route are given out exactly when you've won or given up. Rule 5 holds: two markets with the same stock and list look the same after the same moves, until an answer differs or just one declares a dead end. The stock and list themselves do hint at the values.
- **Plans.** A plan has at most 12 steps, each with fruit in both baskets. Adding, changing, removing or moving one leaves the others as they were, and in order. The only answer that changes a plan is a yes to its first step. Each step is judged exactly as `is_verdict` in verdict.stet says, and the charts stay the real ones. A summary gives just what the list would lack or the stars, and is sure exactly when every needed step is. A plan's percentage is the rounded share of the traders' combinations that accept every needed step. Rule 7 holds, and no dead end can cut it short.
- **The receipt.** Rules 9 and 10 hold, on the scale where a pineapple is 6. Each trade can be paid from what the earlier ones left. There are amounts exactly when you've won or given up, none is negative, and their total is what the traders have gained. The right trade is called the costliest.
- **Saving.** A move is added to the end of its game, and only a won game can be wiped. Neither touches another market, or a game that has changed since it was named. A journal that has games reads back as it was written. The list off the map has each market with moves, a damaged game or a plan, once and in order.
- **Full storage.** Unsaved work is shown only while what it grew from is still what's saved. Wherever a tab shows anything but what's saved, that market is marked. A clash drops and marks just its own market's work, and the other markets' saved games are kept.
- **Damage.** Once a journal is split into games, each market gets its own exactly if that can be read and no other has its number. Just the markets that have lost a game are marked, never one that has a game, and every lost text is kept. A move or a wipe leaves those texts and the other markets' marks alone.

Two proofs are about the page itself, and assume that it behaves as Stet's model of pages says. "Play it afresh" wipes a game only after a yes in a dialog, and the function that saves a plan writes only under a plan's key.

The compiler checks that the page writes to storage only to record a move, wipe a game or change a plan. By the lines in package.stet, it also checks that no view can build a market, replay moves or read their secrets. Of a game in play, a view gets just a `Sight`, which has the list, the boats, the answers so far and the day. A plan is judged from that and its steps alone, so it tells no secrets. A receipt is made from that and the solution, once it's been given out.

## What's only tested

No proof says that the rules finish without a panic, that the page passes them the right trader, baskets and steps and draws what they answer, or that games and plans get to storage and back. Those are only tested, and so are these.

- **Markets.** Each of the 999 numbers gives a market, whose route leaves two pineapples to spare.
- **Trading.** The page gives the right reason when an offer can't be made. No answer covers a label.
- **The chart.** A trader's answers are listed in order.
- **Days and stars.** Noon comes after the right number of offers, and the map lights the right number of stars.
- **Plans.** A plan's percentage equals its steps' shares multiplied. A change is the one that you asked for, and clearing empties the plan. The shelves, scales and chart suit the step that's being picked. The button offers the steps in turn, and keeps rule 8. The rest of planning never writes to a game, which rule 6 needs.
- **The receipt.** The amounts are written as the right fractions of a pineapple.
- **Saving.** The page names the game that you saw, and saving a move never wipes one. The list off the map starts after market 12, and finds the markets that have plans. Games outlast a crash, and those that the first release saved still open.
- **Full storage.** The page reads storage before it saves, warns of the marks, and clears them at the right times, which rules 11 and 12 need. Two tabs are played against a model, with storage full at random.
- **Damage.** The journal's text is split and put together rightly, a damaged game's number is found, and a damaged plan is told from a sound one.

## The code

Everything is in site/src, and most tests are beside the file that they test.

- rules/ has the game and its proofs, with no vars or views. Start with boats.stet, chart.stet and visit.stet. The proofs about whole games are in game.stet, secrecy.stet, sure_plan.stet and true_receipt.stet.
- open_market.stet chooses the market and replays its game. progress.stet records moves and wipes, and plans.stet has the open market's plan.
- saving.stet keeps games and plans, saved or not, and stores/ reads and writes them. Full storage is tested in full_storage.tests, and against a model in full_storage_model.tests.
- views/ has the screens. market_day.stet lays them out, and baskets.stet runs the two baskets. art/ has the drawings.
- helpers.tests has the steps that the page's tests share, and rules/helpers.tests has a market that's small enough to work out by hand.

Saved moves are replayed through the rules, so a change to builder.stet or to the search in dead_end.stet can change what a saved game means. Their tests hold fingerprints to catch that. One covers every part of all 999 markets. The other covers the search, but only after overpaying at a stop on the route.

The page uses Stet's look, dialogs, tabs and icons, extra/sortable for a plan's steps, and a loop's `row_height` for the list under the river. It leaves out extra/data_table, since its lists and the receipt have a fixed order, with nothing to sort or search. It leaves out toasts, since an answer belongs beside its trader, and a warning has to stay for as long as it's true. "Real offer" and "Plan" are segmented buttons and not tabs, since both use the same baskets.
