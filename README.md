# What's a Pineapple Worth?

A haggling puzzle at a floating market. You arrive with ten pineapples and a shopping list. Each trader secretly values every fruit, and all that you ever hear is yes or no. A yes is binding.

Choose a boat, pick fruit for both baskets, and make the offer. The chart crosses off the values that the answer rules out, and its Everyone tab shows where a fruit is cheap and where it's prized. Each offer moves the sun. Fill the list by noon for three stars, by sunset for two, or later for one. Switch the baskets to "Plan" to try out a chain of swaps before you offer any. When the day ends, a receipt shows which trades cost you.

Twelve markets are on the map, and there are 999 in all. `?market=42` is the same puzzle for everyone, so you can send it to a friend. Games are saved in the browser.

    stet run --watch    # serves the page at http://127.0.0.1:8080
    stet test           # runs the tests, some of them in Chromium
    stet prove          # proves the claims
    stet release        # writes the site to site/dist

It's written in Stet, whose pages are experimental. It needs Node 22.15 or later to build, and has only been tried in Chromium.

## What the owner has settled

1. **A market that's played afresh can earn three stars,** even after its answer has been seen.
2. **The page can miss a dead end.** In market 1, giving Mali 9 pineapples for 1 lime leaves no way to win, and the day goes on. "How to play" warns everyone of that in the same words, and says that "Start over" is the way out.
3. **The percentage is a share of the chart.** It counts the combinations that are left, and isn't the trader's real chance of saying yes, since traders tend to think little of the fruit that they have heaps of. "How to play" says that it's only a count.
4. **The map lists the games off it.** Under the river is a link to each market above 12 that has a saved game or a plan, lowest first, with the stars won. One that's unfinished, given up or damaged has none lit. One that was only opened, or was wiped and not played since, isn't listed.
5. **The scales only settle on what's certain:** level, your side or the trader's, when all the values left on the chart agree. If those allow both even and more, but never less, they waver between level and your side. Otherwise they waver both ways. For a player who has asked for less motion, a question mark takes the place of the wavering.
6. **A game that can't be read costs just its own market,** whichever release saved it. That market starts afresh, and shows a warning until the next move there. The damaged text stays in the browser's storage. [Damaged games](#damaged-games) has the limits.

## Plans

While the day lasts, each market has a plan of up to 12 steps. A step is one swap with one trader, with fruit in both baskets. Steps can be changed, removed and reordered, and the page never trims one to make it fit.

- **A step** is judged as if every earlier one had been accepted: by what the boats would then hold, and by its trader's chart, narrowed by their earlier steps. It's blocked if it's a sure no or needs fruit that wouldn't be there, and then the later ones aren't judged. Steps after the list would be full aren't needed, and count for nothing.
- **The whole plan,** unless it's empty or blocked, shows what the list would still lack, or else the stars, counting today's offers and one for each needed step. Its percentage is the steps' exact shares multiplied, rounded once with halves up, and kept from 1 to 99. It's only called sure if every needed step is a sure yes.
- **While you're planning,** a line under the baskets repeats that summary, or says where the plan is blocked, on any size of screen. An empty plan has no such line.
- **One button offers the first step,** unless that's blocked, and makes one ordinary offer for each press. While that step is being changed, it makes none, leaves the baskets alone, and says to save or cancel first. A yes to exactly the first step takes it off the plan, however it was offered. Any other answer leaves the steps alone.
- **A plan is saved with its market,** and lasts through a new day. It's put away while the day is over, and "Play it afresh" wipes it. A market off the map that has only a plan is listed under the river, with no stars.
- **A plan that can't be read** is dropped, and its market warns of that until you next plan or move there. It costs no game and no other plan.

The ticket left these open:

- **After a blocked step,** steps can still be added and changed. Their shelves go by as much of each earlier basket as would be there, and their scales and preview by the steps before the block. A step that lacks fruit says just that, with no outlook.
- **The preview crosses nothing off.** It fades the part of each bar that would refuse an earlier step.
- **Going back to "Real offer" empties the baskets,** so that a step can't be offered by mistake. A double click on "Offer step 1" counts as one press.
- **Planning isn't playing.** It doesn't change which market the page opens at, or end the warning about a damaged game.
- **A market whose plan can't be read stays listed** under the river until its warning ends, as one with a damaged game does.

Three things must always hold:

1. A plan that's called sure, and fills the list, really does win when its steps are offered in order, with the stars that it showed.
2. Planning is free, and tells no secrets. It never moves fruit or the sun, or changes a real chart. All that it shows comes from the boats, the list and the answers so far.
3. No press offers a swap that you're in the middle of changing.

## The receipt

The screen that ends the day has a receipt. It has a numbered line for each offer that was accepted today, oldest first, with the trader and both baskets. With no trades, it says so.

- **Each line says what it overpaid:** how much more your basket was worth to its trader than theirs, in pineapples, as an exact fraction. One that overpaid nothing reads "even". The total is at the foot.
- **The costliest trade is named in words.** In a tie it's the earliest, and if all were even there's none.
- **It isn't saved,** but worked out from the game's moves, so it's the same after a reload, and older games have one too.

The ticket left these open:

- **At a dead end, the receipt lists the trades without amounts,** and has no costliest trade and no total until you press "Show the answer". The amounts would give away the traders' values, which are secret until you've won or given up.
- **It's under that screen's buttons,** so that a long one doesn't push them out of reach.

Two things must always hold:

1. The receipt has exactly today's accepted trades. Applied in order to your ten pineapples, they give what's in your boat.
2. No amount on it is ever wrong, and the amounts add up to its total.

## When storage is full

You can still play. A tab holds on to the moves that it couldn't save, until it's closed or reloaded. Here, wiping a game counts as a move.

- **Once there's room, a tab's next move saves all of its unsaved moves,** in every market, and keeps what other tabs have saved meanwhile.
- **For as long as any move is unsaved, the page says so,** whichever market is open. The warning stays at the top of the window, and can't be dismissed.
- **In a clash, what's saved wins.** If another tab saves a market's game while this tab has unsaved moves there, this tab shows the saved game, and drops those moves for good, even if they had won. Likewise for that market's plan. The tab says what it dropped until you next move or plan there. Its other unsaved work stays.

The ticket left these open:

- **What was dropped is said in every market,** and names its own. A reload ends that too.
- **It's a clash even if both tabs did the same thing.**
- **An unsaved plan is tried again at the next move or change in its own market,** and only warns there. Planning saves no moves.

Two things must always hold:

1. A move that the page shows is either saved, or the page is saying that it isn't.
2. Work that one tab couldn't save never replaces work that another tab did save.

## The rules that it keeps

### Proved

These are proved of the rules in site/src/rules, for any market and any list of moves. No proof covers these three things, which are only tested:

- That the rules always finish, and never panic.
- That the page passes them the right trader, baskets and steps, and draws what they answer.
- That games and plans get to the browser's storage and back. Work can be lost there [when storage is full](#when-storage-is-full), or, with no warning, if two tabs move at the same instant.

Trading:

- Replaying a saved game plays each of its moves, in order, by rules that allow just one outcome. They're written out as `follows` in visit.stet.
- Fruit moves in whole pieces, no boat has less than none, and the total of each fruit never changes.
- A trader's values never change, and every answer comes from them.
- While the day lasts, a swap of fruit that both sides have is accepted exactly when it leaves the trader no worse off. A yes moves just the two baskets, and a no moves nothing.
- Picking a fruit leaves the other fruits in the baskets alone. Fitting the baskets to what's in the boats never adds a piece.
- A yes is binding. Your fruit is always what you came with, changed by each of today's yeses.
- The game is won exactly when your boat holds the whole list, and no later move changes it.
- If the day ends because the list is out of reach, no trades could fill it. The reverse doesn't hold, so you can be stuck without being told.
- Giving up moves no fruit. A new day brings back the opening stock, and keeps every answer.

The chart:

- Every answer is logged, and stays in the log. A trader's chart goes by all of their answers, and by nobody else's.
- It crosses off a value exactly when no combination that has it fits those answers, so the real values are never crossed off. The ranges in the Everyone tab hold just the values that are left.
- It holds each combination of values just once, so that they count equally in its bars and percentages.
- An offer is "a sure yes" exactly when everything that's left on the chart accepts it, and "a sure no" exactly when nothing does. Otherwise its percentage is from 1 to 99, and less than a point away from the share that accepts.
- The range under a basket runs from the least that it could be worth to the most.
- The scales settle on a position exactly when everything that's left on the chart gives it. They waver between level and your side exactly when it allows both of those, and not the trader's side.

Plans:

- A plan has at most 12 steps, each with fruit in both baskets. Adding, changing, removing or moving one leaves the others as they were, and in order. A yes to exactly the first step takes it off, and no other answer changes the plan. That the change made is the one you asked for is only tested.
- Each step is judged as if the earlier ones had been accepted. It's a sure yes, a sure no, short of fruit, not judged or not needed exactly when `is_verdict` in verdict.stet says so. The missing pieces and what your boat would hold are exact. A percentage is from 1 to 99, and less than a point away from the share that accepts.
- A plan has a summary exactly when it's neither empty nor blocked. The summary gives just what the list would lack, or the stars that it would earn.
- A plan is called sure exactly when every needed step is a sure yes. Otherwise its percentage is the share of the traders' combinations that accept them all, with halves rounded up, and kept from 1 to 99. That this equals the steps' shares multiplied is only tested.
- If a plan is called sure and fills the list, offering its steps in order wins, with the stars that it showed. No dead end can cut that short. That the button offers them, one after another, is only tested.
- Whatever is planned, the charts go by the real answers alone.

The receipt:

- It has just today's accepted offers, oldest first. Starting from ten pineapples, each can be paid from what the earlier ones left, and together they give what's in your boat.
- It has amounts exactly when you've won or given up. Each is what your basket was worth less what the trader's was, by that trader's real values, and none is negative.
- The total is the sum of the amounts, and is just what the traders have gained today, by their own values.
- The costliest trade is the earliest with the largest amount, and there's none exactly when no trade overpaid.

The amounts are proved on the traders' scale, where a pineapple is 6. Writing them as fractions of a pineapple is only tested.

Secrets:

- The values and the route are given out exactly when you've won or given up.
- Until then, playing tells you about the values only through the traders' answers, and through a dead end if one is declared. Two markets with the same stock and list look the same after the same moves, until an answer differs or just one of them declares a dead end. The opening stock and the list do hint at the values.

The code calls what you can see of a game a `Sight`: the list, the boats, the answers so far, the day, and whether it's over.

Stars and saved games:

- A win on the first day earns three stars by noon, two by sunset and one after that. A win on a later day earns one, so nobody who has given up can get more from that game.
- The map gives a market stars exactly when it's been won. How many it gives is only tested.
- Recording a move adds it to the end of that market's game. Only a game that's been won can be wiped. Neither touches another market's.
- A move or a wipe names the game that it was meant for, and does nothing if that has changed since, as it may have in another tab. That the page names the game you saw, before it asked you a question, is only tested.
- The journal, which is all your games as one text, reads back just as it was written, if it has any games.
- Once a damaged journal has been split into games, each market gets its own if that can be read and no other game has its number, and otherwise gets none. Just the markets that have lost a game are marked as damaged, and the text of each lost game is kept. Splitting the text, finding a damaged game's number, and putting the journal back together are only tested.
- No market that has a game is marked as damaged. A move or a wipe leaves the other markets' marks, and the kept text, alone.
- The list off the map has just the markets that have moves, a damaged game or a plan, each once and lowest first. That it starts after market 12, and finding which markets have plans, are only tested.

Work that couldn't be saved, whether it's a game or a plan:

- It's shown for as long as what's saved in its market is what it grew from. Once anything else is saved there, the tab shows that, and has only that to save.
- Wherever a tab shows something other than what's saved, that market is marked as unsaved.
- A clash drops just its own market's work, and marks just that market as dropped.
- The journal that a tab shows has its unsaved games, and every other market's saved game as it stands.

That the page reads storage before it saves, clears the marks at the right times, and warns of them is only tested.

Two proofs are about the page itself, and assume that pages behave as Stet's model of them says:

- "Play it afresh" only wipes a game after you've said yes in a dialog. That saving a move never wipes one is only tested.
- The function that saves a plan only writes under a plan's key. That the rest of planning never writes to a game is only tested.

### Checked by the compiler

- No view can build a market, replay moves or read the secrets in either. The views get a game from progress.stet, as its sight, its solution and its stars. The lines that see to this are in package.stet.
- The page only writes to storage to record a move, to wipe a game or to change a plan.
- A plan is judged from a `Sight` and its steps, and nothing else, so it tells no more than the sight does.
- A receipt is made from a `Sight` and, once it's been given out, the solution. So at a dead end it tells no more than the sight does.

### Checked at run time

Each time that a market is built, it's checked that you start with ten pineapples and an unfilled list, and that the market has a route of accepted trades that fills it. It's proved that a market which fails this check can't be played.

### Only tested

- Each of the 999 numbers does give a market, whose route leaves two pineapples to spare.
- Saved games keep their meaning. One fingerprint covers the values, stock, list and route of all 999 markets. Another covers the dead-end search in each, but only after overpaying at a stop on the route. The page also opens games that the first release saved, for all twelve markets on the map.
- The order of a trader's answers, the reason given for an offer that can't be made, and the number of offers before noon.
- The shelves, scales and preview for a step that's being picked, clearing a plan, and telling a damaged plan from a sound one.
- What the page draws and says, its controls, and its use of the browser's storage, including from two tabs, after a crash and when that's damaged or full. Two tabs are played against a model, with storage full at random.
- That a step isn't offered while it's being changed, and that no answer covers a label.

The number of offers that fit before noon was chosen by judgment, and hasn't been tried on players.

## Where the brief was silent

- Answers only reveal how values compare, so a pineapple counts as 6 for everyone. Each other fruit is a whole number from 1 to 12.
- The chart counts every combination that's left equally.
- Both baskets need some fruit, and an offer that a trader has refused can't be put to them again.
- The page ends the day when it finds that the list is out of reach. That's the one thing that it tells you during play which doesn't come from the answers.
- There's no undo. You can come back tomorrow to the opening stock and keep your chart, but that earns one star at most.
- A market that you've won can be wiped and played afresh.
- An answer shows by its own trader until the next offer. From 320 pixels wide up, it covers no boat's label.
- With no market in its address, the page opens at the last one that you played. After a crash that may be an earlier one, though the moves in both are kept.

## Damaged games

The games are saved together, as one JSON text, and each begins with its market's number. They can be told apart as long as that text is still JSON with a list of games.

- **If it isn't,** as when it's been cut short or has lost a quote or a bracket, no game is read. Every market shows a general warning until your next move. The first release's copy doesn't stand in, since it may have games that you've wiped since.
- **If a game's number can't be read,** the others are kept, and the general warning shows. If two games have one number, both are lost too, and that market also has its own warning.
- **Damage that still reads as a game isn't noticed,** such as a changed count, a misspelled name for a basket, or a number that's become that of an unplayed market. Those moves go through the rules like any others.

A lost game's text stays in the journal for good, under `damage`. A journal that can't be read at all is copied to "pineapple-journal.unread" at the next move, or stays where the first release saved it.

Each plan is saved by itself, under "pineapple-plan-" and its market's number, so damage to one can't reach anything else. It's dropped if it isn't a plan, or names a trader or more of a fruit than its market has. Its text isn't kept once the warning ends. Damage that still reads as a plan isn't noticed, and is judged like any other plan.

If storage is full, a plan says that it couldn't be saved, and lasts until the page closes or another tab saves that market's plan. A plan and its game are two writes, so if only the game's is refused, a reload takes back a yes without bringing back its step.

## Limits

- "Clear the plan" doesn't ask first.
- The plain address resumes your last market without naming it, so it isn't a link to share.
- In a dark high-contrast theme, the ranges under the scales are hard to read, and the chart's legend loses its colors.
- With text at 150%, the screen that ends market 12 scrolls sideways at 390 pixels wide.

## The code

- site/src/rules has the game, with no vars or views. Start with boats.stet, chart.stet and visit.stet. sight.stet is what the views get, and game.stet and secrecy.stet have the proofs about whole games.
- plan.stet there has a plan's steps, verdict.stet judges each, summary.stet sums them up, and sure_plan.stet proves that a sure one wins. site/src/plans.stet saves them.
- receipt.stet works out the receipt, and true_receipt.stet proves that it squares with the boats.
- site/src/progress.stet saves each game as its moves, which are replayed through the rules. So a change to builder.stet or to the search in dead_end.stet can change what saved games mean, and the fingerprints in their tests watch for that. rules/journal.stet reads what was saved, damaged or not, and rules/unsaved.stet holds the games and plans that storage refused.
- site/src/views has the screens, and site/src/art has the drawings.

The page uses Stet's look, dialogs, tabs and icons, and extra/sortable for a plan's steps. The switch between a real offer and the plan is the look's segmented buttons and not tabs, since both use the same baskets. It leaves out extra/data_table, since its lists are pictures and links in a fixed order, with nothing to sort or search. That goes for the receipt too, which is a numbered list that's drawn whole. The list under the river, which can grow to hundreds, uses a loop's `row_height`. It leaves out toasts too, since an answer belongs beside its trader and should stay until the next offer. The warnings about unsaved work aren't toasts either, since they have to stay for as long as they're true.
