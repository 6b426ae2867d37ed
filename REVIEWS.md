# Reviews

## 2027-01-08, of e4ef133

I found two bugs. Both lose saved work, and both need a save that storage refused and a second tab. I found no wrong answer, chart, plan or receipt.

### What I tried

All of it was on the built site, in Chromium.

- **Random play against a model written apart from the code,** in markets 1 to 13, 500, 996 and 999: 1,085 offers and 95 receipts, with mixed baskets, changed plans, dead ends, new days and wipes. The boats, crosses, scales, percentages, verdicts, stars and receipts all agreed with it.
- **Edges:** wins in 12, 13, 24 and 25 offers, a plan of 12 steps, dragging a step, odd addresses, and windows from 320 to 1,920 pixels wide.
- **Doing things twice:** double clicks on the buttons that trade, remove a step, end the day or wipe, and holding Enter on "Offer step 1". None acted twice.
- **Saved work:** reloads, killing the browser after a yes, a win and a wipe, damaged games and plans, full storage, and two tabs.
- **Size:** a day of 200 trades opens in 0.4 s, and one of 1,000 in 1.2 s, with 1 s for a move. With 999 saved games, the map opens in 0.1 s.

### Bugs

To fill storage for these, I wrote other keys to the site's localStorage until it refused more. To make room, I removed them.

**1. After one refused save, a tab can stop saving games, even once there's room.**

- Input: open market 1 in tab A and market 2 in tab B. Fill storage. In A, give Arun 4 pineapples for 8 coconuts, and dismiss "Your changes couldn't be saved on this device". Make room. In B, give Wayan 2 pineapples for 3 limes. In A, win by giving Mali 5 coconuts for 10 limes, go to market 3 by the map, and give Dara 5 pineapples for 10 limes. Reload A.
- Right: market 1 is won and market 3 has its trade, since there was room for them, and README.md says that games are saved and a yes is binding. Without B's move, the win is saved. At the least, A should say that these moves weren't saved either.
- Seen: A shows the win and the trade with no new warning, and never shows B's move. After the reload, markets 1 and 3 are both at "Day 1 · 0 offers".

**2. A plan that couldn't be saved later replaces one that another tab did save.**

- Input: open market 1 in tabs A and B. Fill storage. In A, plan 1 pineapple for 1 lime with Mali, which says that it couldn't be saved. Make room. In B, plan 4 pineapples for 8 coconuts with Arun, then 5 coconuts for 10 limes with Mali. These last through a reload. In A, switch to "Real offer", and offer Mali 1 pineapple for 3 limes, which she refuses.
- Right: B's two steps are still saved. Nobody removed them, and README.md says that any answer but a yes to the first step "leaves the steps alone".
- Seen: both tabs now have just A's one step, also after a reload. B's steps are gone, and neither tab warns of it. Adding a step in A, in place of the offer, loses them too.

### For the owner to decide

README.md names the first five, and I saw each happen.

1. **A receipt at a dead end has no amounts,** though the ticket asks for them. Give Arun 9 pineapples for 1 coconut in market 1. A player who then presses the main button, "Come back tomorrow", never sees what that day cost. "Show the answer" gives it, at no further cost in stars.
2. **A journal that's cut short loses every game.** With just its last character gone, a won market had no moves. The warning ends at the next move. The text is kept, but the page has no way to bring it back.
3. **Damage that still reads as a game can take away a win, with no warning.** Changing the 4 to a 3 in the first trade of market 1's loop left "Day 1 · 1 offer" and ten pineapples.
4. **With storage full, a yes can cost a step of the plan.** Plan market 1's loop, fill storage, offer step 1 and reload. The trade is undone, and Arun's step is gone. Expect this whenever storage is full, since the plan shrinks as the game grows.
5. **A dead end can go unnoticed,** as after giving Mali 9 pineapples for 1 lime. You've settled this one already.
6. **"Clear the plan" takes one press,** with no question and no undo, and it's next to "Add a step".
7. **If two tabs move at the same instant, one move is lost,** even in different markets. It happened in 5 of 5 scripted tries, and in none of 5 that were 200 ms apart. I don't count it as a bug, since a person can't be that quick.

## 2027-01-08, of 461b5c9

I looked where the review above didn't, and found one small bug, on phones. I found no wrong answer and no new way to lose saved work. The code hasn't changed since that review, so its two bugs are still open.

### What I tried

All of it was on the released site, in Chromium. Phones, touch and display settings were emulated.

- **All 999 markets,** each won by its route at 320 pixels wide, in 3,493 trades. The stock and lists matched the native build's. The answer keys, receipts and stars matched separate arithmetic.
- **Touch and keys:** double taps, tapping a step's buttons while another step is lifted, offering or leaving in the middle of a move, and changing a step that another tab changes or removes.
- **About 4,400 random clicks, keys, Backs and Forwards,** in two tabs of one market. No game changed except by a button that's meant to change it, and 88 reloads each showed the same boats, plan and receipt.
- **Leaving and coming back:** Back with a question or the map open, a frozen tab, a crashed tab, clearing the site's data during play, and a clock that's set back. I also killed the browser after making a plan, offering a step and clearing a plan, twice running, and with two tabs open.
- **Storage:** blocked altogether, a journal that's unreadable twice, and one that's unreadable with no room for its copy. No unreadable text was overwritten.
- **Other settings:** a site in a subfolder, plain HTTP, a slow script, dark mode, high contrast, large text and a phone on its side. With the processor slowed six times, planning in market 12 took at most 0.3 s a press.

### Bugs

**1. On a phone, an answer hides the label of the boat above, and tapping that label chooses the wrong trader.**

- Input: at 390 pixels wide, open market 12 and give Noor 3 pineapples for 8 mangoes, as in the ticket's case 7. Scroll up to the boats, and tap the label under Arun's, since he's next.
- Right: Arun's name and fruit can be read, and the tap gives "Make Arun an offer", as it does before the trade. That label is the only place among the boats that says which one is his.
- Seen: Noor's "Yes, it's a deal." covers his name and both counts, and the tap leaves "Make Noor an offer". It stays until the next offer, and through a reload. Tapping the boat itself still works.
- It happens with traders in the second row of boats, so from market 3 on, and at 320 and 360 pixels too. In market 3, offer Dara 1 pineapple for 8 limes: her answer covers Noor's label, and a tap there chooses Dara. In market 12, Wayan's answer can cover part of your own fruit, so that the label seems to list less than you have.

### For the owner to decide

1. **"Offer step 1" ignores a change that's still in the baskets.** In market 1, plan 1 pineapple for 1 coconut with Arun. Press "Change step 1", pick 3 pineapples for 6 coconuts, and press "Offer step 1 to Arun" without saving. The old swap is made, which is binding, and the change is dropped. The step's card does still show the old swap.
2. **Once "Your changes couldn't be saved" is dismissed, the next move that can't be saved says nothing,** even with just one tab. An unsaved plan's warning stays for as long as it's true.
3. **The address doesn't always name the market.** Opening the site's plain address resumes your last market, but doesn't add `?market=`. A friend who's sent that address gets their own last market, or market 1.
4. **In a dark high-contrast theme, the ranges under the scales are almost black on black.** The chart's legend loses its colors too, so nothing says which part of a bar is yes.
5. **With text at 150%, the screen that ends market 12 scrolls sideways** at 390 pixels wide. The answer key sticks out, and the receipt doesn't.
