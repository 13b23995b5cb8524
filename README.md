# The Art of Abdicating

This is a one-button game in a web page. A tangled royal family grows at a year per second, and all you can do is make the monarch abdicate. You win by getting the crown to a distant beekeeping cousin before the cousin dies or the line ends.

It's written in Stet, whose pages are experimental, and it has been tried only in Chromium.

## Run it, and win once

You need Stet and Node 22.15 or later. Run this in the project's folder, and open http://127.0.0.1:8080.

    stet run --watch

1. The page opens on Mellifera in 1270, where Quentin is king and Ludwig keeps the bees. Press Space to begin.
2. Wait about six seconds. Pepin is born in 1275, and the button's panel turns gold and says "An opening! Abdicate 3 times to crown Ludwig."
3. Press Space three times before 1279. The crown goes to Pepin, to Tabitha and then to Ludwig.
4. The page says "Long live King Ludwig!", and you've earned all three bees.

If you miss the opening, press R to start over.

## How to play

The big button, or Space, begins the game and then abdicates. P pauses, and R starts over. Those are the Latin letters, so with another alphabet, use their buttons. Space always means the big button, so use Enter on the others.

Each of the six kingdoms displays its own law, and the page can invent more. The law counts steps of blood from whoever reigns, so each monarch has a different line of succession. To see where someone stands, point at them, tap them, or Tab to the beekeeper and use ← and →.

The faces by the button show where the crown would go if each abdicated today. When they reach the beekeeper, that's an opening. You can wait for a birth, a wedding or a death to make one, or move the crown early to make your own. Fewer abdications earn more bees. After a loss, the astrologer will give you a plan, which is the years to abdicate in.

## The rules

### The crown

- There is exactly one monarch until the line ends, which is when a monarch leaves the throne with no heir.
- The heir always follows from the displayed law, and a person related by two routes appears in the succession only once.
- Anyone who abdicates is barred for good. Marrying abroad bars someone too, but doesn't unseat a monarch.
- Each abdication takes one of a few wax seals. Once they're gone, the advice is that the wax has run out, and the years pass eight times as fast.
- A crowned beekeeper wins, with or without an heir, and even if a death brought the crown.
- A kingdom's births, weddings and deaths are the same in every game, and its beekeeper dies after 40 years.
- Every opening is shown, but it's about today only. It can close between two presses, as the help warns, so following one too late may end the line. In an invented kingdom, one well-timed press may win.

### The big button

- Before Begin or while paused, a press starts the clock and never costs a seal. While the clock runs and a seal is left, each press abdicates exactly once, except during the wait.
- The wait is the 0.4 seconds after the button starts the clock, in any year. The clock runs, but presses are ignored and don't lengthen it. Pausing or starting over ends it, and there's none between abdications or after resuming with P.
- Each finger that lands on the button and lifts there is one press, made as it lifts, whatever other fingers are doing. Only the big button is promised to take a tap while another finger is down.
- A tap may wobble by 15 pixels. Beyond that the finger is scrolling, and so is any other on the button. One that holds still is pinching if the browser starts a pinch with it, or the page's zoom changes.
- A finger that slides off, scrolls, pinches or lifts behind a dialog is no press. One that landed before the clock started never abdicates.

### Choosing a face

- Any face but "Nobody" can be chosen by a click, a tap, or Tab and Enter, before Begin, while paused or while the clock runs. Only one is chosen at a time, and it's marked.
- The parchment is then headed "If Wystan reigned", and lists the line that he would have today, without those who would abdicate to crown him. Relations and steps are counted from him, and it keeps up with the years. With no face marked, it's headed "Line of Succession" and has the real line.
- The choice is forgotten when that face or the monarch's is chosen, when that person leaves the faces, when the crown changes hands or the game ends, and on starting over or changing kingdom.
- Choosing changes nothing in the game or its clock, and moves and scrolls nothing. The tree, its numbers and tooltips, and the advice are always about the real monarch.

### Hope, and looking back

- A game has hope while it isn't over, and some timing of further presses, however quick, or no press at all, would still crown the beekeeper. Working that out doesn't make the clock or a press stutter.
- As soon as hope is gone, and while a seal is left, the only advice is that no path remains, and the years pass eight times as fast. The player may still abdicate.
- Any finished game can be looked back on, from the epilogue or after "See the tree", and closing the look back returns there. Its ribbon runs from the game's first year to its last.
- The look back has every opening of the game as played, and no other. An opening runs unbroken through the presses made in it, and was "Taken" if it was open when the beekeeper was crowned, even by a death.
- After a loss, it says when and why hope was lost. A cause is the abdication that lost it, or else all of that day's news, and then the birthdays of anyone living who reaches an age that the law names.
- The years on offer are just those that began with hope, and pointing at another picks the nearest of them. The pick starts two years before the win or the loss of hope, but not before the first year.
- Going back gives exactly the game as that year began, paused, and before any press made in it. There's no limit or penalty, saved bees stay, and so does the astrologer's plan if it was showing.
- That game can always still be won. But if its hope ends within the button's wait, as in Proboscia's 1266, it takes resuming with P, which a phone doesn't have.

### The tree

- Every tap or click on a relative leaves their tooltip showing, and a tap elsewhere closes it.
- Every tooltip but the founder's ends by naming the parents who are on the tree, in the order that the news does, and the lines to them stand out while it shows.
- When the keyboard reaches a relative, a zoomed tree moves to show them, at the same zoom. Pointing at someone moves nothing.
- The monarch's and the beekeeper's names are at least 10 pixels high, and clear of other names, which may be left out until zooming makes room.
- The gold arrow never strikes through a name, the button's panel never hides the family, and the year and the news can be read over a zoomed tree.

### Windows, text sizes and high contrast

- From 360 by 640 upright, or 640 by 360 sideways, the stage is in view without scrolling. That's the year, the unzoomed tree, the faces, the button and the seals, with the goal before Begin and the plan once it's asked for. None covers another, except that the goal may lie over the tree's foot.
- That's promised for text of 16 to 24 pixels, and a window has the same layout at any text size. The stage's words grow as far as the window has room, and are never smaller than at 16. The tree takes what's left, so larger words may make it and its names a little smaller. The parchments and the dialogs always grow, and may need scrolling.
- In those windows, with text of 16 pixels, the look back's ribbon, its sentence on hope and "Go back" are in view too.
- Starting over by any means, changing kingdom, going back and "See the tree" scroll to the stage. Begin, Resume and abdicating scroll nothing.
- In a high-contrast theme, dark or light, the ribbon and its legend have the same marks in the theme's own colours. An opening is solid, lost hope is hatched and any other year is empty, and the abdications and the picked year can be told from all three.

## What's proved

`stet prove` shows that these hold for every family, law and timing of presses. They're about the answers that the code works out, and not about how the page draws them.

- **The crown.** The monarch is alive and has never reigned before, and a crowned beekeeper never loses the crown. A reign ends only by a death, or by an abdication that takes one seal. That same day, the crown goes to whoever the law puts first, or to nobody if it allows nobody.
- **The law.** The line of succession has everyone whom the law allows and nobody else, once each and in the law's order. Steps are counted by the shortest route through a shared ancestor.
- **The button.** Only the big button can make a monarch abdicate. A press never does so while the clock is stopped, or during the wait, which no press lengthens. Any other press tries to exactly once. This rests on Stet's experimental model of a page.
- **The faces.** They're the people whom one press after another would crown today. There's an opening just when some number of presses would win today, and the faces show the fewest that do. The line under a chosen face is the one that those presses would give that person.
- **The chronicle and the omens.** The chronicle has every reign once and in order, with its length in days. Each birth, wedding and death has an omen for just the two years before it.
- **The astrologer's plan.** A player who abdicates once in each of its years, on any day, and in no other year, can't lose. There are seals enough for it.
- **Hope.** The search finds hope just when the game is going on and can still be won, though that ignores the button's wait and may take a quicker hand than anyone has. The look back's openings cover just the days that began with one, and the years on offer are just those that began with hope. Going back gives the game as that year began.

The proofs take for granted that children are born in order, to parents already in the family, and that a kingdom starts with a living monarch in year 0 or later. The program checks those as it runs. It also checks that a year has hope before going back to it, and that an invented kingdom has a plan of at least two abdications.

## What's only tested

    stet test           # many of the tests need Chromium
    stet test --scripts # adds those in test/, which change Chromium's own settings

- **What the page shows** is read back against answers worked out by hand. That covers its words, the tree, the tooltips, the ribbon and the controls, and that it doesn't crash or hang. How families grow and what relations are called are tested in the same way.
- **That the law's displayed words are what's applied,** when hope was lost and whether an abdication lost it are compared with a slow, plain model in generated kingdoms.
- **That the astrologer finds a plan,** and that waiting doesn't win, are tried in the six kingdoms and 20 invented ones.
- **That a click, a tap or a key is one press,** timed by the real clock, is tried in generated runs with up to four emulated fingers. Generated games also try that a chosen face changes nothing, and is forgotten when it should be.
- **What's in view** is measured in over 60 windows, and with larger text in 17. Scrolling is tried in three, and high contrast is read from the pixels.

That hope causes no stutter was timed by hand, at about 3 ms a reign at most, and that marks and lines are easy to see was judged from pictures. No real phone has been tried, and no test listens to the sound.

## The code

The code is in site/src, where each file's tests and each view's styles sit beside it.

| Part | Files |
|-|-|
| The rules | calendar, family, kinship, law, succession, realm |
| Making kingdoms | names, genealogy, astrologer, atlas |
| Hope, and looking back | hope, hindsight |
| Words and positions | herald, chronicle, news, layout, lettering |
| State and input | game, honours, keys, fingers, tap, tooltip, viewpoint, sound |
| Views | app, masthead, tapestry, tree, portrait, emblem, throne, parchments, guidance, epilogue, lookback, ribbon |
| Rules stated again for the claims, which never run | realm_spec, succession_spec |
| Proofs, with what only they need, which never run | realm_lemmas, succession_lemmas, rehearsal, chances |
| The tests' helpers | player and measuring for the page, fixtures and model for the rules |
| Tests that cut across several files | window, chosen_face |

site/layouts.css names each layout and says when it applies. site/style.css has the shared colours, and says which unit of length to use.

The page uses Stet's look, icons, dialog, tooltips, floating, list_keys, shortcuts, data_table and zoomable. It leaves these parts:

- tree_view draws an outline in which each item has one parent, and a child of cousins has two.
- tabs selects as the arrow keys move, and choosing a kingdom abandons the game.
- tooltips isn't used on the tree, since its tooltip keeps the words that it opened with.
- range_slider has two thumbs, and the browser's own slider can't show years past its last choice, so the ribbon is a slider of its own.
- undo keeps a copy at each change, and the record of reigns already gives the game on any day.
- gestures counts a tap only if no other finger is down, and the big button has to count every one.
- toasts would cover the tree, since news comes about once a second.
