# Reviews

## 2027-01-08, at 9c01567

One small bug, on touch screens. Nothing was found wrong in the succession, the seals, hope, going back or choosing a face.

### Bug: tapping a relative again never says where they stand

- **Input.** On a touch screen, open the page and tap Ludwig on Mellifera's tree. Tap him three more times, a second or more apart, and touch nothing else.
- **Right answer.** His tooltip shows: "Ludwig, age 18. Too distant, at 6 steps from the monarch. Child of Emmeline." README.md says "To see where someone stands, point at them, tap them, …", and on a phone there's no other way to ask. An owner might want the second tap to close the tooltip, but then the third should open it again.
- **What it did.** The first tap shows the tooltip, the second closes it, and the third and fourth leave nothing showing. He answers again only after a tap somewhere else. With a mouse, it shows after every click.
- **Seen** in Chromium with touch emulation, before Begin at 360 by 640, 640 by 360 and 1024 by 768, and with the clock running at 360 by 640. Repeating `tab.tap(face("Ludwig"))` in tree.tests shows it too, under `stet test --browser`.

### For the owner to decide

- **Larger text pushes the button off a small screen.** README.md says that the layout is measured only at the default text size, which is 16 pixels. At 20, Begin is wholly below the window at both 360 by 640 and 640 by 360. Sideways, the button stays out of view during play, and so does over half of the tree. At 24, the button is out of view during play upright too. A window of 1366 by 650 fits at both sizes. Should "the whole tree fits a short window" hold with larger text?

### What was tried

All but the last was on the built page, in Chromium.

- 128 kingdoms played at random, counting repeats of the six, in four window sizes, with about 2,000 choices of a face by mouse or finger. The parchment's names, relations, steps and ages were compared with kinship worked out separately from the tooltips. No choice changed the game or moved anything. Each game was then gone back into, and after a loss, the astrologer's years won.
- Space from each Tab stop in the masthead and the tree, and from a face. R and Space at once, keys with a dialog open or the button disabled, and the focus on a chosen face as the faces change on a scrolled phone.
- Runs of quick clicks and taps on the big button, double clicks and taps on the dialogs' buttons, and dragging off the ribbon.
- Winning with storage that's full, blocked or corrupt, and reloading after a win.
- 2,400 random games in 600 invented kingdoms. Every opening and loss of hope had a cause, and the first pick was always on offer.

No other browser and no real phone was tried, and nobody listened to the sound.

## 2027-01-08, a second look, at de31c7c

This went where the review above didn't. It found two small bugs, both on touch screens, and nothing wrong in the game's rules. The code hasn't changed since that review, so its bug and its question are still open.

### Bug: taps on Abdicate are lost while another finger is on the screen

- **Input.** On a touch screen, begin Mellifera and wait for "An opening! Abdicate 3 times to crown Ludwig." in 1275. Drum on the big button four times with alternate thumbs, so that the right one lands 10 ms before the left one lifts. Or rest one finger on the page's edge, and tap the button three times with another.
- **Right answer.** Ludwig is crowned, with 3 seals left. README.md says that outside the wait, "each press while the clock runs and a seal is left abdicates exactly once", and the game tells the player to be quick.
- **What it did.** Nobody abdicated. All 6 seals were left, and the clock ran on. The same four taps win if no two overlap.
- **Seen** in Chromium with touch emulation, at 360 by 640 and 390 by 800. The button got each finger's landing and lifting, but no click, so it takes real touch events to show this (DevTools' `Input.dispatchTouchEvent`).

### Bug: on a scrolled phone, "Ask the astrologer" shows no years

- **Input.** At 360 by 640, begin Mellifera and abdicate once. While the years hurry by, scroll down until the whole Line of Succession is in view. When the epilogue opens, tap "Ask the astrologer".
- **Right answer.** The astrologer's years and the goal are in view. README.md says that they're in view without scrolling, "the goal before the game begins, and the astrologer's years once asked for". Reading the parchments on a phone takes this scroll, so it's an ordinary place to be.
- **What it did.** The game started over with the page still scrolled down. The window had the parchments and Begin, and nothing to show that the astrologer had answered. The years were over 120 pixels above its top, with the goal and the tree above them, until the player scrolled back.
- **Seen** in Chromium with touch emulation, at 360 by 640 and 640 by 360. At 390 by 844 the years and the goal stayed in view.

### For the owner to decide

- **In a high-contrast theme, the look back's ribbon is blank.** With forced colours, dark or light, Proboscia's ribbon has no gold for its two openings and no dark for lost hope, and its legend has only words. The sentences below it are right, and the game can be played. Should the ribbon work in such a theme?
- **P and R do nothing on a keyboard that's set to another alphabet.** With the key events of a Russian layout, neither key did anything, and nor did P with a Greek one. There are buttons for both, but only P resumes without the wait, which Proboscia's 1266 needs. Should those keys work whatever the layout?

### What was tried

All of it was on the built page, in Chromium.

- The layout through 350 invented kingdoms, in seven windows from 360 by 640 to 1366 by 768: what's in view, and overlaps among the names, the faces, the news and the forecast. None took a second to invent.
- 92 games, 80 of them in invented kingdoms. About 4,000 pieces of news were checked against their omens and the tree, and each chronicle against the years and the epilogue. After each loss, the astrologer's plan was played twice, pressing at the very start and end of its years. All 148 games were won.
- Pinching, dragging and tapping a zoomed tree, and turning the phone or changing kingdom while zoomed. Every relative in Proboscia was reached by keyboard, at three zooms in four windows, before Begin and after the end.
- The epilogue opening over the help, going back from there, and Escape through each stack of dialogs. Caps Lock and modifier keys.
- Wins in two tabs at once, which kept both tabs' bees, and muting in one of them.
- Dark mode, reduced motion, a frozen tab, a slowed processor, and memory over 30 games and 60 changes of kingdom.
- The notes that are sent to the speaker at an opening, an abdication and a win, and that none is sent when muted.

No other browser, real phone or screen reader was tried, and nobody listened to the sound.
