# Reviews

## 2027-01-08, at 9c01567

One small bug, on touch screens. Nothing was found wrong in the succession, the seals, hope, going back or choosing a face.

### Bug: tapping a relative again never says where they stand

- **Input.** On a touch screen, open the page and tap Ludwig on Mellifera's tree. Tap him three more times, a second or more apart, and touch nothing else.
- **Right answer.** His tooltip shows: "Ludwig, age 18. Too distant, at 6 steps from the monarch. Child of Emmeline." README.md says "To see where someone stands, point at them, tap them, …", and on a phone there's no other way to ask. An owner might want the second tap to close the tooltip, but then the third should open it again.
- **What it did.** The first tap shows the tooltip, the second closes it, and the third and fourth leave nothing showing. He answers again only after a tap somewhere else. With a mouse, it shows after every click.
- **Seen** in Chromium with touch emulation, before Begin at 360 by 640, 640 by 360 and 1024 by 768, and with the clock running at 360 by 640. Repeating `tab.tap(face("Ludwig"))` in tree.tests shows it too, under `stet test --browser`.

### For the owner to decide

- **Larger text pushes the button off a small screen.** README.md says that the layout is measured only at the default text size, which is 16 pixels. At 20, Begin is wholly below the window at both 360 by 640 and 640 by 360. Sideways, the button stays out of view during play, and so does over half of the tree. At 24, the button is out of view during play upright too. A window of 1366 by 650 fits at both sizes. Should "the whole tree fits a short window" hold with larger text?

### What was tried

All but the last was on the built page, in Chromium.

- 128 kingdoms played at random, counting repeats of the six, in four window sizes, with about 2,000 choices of a face by mouse or finger. The parchment's names, relations, steps and ages were compared with kinship worked out separately from the tooltips. No choice changed the game or moved anything. Each game was then gone back into, and after a loss, the astrologer's years won.
- Space from each Tab stop in the masthead and the tree, and from a face. R and Space at once, keys with a dialog open or the button disabled, and the focus on a chosen face as the faces change on a scrolled phone.
- Runs of quick clicks and taps on the big button, double clicks and taps on the dialogs' buttons, and dragging off the ribbon.
- Winning with storage that's full, blocked or corrupt, and reloading after a win.
- 2,400 random games in 600 invented kingdoms. Every opening and loss of hope had a cause, and the first pick was always on offer.

No other browser and no real phone was tried, and nobody listened to the sound.
