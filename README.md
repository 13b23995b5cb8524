# The Art of Abdicating

A one-button game in a web page. A tangled royal family grows at a year per second, and all you can do is make the monarch abdicate. Get the crown to a distant beekeeping cousin before the cousin dies or the line ends.

    stet run --watch    # serves it at http://127.0.0.1:8080, and needs Node 22.15 or later
    stet test           # a few of the tests need Chromium
    stet test --scripts # adds those in test/, which change Chromium's own settings
    stet prove

It's written in Stet, whose pages are experimental. It has been tried only in Chromium.

## How to play

Press the button, or Space, to begin and then to abdicate. P pauses, and R starts over. Those are the Latin letters, so they do nothing while the keyboard is set to another alphabet, but both have buttons. Space always means the big button, so use Enter on the others. To see where someone stands, point at them, tap them, or Tab to the beekeeper and use ← and →.

The law counts steps of blood from whoever reigns, so each monarch has a different line of succession. The faces beside the button show where the crown would go if each abdicated today. They turn gold when a birth, a wedding or a death opens a path to the beekeeper. You can also move the crown early, to make an opening of your own. Choose one of the faces to see the line that person would have, and who's in the beekeeper's way.

There are six kingdoms, each with its own law, and the page can invent more. Fewer abdications earn more bees. After a loss, the astrologer will tell you which years to press in.

Once a game can't be won, the page says so. After any game, "Look back" shows its openings and when hope was lost, and you can play on from any year that began with hope.

## The rules

From the brief:

- There is exactly one monarch until the line ends.
- Anyone who abdicates is barred for good.
- The heir always follows from the displayed law.
- A person related by two routes appears in the succession only once.

Decided here, where the brief is silent:

- Each abdication takes one of a few wax seals, since otherwise pressing without a pause wins too often. Once they're gone, the remaining years pass eight times as fast.
- The dynasty survives until a monarch leaves the throne with no heir. A crowned beekeeper wins, with or without an heir, and even if it was a death that brought the crown.
- A kingdom's births, weddings and deaths are the same in every game, and its beekeeper dies after 40 years.
- Marrying abroad bars someone from succeeding, but doesn't unseat a monarch.
- Nobody can abdicate while the game is paused.
- Pausing or starting over ends the button's short wait (below), so Begin and Resume always work.

Decided by the owner:

- Seals stay: abdications are limited.
- Starting or resuming never costs a seal. After the big button starts the clock, it does nothing for 0.4 seconds, while the clock runs. An ignored press doesn't lengthen that wait. There's none after resuming with P, or between abdications.
- Outside that wait, each press while the clock runs and a seal is left abdicates exactly once.
- Each finger that lands on the big button and lifts there is one press, whatever other fingers are doing. One that slides off, scrolls or pinches is no press, and one that landed before the clock started never abdicates.
- A window has the same layout at any text size, and the words round the tree grow as far as the window is larger than that layout needs. The tree is a picture that takes the room that's left, so in a large window, larger words make it and its names a little smaller.
- A finger's press is made when it lifts. It may wobble by 15 pixels, and beyond that it's scrolling, as is any other finger that's on the button with it. One that holds still is pinching if the browser starts a pinch with it, or the page's zoom changes. One that lifts behind a dialog does nothing.
- Only the big button is promised to take a tap while another finger is down.
- One well-timed press may win an invented kingdom.
- A golden opening is about today only, so following one too late may end the line. None is hidden, and the help says that an opening can close between two presses.
- The whole tree fits a short window. From 360 by 640 upright, or 640 by 360 sideways, the year, the unzoomed tree, the forecast, the button and the seals are in view without scrolling. So is the goal before the game begins, and the astrologer's years once asked for. None covers another, except that the goal may lie over the tree's foot. The parchments may need scrolling to.
- That holds with the browser's text size anywhere from 16 to 24 pixels, and isn't promised above 24. Where there's no room, anything but the parchments and the dialogs may stay smaller than was asked for, though never smaller than at 16. The parchments and the dialogs still grow, and may need scrolling.
- Starting over by any means, changing kingdom, going back and "See the tree" bring all of those into view, wherever the page had been scrolled to. Begin, Resume, abdicating and choosing a face scroll nothing.
- The button's panel never hides the family.
- When the keyboard reaches a relative, a zoomed tree moves to show that face, at the same zoom. Pointing at someone moves nothing.
- Every tap or click on a relative leaves their tooltip showing, and a tap elsewhere closes it.
- Every tooltip but the founder's ends by naming the parents who are on the tree, in the order that the news does. While it shows, the lines to those parents stand out.
- The monarch's and the beekeeper's names on the tree are at least 10 pixels high, and clear of other names. Other names may be left out until zooming makes room.
- The gold arrow never strikes through a name, and the year and the news can be read over a zoomed tree.

### Hope, looking back and going back

Decided by the owner:

- A game has hope while it isn't over, and some timing of further presses, however quick, or no press at all, would still crown the beekeeper.
- Once hope is gone, and while a seal is left, the only advice is that no path remains, and the years pass eight times as fast. It's said at once, and never while there's hope. The player may still abdicate. Knowing about hope doesn't make the clock or a press stutter.
- Any finished game can be looked back on, from the epilogue or after "See the tree", and closing the look back returns there. It has a ribbon of the years, every opening of the game as played and no other, and after a loss, when and why hope was lost. An opening runs unbroken through the presses made in it.
- A cause is the abdication that lost hope, or else all of that day's news, and then its birthdays at an age that the law names.
- The player can go back to any year that began with hope, and no other. The pick starts two years before the win or the loss of hope, but not before the first year.
- Going back gives exactly the game as that year began, paused, and before any press made in it. It can always still be won. Later abdications never happened, there's no limit or penalty, and saved bees are never taken away.
- Resume waits its 0.4 seconds in every year, and a year whose hope ends within that wait can still be picked, as Proboscia's 1266 can. Such a year can be won only by resuming with P, which a phone doesn't have. An earlier year is only a step away.
- In a high-contrast theme, dark or light, the ribbon's openings, abdications, lost hope, ordinary years and picked year can all be told apart, and the legend has the same marks.
- From 360 by 640 or 640 by 360 up, with text of 16 pixels, the ribbon, the sentence on hope and "Go back" are in view without scrolling.

Decided here:

- Once the last seal is spent, the advice is that the wax has run out, even if it had been that no path remains.
- The ribbon runs from the game's first year to the one that it ended in. Pointing at a year that can't be picked picks the nearest that can.
- An opening that's still open when a death crowns the beekeeper was "Taken".
- Only the living have birthdays, whether or not they're in line.
- With forced colours, the ribbon uses the theme's own: an opening is solid, lost hope is hatched, and any other year is empty.
- Going back leaves the astrologer's years showing, if they were asked for.

### The line under another face

Decided by the owner:

- A face by the button can be chosen by a click, a tap, or Tab and Enter, before Begin, while paused or while the clock runs. "Nobody" can't be. Choosing another face moves the choice there.
- The chosen face is marked. The parchment is then headed "If Wystan reigned", and lists the line that he would have as monarch today, with relations and steps counted from him. It keeps up with the years.
- The choice is forgotten when the player chooses that face again or the monarch's, when that person leaves the faces, when the crown changes hands or the game ends, and on starting over or changing kingdom.
- Choosing changes nothing in the game. It never costs a seal, and never starts or stops the clock. It moves and scrolls nothing, so on a phone the parchment may need scrolling to.
- The parchment shows the real line exactly when it's headed "Line of Succession" and no face is marked. The tree, its numbers and tooltips, and the advice are always about the real monarch.

Decided here:

- That line is the one after the abdications that would crown him, so the monarch and the faces before his aren't in it.
- The beekeeper's face can be chosen like any other.

## What's proved

These hold for every family, law and timing of presses. They're about the answers that the code works out. That the page draws those answers, and that it never crashes or hangs, is only tested.

**The crown** (realm.stet)

- The monarch is alive, and has never reigned before. Whoever abdicates is never crowned again, unless the player goes back to before it.
- Each reign begins on the day that the one before ended. It goes to the person whom the law put first on that day, and the throne is empty only if the law allowed nobody.
- Without a press, a reign ends only on the day of the monarch's death. There are never more abdications than seals.
- While the game goes on and a seal is left, abdicating ends just the monarch's reign, and takes one seal. Otherwise it changes nothing.
- A crowned beekeeper never loses the crown.

**The controls** (app.stet, game.stet, throne.stet)

These rest on Stet's experimental model of a page.

- Only the big button can make a monarch abdicate, and only its panel and the keyboard's shortcuts can work it. A face can't.
- A press never abdicates before the game begins, while it's paused, or during the button's wait. Any other press while the clock runs tries to abdicate exactly once.
- Starting the clock with the button sets a wait of 0.4 seconds, which no press changes. Resuming with P sets none.
- Choosing a face leaves the game and its clock as they were. That clicking a face does nothing besides choosing it, such as pausing, is only tested.

**The law** (succession.stet, kinship.stet, herald.stet)

- The line of succession has everyone whom the law allows and nobody else, in the law's order, with each person once. The parchment's rows have those people's names, in that order.
- A count of steps is that of a real route through a shared ancestor, and no such route is shorter.

The proofs use a copy of the law that's written separately, in succession.stet. That the displayed words say the same is only tested.

**What the player is told** (realm.stet, chronicle.stet, news.stet, astrologer.stet, rehearsal.stet)

- The faces by the button are those whom one press after another would crown today. They run to the beekeeper, to the last seal, or to the press that would end the line.
- There's an opening just when some number of presses would win today, and the faces show the fewest that do. That promises nothing about tomorrow, so an opening can close between two presses.
- The chronicle has every reign once and in order, with the monarch's name, its first year and its length in days. The lengths add up to the days played. Putting a length into words, such as "2 years", is only tested.
- Each birth, wedding and death has an omen for just the two years before it, whatever else is coming.
- A player who abdicates once in each of the astrologer's years, on any day of each, and in no other year, can't lose. Those years are in order, none is before the game's first, and there are seals enough for them.

**The line under another face** (herald.stet, realm.stet)

- A face is marked just when it was chosen under this monarch, and presses could crown that person today. Forgetting a choice, so that it doesn't come back later, is only tested.
- The parchment is headed "Line of Succession" just when no face is marked, and then it has the real line.
- Otherwise it's headed with the marked person's name. It lists, by name and in order, the line that they'd have if presses crowned them today. Nobody who would have to abdicate first is in it.

**Hope, and looking back** (hope.stet, hindsight.stet, chances.stet, realm.stet)

Here "can be won" allows any number of presses in a day, and ignores the button's wait. So it may take a quicker hand than anyone has.

- The search finds hope just when the game is going on and can still be won.
- The look back's openings cover just the days that began with the game going on and a win to be had by pressing that day. They're in order, and none is broken in two.
- The years on offer are just those of this game that began with hope, so each can still be won.
- Going back gives the game as that year began, whatever was done since: the same day, monarch, reigns and seals, and the same people barred.

## What's only tested

- That a click, a tap or Enter chooses a face, that the page draws the mark, the heading and the rows that it's given, and that a choice is forgotten when it should be. Generated games in each of the six are played in two tabs, with faces chosen in only one, and must stay the same game.
- The relations and steps in a chosen face's line, and that choosing moves and scrolls nothing, which is measured at 360 by 640 and 640 by 360. That the mark is clear was judged from pictures. Keeping a chosen line up to date took about 0.2 ms a frame in Chromium, measured by hand late in Cradlemark's game.
- That the page shows that no path remains, and hurries, from the search's answer, and that "Go back" pauses the game at the year that's picked.
- When hope was lost, and whether an abdication lost it. That, hope itself, the openings and the years on offer are compared with a diary that the plain model keeps, trying every way of pressing in generated kingdoms.
- The causes and the rest of the look back's words, the first pick, the ribbon, and picking by pointer, finger and keys. That the look back fits is measured in 29 windows from 360 to 1920 wide and 360 to 1100 high.
- That the ribbon, its legend, the seals and the candle show with forced colours. It's read from the pixels, in Chromium's dark and light themes.
- That hope causes no stutter was measured by hand. The search runs once a reign, and took about 3 ms at most in Chromium, in the hardest of 1,000 invented kingdoms. Opening the look back there took about 60 ms.

- That the law's displayed words match what's applied. Every article is read back, and a plain model (model.tests) runs the succession from those words, counting steps as the help describes. It's compared with the game in generated kingdoms, and with the page in each of the six.
- That the astrologer finds a plan, and that waiting doesn't win. This is tried on the six and on 20 invented ones. On 2,000 small kingdoms, it's also compared with playing every game: no plan is shorter, among those that press once a year in years whose monarch and heir don't change. A quicker hand may do better.
- That a click, a tap, Space or Enter counts as one press, that it's timed by the real clock, and that nothing else changes the wait. A model counts the seals through generated runs of presses, pauses and restarts, and another does so for up to four fingers at once. The fingers are Chromium's emulated ones, and no real phone has been tried.
- What's in view, and that nothing covers anything else. It's measured in 64 windows from 360 to 1920 wide and 360 to 1100 high, with Chromium's default text size. With text of 17, 20 and 24 pixels, that and the size of all the words are measured in 17 windows, and the dialogs in three.
- That setting up a game, going back and "See the tree" scroll to the stage, and that playing doesn't. Each way is tried in three windows.
- The size of the two names and the room round them, the parents in a tooltip and the lines to them, which tooltip shows after runs of taps and clicks, and that a zoomed tree follows the keyboard. That those lines, the names under the arrow, and the words over a zoomed tree are easy to see was judged from pictures.
- How families grow, the names of relations, the chronicle's wording, the news and the layout.
- All that the page draws and its controls, against answers worked out by hand. That includes how it shows the line, the forecast, the chronicle, the omens and the plan. No test listens to the sound.

## What's checked as it runs

- "Go back" searches its year again, and refuses one without hope.
- The page offers an invented kingdom only after finding a plan for it that takes at least two abdications.
- Each child is born after everyone before it, to parents who are already in the family. A kingdom's first monarch is alive on its first day, and the astrologer needs that day to be in year 0 or later. The proofs take these as given.

## The code

It's in site/src, where each view's styles and each file's tests sit beside it.

| Part | Files |
|-|-|
| The rules | calendar, family, kinship, law, succession, realm |
| Making kingdoms | names, genealogy, astrologer, atlas |
| Hope, and looking back | hope, hindsight |
| The proofs of the astrologer's plan and of hope | rehearsal, chances |
| Words and positions | herald, chronicle, news, layout, lettering |
| State | game, honours, keys, fingers, sound |
| Views | app, masthead, tapestry, tree, portrait, emblem, throne, scrolls, guidance, epilogue, lookback, ribbon |

It uses Stet's look, icons, dialog, tooltips, floating, list_keys, shortcuts, data_table and zoomable, and leaves these:

- tree_view draws an outline in which each item has one parent, and a child of cousins has two.
- tabs selects as the arrow keys move, and choosing a kingdom abandons the game.
- tooltips isn't used on the tree, since a tooltip keeps the words that it opened with.
- range_slider has two thumbs, and the browser's own slider can't show years that are past its last choice, so the ribbon is a slider of its own, on list_keys.
- undo keeps a copy at each change, and the record of reigns already gives the game on any day.
- gestures counts a tap only if no other finger is down, and the big button has to count every one.
- toasts would cover the tree, since news comes about once a second.
