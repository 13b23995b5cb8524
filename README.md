# The Art of Abdicating

A one-button game in a web page. A tangled royal family grows at a year per second, and all you can do is make the monarch abdicate. Get the crown to a distant beekeeping cousin before the cousin dies or the line ends.

    stet run --watch    # serves it at http://127.0.0.1:8080, and needs Node 22.15 or later
    stet test           # a few of the tests need Chromium
    stet prove

It's written in Stet, whose pages are experimental. It has been tried only in Chromium.

## How to play

Press the button, or Space, to begin and then to abdicate. P pauses, and R starts over. Space always means the big button, so use Enter on the others.

The law counts steps of blood from whoever reigns, so each monarch has a different line of succession. The faces beside the button show where the crown would go if each abdicated today. They turn gold when a birth, a wedding or a death opens a path to the beekeeper. You can also move the crown early, to make an opening of your own.

There are six kingdoms, each with its own law, and the page can invent more. Fewer abdications earn more bees. After a loss, the astrologer will tell you which years to press in.

## The rules

From the brief:

- There is exactly one monarch until the line ends.
- Anyone who abdicates is barred for good.
- The heir always follows from the displayed law.
- A person related by two routes appears in the succession only once.

Decided here, where the brief is silent:

- Each abdication takes one of a few wax seals, since otherwise pressing without a pause wins too often. Once they're gone, the remaining years pass eight times as fast.
- The dynasty survives until a monarch leaves the throne with no heir. A crowned beekeeper wins, with or without an heir, and even if it was a death that brought the crown.
- A kingdom's births, weddings and deaths are the same in every game, and its beekeeper dies after 40 years.
- Marrying abroad bars someone from succeeding, but doesn't unseat a monarch.
- Nobody can abdicate while the game is paused.

## What's proved

These hold for every family, law and timing of presses, for calls that return.

- The monarch is alive, and has never reigned before. No reign is struck from the record, so whoever abdicates is never crowned again.
- Each reign begins on the day that the one before ended. It goes to the person whom the law put first on that day, and the throne is empty only if the law allowed nobody.
- The line of succession has everyone whom the law allows and nobody else, in the law's order, with each person once.
- Time alone ends a reign only on the day of the monarch's death, and there are never more abdications than seals.
- Nobody is counted as more steps away than any route through a shared ancestor makes them.

"The law" there is the second statement of it, at the end of succession.stet. That shares with the code the helpers that count steps and that say who has married or abdicated.

## What's only tested

- Those helpers, including that the count of steps is that of a real route.
- That the law's displayed words match what's applied.
- That a kingdom can be won by the astrologer's plan, and not by waiting. This is tried on the six and on 20 invented ones, and the page offers an invented one only after finding a plan for it. The plan isn't always the shortest.
- How families grow, the names of relations, the forecast, the chronicle, the news and the layout.
- All that the page draws and its controls, against answers worked out by hand. No test listens to the sound.

## The code

It's in site/src, where each view's styles and each file's tests sit beside it.

| Part | Files |
|-|-|
| The rules | calendar, family, kinship, law, succession, realm |
| Making kingdoms | names, genealogy, astrologer, atlas |
| Words and positions | herald, chronicle, news, layout |
| State | game, honours, keys, sound |
| Views | app, masthead, tapestry, tree, portrait, emblem, throne, scrolls, guidance, epilogue |

It uses Stet's look, icons, dialog, tooltips, shortcuts, data_table and zoomable, and leaves these:

- tree_view draws an outline in which each item has one parent, and a child of cousins has two.
- tabs selects as the arrow keys move, and choosing a kingdom abandons the game.
- toasts would cover the tree, since news comes about once a second.
