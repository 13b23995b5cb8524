/* Which layouts there are, and when each applies. Every query on the window's size is here.

   A style sheet names one as `@variant sideways { … }`, or its opposite as `@variant not-sideways`.
   The build turns that into a plain @media rule, and refuses a name that isn't here. This is the only
   thing that Tailwind is used for, so its theme is emptied, and its reset and classes are left out. */
@import "tailwindcss/theme" layer(theme);
@theme { --*: initial; }

/* The sizes that the layouts share. They're in pixels, so a window has the same layout at any text
   size. */
@custom-variant narrow (@media (width < 736px)); /* An upright phone. */
@custom-variant tall (@media (height >= 736px));
@custom-variant short (@media (height < 608px));
@custom-variant very-short (@media (height < 480px)); /* A phone on its side. */

/* Where the tree, the button's panel and the parchments go. With neither of these, as on a desktop,
   the panel is under the tree and the parchments are beside both. A phone on its side has both.

     one-column   The parchments are below the window, and have to be scrolled to.
     sideways     The panel is beside the tree, since there's no height for it underneath. */
@custom-variant one-column (@media (width < 1024px));
@custom-variant sideways { @variant short { @media (width >= 544px) { @slot; } } }
@custom-variant sideways-in-one-column { @variant sideways { @variant one-column { @slot; } } }

/* The rest each change one part. Two blocks in a row mean "either", and one inside another "both". */

/* The panel stays at the window's foot while the parchments are scrolled to. */
@custom-variant sticky-panel { @variant one-column { @media (height >= 544px) { @slot; } } }

/* The advice, the faces and the button are one above another. */
@custom-variant stacked-panel {
  @variant narrow { @slot; }
  @variant short { @slot; }
}

/* The year, the news and the goal lie over the tree's empty corners and foot. */
@custom-variant large-tree (@media (width >= 1280px) and (height >= 640px));

/* The tree may be drawn so small that some names have to be left out. */
@custom-variant maybe-small-tree { @media (width < 1280px), (height < 800px) { @slot; } }

/* The goal and the astrologer's plan are in smaller words. */
@custom-variant small-guidance {
  @variant narrow { @variant not-tall { @slot; } }
  @variant short { @slot; }
}

/* The look back has smaller words and gaps. */
@custom-variant small-look-back {
  @variant narrow { @slot; }
  @variant very-short { @slot; }
}

/* The kingdoms don't fit beside the title, and get a row of their own. Where height is scarce too,
   their buttons shrink, and where there's the width for it, they're squeezed back into one row. */
@custom-variant crowded-masthead (@media (width < 1152px));
@custom-variant small-kingdoms {
  @variant crowded-masthead { @variant not-tall { @slot; } }
  @variant short { @slot; }
}
@custom-variant squeezed-masthead {
  @variant sideways { @slot; }
  @variant crowded-masthead { @variant not-tall { @variant not-narrow { @slot; } } }
}

/* These three ask whether some words fit, so they go by the text size. In a query, a rem is always
   the size that the player asked for. At 16 pixels, 38rem is `short`, and 46rem is `tall`. */

/* The three parchments don't fit above one another, so their column scrolls. */
@custom-variant cramped-parchments { @variant not-one-column { @media (height < 38rem) { @slot; } } }

/* There are three lines of news at most. At 736 pixels high, a fourth line of large text would cover
   a relative. */
@custom-variant brief-news {
  @media (height < 46rem) { @slot; }
  @variant one-column { @slot; }
}

/* Large text leaves a phone room for only half of the ribbon's dates. */
@custom-variant sparse-dates (@media (360px <= width < 20rem));
