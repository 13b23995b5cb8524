@import "stet/look";
@import "./layouts.css";

/* This is --wax. The build works the widgets' colours out from it, so it can't be a variable. */
@palette { color: #a3222f; gray: warm }

/* The colours that the style sheets share. Those with eight digits are see-through. */
:root {
  --cloth: #10302b;
  --deep-cloth: #0a211e;
  --light-cloth: #17413a;
  --cloth-shade: #10302b8c;
  --cloth-gloom: #10302bb8;
  --sheen: #ffffff1f;

  --parchment: #f6ecd4;
  --parchment-stitch: #f6ecd4a6;
  --parchment-stain: #b98c3a55;
  --ivory: #fff8e6;

  --ink: #33221a;
  --faded-ink: #6f5a48;
  --ink-shadow: #33221a66;
  --dark-ink-shadow: #33221a88;

  --honey: #ffc53d;
  --honey-glow: #ffc53d55;
  --honey-wash: #ffc53d80;
  --brass: #a8863a;

  --wax: #a3222f;
  --bright-wax: #c7343f;
  --wax-rim: #d63d48;
  --wax-rule: #a3222f55;
  --wax-hairline: #a3222f33;
  --rose: #f39db4;
}

:root {
  --spring: cubic-bezier(0.3, 1.4, 0.5, 1);
  --font-sans: "Iowan Old Style", "Palatino Linotype", Palatino, "Liberation Serif", serif;
  --font-heading: var(--font-sans);
  --font-size: 1rem;
  --radius: 6px;
}

/* Which length to use:

     px       For what mustn't grow with the text, such as borders and the gaps round the tree.
     rem      For the words that have to stay in the window, the room round them, and padding anywhere.
              It's the text size that the player asked for, as far as the window has room for that.
     --text   For the words of the parchments and the dialogs. Those can scroll, so this is always
              the size that was asked for.
     em       For what goes with the words beside it, whichever of those two they follow.

   A rem grows past 16 pixels only while the window is still --across rems wide and --down rems high.
   So each pair, times 16, is the window that a layout has to outgrow before its words do. */
:root {
  --across: 22.5; /* 360 pixels, the narrowest phone that's promised to fit. */
  --down: 46; /* 736 pixels, below which an upright phone is already using its smaller words. */
  --room: max(16px, min(100vw / var(--across), 100svh / var(--down)));
  /* Without the thousandths, Chromium may not notice a change of text size until a reload. */
  font-size: min(1rem, var(--room) + (1rem - 16px) / 1000);
}

/* With the button beside the faces, and the news beside the year, the stage needs more width and less
   height. These two, at 608 by 672 pixels, and the 27 below aren't exact limits, but leave a margin. */
@variant not-narrow { :root { --across: 38; --down: 42 } }

/* 1024 pixels, the least that has the parchments beside the tree. */
@variant not-one-column { :root { --across: 64 } }

/* 432 pixels. The whole panel has to fit under the masthead, so a phone's words stay as they are. */
@variant sideways { :root { --down: 27 } }

/* 640 pixels, the narrowest phone on its side that's promised to fit. */
@variant sideways-in-one-column { :root { --across: 40 } }

@property --text { syntax: "<length>"; inherits: true; initial-value: 16px }

body { --text: 1em; background: var(--deep-cloth); font-size: medium }

@media (prefers-reduced-motion: reduce) {
  * { animation: none !important; transition: none !important }
}

dialog {
  --font-size: var(--text);
  --secondary: #e8d8b0;
  --accent: #dfcb9a;
  --border: var(--wax-hairline);
  border: 4px double var(--brass);
  background: var(--parchment);
  color: var(--ink);
  font-size: var(--text);
}
