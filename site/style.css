@import "stet/look";
@import "./layouts.css";

@palette { color: #a3222f; gray: warm }

:root {
  --cloth: #10302b;
  --deep-cloth: #0a211e;
  --parchment: #f6ecd4;
  --ink: #33221a;
  --faded-ink: #6f5a48;
  --honey: #ffc53d;
  --wax: #a3222f;
  --rose: #f39db4;
  --spring: cubic-bezier(0.3, 1.4, 0.5, 1);
  --font-sans: "Iowan Old Style", "Palatino Linotype", Palatino, "Liberation Serif", serif;
  --font-heading: var(--font-sans);
  --font-size: 1rem;
  --radius: 6px;
}

/* The layout is chosen in pixels, so it's the same at any text size. A rem is the browser's text
   size, but it grows past 16 pixels only while the window is still --across by --down of them. */
:root {
  --across: 22.5;
  --down: 46;
  --room: max(16px, min(100vw / var(--across), 100svh / var(--down)));
  /* Without the thousandths, Chromium may not notice a change of text size until a reload. */
  font-size: min(1rem, var(--room) + (1rem - 16px) / 1000);
}

@variant not-narrow { :root { --across: 38; --down: 42 } }
@variant not-one-column { :root { --across: 64 } }
@variant sideways { :root { --down: 27 } }
@variant sideways-in-one-column { :root { --across: 40 } }

/* The parchments and the dialogs can scroll, so they go by --text, which is the size asked for. */
@property --text { syntax: "<length>"; inherits: true; initial-value: 16px }

body { --text: 1em; background: var(--deep-cloth); font-size: medium }

@media (prefers-reduced-motion: reduce) {
  * { animation: none !important; transition: none !important }
}

dialog {
  --font-size: var(--text);
  --secondary: #e8d8b0;
  --accent: #dfcb9a;
  --border: #a3222f33;
  border: 4px double #a8863a;
  background: var(--parchment);
  color: var(--ink);
  font-size: var(--text);
}
