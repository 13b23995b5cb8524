@import "stet/look";

@palette { color: #a3222f; gray: warm }

:root {
  --cloth: #10302b;
  --deep-cloth: #0a211e;
  --parchment: #f6ecd4;
  --ink: #33221a;
  --faded-ink: #6f5a48;
  --honey: #ffc53d;
  --wax: #a3222f;
  --rose: #f39db4;
  --spring: cubic-bezier(0.3, 1.4, 0.5, 1);
  --font-sans: "Iowan Old Style", "Palatino Linotype", Palatino, "Liberation Serif", serif;
  --font-heading: var(--font-sans);
  --font-size: 1rem;
  --radius: 6px;
}

body { background: var(--deep-cloth) }

@media (prefers-reduced-motion: reduce) {
  * { animation: none !important; transition: none !important }
}

dialog {
  --secondary: #e8d8b0;
  --accent: #dfcb9a;
  --border: #a3222f33;
  border: 4px double #a8863a;
  background: var(--parchment);
  color: var(--ink);
}
