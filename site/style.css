@import "stet/look";

@palette { color: #1453a8; gray: warm }

/* The map is a sheet of paper, so the page stays light. The poster has these colors too. */
:root {
  --ink: #1b2340;
  --paper: #fffdf8;
  --stone: #f6f3ea;
  --signal: #f4b400;
  --font-heading: "Gill Sans", "Gill Sans MT", "Helvetica Neue", Arial, sans-serif;
}

/* Toasts keep clear of the dials. */
.toasts { --toasts-inset: 5.5rem 1rem auto auto }
