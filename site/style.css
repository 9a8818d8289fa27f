@import "stet/look";

@palette { color: #b4530a; gray: warm; buttons: ink }

/* The page is printed in two inks on newsprint, whatever the device's theme is. */
:root {
  --paper: #f1e9d6;
  --ink: #211c17;
  --amber: #ffc552;
  --rust: #a2440a;
  --salt: #fffdf6;
  --radius: 0px;
  --font-sans: "Iowan Old Style", Georgia, "Liberation Serif", "Times New Roman", serif;
  --font-heading: var(--font-sans);
}

/* Without "only", a browser's automatic dark mode would turn the inks around. The look sets a scheme
   on main too. */
:root, main { color-scheme: only light }

html, body, main { background: var(--paper); color: var(--ink) }

/* On a short window the page narrows, so that the picture and its controls are seen together. */
main {
  max-width: clamp(68rem, (100dvh - 15rem) * 2.38, 104rem);
  margin: 0 auto;
  padding: 0.75rem clamp(0.75rem, 2.5vw, 2rem) 3rem;
}

/* Either way up, a phone's first screen is for the headline, the two main buttons and the picture.
   story.css and controls.css put them in that order. */
@media (width < 46rem), (height < 32rem) {
  main { display: flex; flex-wrap: wrap; align-items: center; column-gap: 0.6rem; padding-top: 0 }
  main > * { flex-basis: 100%; min-width: 0 }
}

.toast { border: 1px solid var(--ink); background: var(--salt); box-shadow: 3px 3px var(--ink); color: var(--ink) }
kbd kbd { border-color: var(--ink); color: var(--ink) }
