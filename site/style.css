@import "stet/look";
@import "./styles/years.css";
@import "./styles/chart.css";
@import "./styles/lists.css";
@import "./styles/dialogs.css";
@import "./styles/print.css";

@palette { color: #a5311f; gray: warm }

/* The colors are a scribe's: lapis for the fixed cycle, cinnabar for the movable one, gold where
   they meet, and verdigris for the copying. */
:root {
  --lapis: light-dark(#27498c, #93b1f0);
  --cinnabar: light-dark(#a5311f, #f0917c);
  --gold: light-dark(#d9a521, #d9ad45);
  --gold-text: light-dark(#7d5a00, #e8c468);
  --verdigris: light-dark(#2b6b5a, #7cc4ae);
  --ink: light-dark(#2b2118, #efe5d2);
  --faded-ink: light-dark(#6b5c49, #b3a58e);
  --parchment: light-dark(#f3ead6, #191511);
  --leaf: light-dark(#fdf9ee, #241e18);
  --ruling: light-dark(#dccdab, #453a2d);

  --background: var(--leaf);
  --secondary: light-dark(#f7eed8, #332a20);
  --muted: light-dark(#f7eed8, #30281f);
  --accent: light-dark(#faeecb, #362c20);
  --border: var(--ruling);
  --muted-foreground: var(--faded-ink);
  --primary-text: var(--cinnabar);
  --input: light-dark(#80705a, #94866f);

  --font-heading: "Iowan Old Style", "Palatino Linotype", Palatino, Georgia, "Liberation Serif", serif;
  --font-sans: Seravek, "Segoe UI", "Liberation Sans", system-ui, sans-serif;
  --radius: 5px;
}

html, body { background: var(--parchment); color: var(--ink) }

main {
  display: grid;
  grid-template-columns: minmax(0, 1fr);
  gap: 1rem;
  max-width: 96rem;
  margin: 0 auto;
  padding: 1.25rem clamp(0.75rem, 2.5vw, 2rem) 4rem;
}

h1, h2, h3, p { margin: 0 }
h1, h2, h3 { font-family: var(--font-heading); letter-spacing: 0 }

/* The fill of a button is close to the parchment's, so it has a ruled edge too. */
:is(button:not(.plain, .ghost, .link, .primary, [role], th *, .segmented *), .segmented) {
  border: 1px solid var(--ruling);
}

.fixed { --tint: var(--lapis) }
.movable { --tint: var(--cinnabar) }

.masthead {
  display: flex;
  flex-wrap: wrap;
  align-items: center;
  justify-content: space-between;
  gap: 0.5rem 1rem;
  padding-bottom: 0.75rem;
  border-bottom: 3px double var(--gold);

  h1 { font-size: clamp(1.6rem, 4vw, 2.1rem); font-weight: 500 }
  h1 span { color: var(--tint) }
  p { margin: 0; color: var(--faded-ink) }
}
