@import "stet/look";

@palette { color: #9c3327; gray: warm }

:root {
  --font-sans: "Iowan Old Style", "Palatino Linotype", Palatino, Georgia, "Liberation Serif", serif;
  --font-heading: var(--font-sans);
  --font-size: 17px;
  --radius: 4px;
  --red-pencil: #a8301f;
  --green-ink: #2c6040;
  --glide: cubic-bezier(0.3, 0.1, 0.2, 1);
}

/* The album lies open on a gingham tablecloth. */
html {
  background:
    repeating-linear-gradient(0deg, #8f2a2066 0 28px, transparent 28px 56px),
    repeating-linear-gradient(90deg, #8f2a2066 0 28px, transparent 28px 56px), #d9c3a5;
}

body { background: none; }

:where(.book) button:not(.primary, .danger) { border: 1px solid #bda274; background: #fbf3df; }
:where(.book) button:not(.primary, .danger):enabled:hover { background: white; }
.book .confirm { background: var(--background); }

/* Paper is the same color by day and by night, so the album is always light. */
.book {
  --background: #f5ead0;
  --foreground: #35251a;
  --muted-foreground: #6b553d;
  --border: #cdb98f;

  display: grid;
  grid-template-columns: clamp(21rem, 30%, 25rem) minmax(0, 1fr);
  width: min(100% - 2rem, 100rem);
  height: max(100dvh - 2rem, 36rem);
  margin: 1rem auto;
  padding: 9px;
  border-radius: 12px;
  background: #31453a;
  box-shadow: 0 10px 28px #2a120899, inset 0 0 0 1px #ffffff1f;
}

.notes-page, .tree-page { position: relative; min-width: 0; min-height: 0; }

.notes-page {
  display: flex;
  flex-direction: column;
  gap: 0.85rem;
  padding: 1.2rem 1.7rem 1.2rem 1.4rem;
  overflow-y: auto;
  border-radius: 5px 0 0 5px;
  background: linear-gradient(270deg, #5c3a164d, #5c3a1610 14px, transparent 40px), url(./grain.svg), var(--background);
}

h1 { margin: 0 0 0.3rem; font-size: 1.6rem; letter-spacing: -0.01em; }
header p { margin: 0; line-height: 1.35; }

.tree-page {
  display: flex;
  flex-direction: column;
  overflow: hidden;
  border-radius: 0 5px 5px 0;
  background:
    linear-gradient(90deg, #5c3a1659, #5c3a1614 16px, transparent 50px),
    url(./grain.svg),
    radial-gradient(ellipse at center, #f1e3c3 55%, #dfc795);
}

/* On a phone, the two pages become one column, and the field stays in reach below the tree. */
@media (max-width: 900px) {
  .book {
    display: flex;
    flex-direction: column;
    gap: 0.8rem;
    width: min(100%, 36rem);
    height: auto;
    min-height: 100dvh;
    margin: 0 auto;
    padding: 0.9rem;
    border-radius: 0;
    background: url(./grain.svg), var(--background);
  }

  .notes-page { display: contents; }
  .tree-page { order: 1; margin: 0 -0.9rem; border-radius: 0; background: url(./grain.svg), #e9d7ae; }
  .card-form, .tally, .verdict, .tools, .sharing, .story { order: 2; }
}

@media (prefers-reduced-motion: reduce) {
  *, *::before, *::after { animation: none !important; transition: none !important; }
}
