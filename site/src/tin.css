.tin { width: min(58rem, 100vw - 1.5rem); max-width: none; background: var(--background); }
header { display: grid; grid-template-columns: 1fr auto auto; align-items: center; gap: 0 1rem; margin: 0; }
h2 { margin: 0; font-size: 1.5rem; }

nav, ol, ul {
  display: grid;
  grid-template-columns: repeat(auto-fill, minmax(15.5rem, 1fr));
  gap: 0.7rem;
  margin: 0.8rem 0;
  padding: 0;
  list-style: none;
}

li { margin: 0; }
nav { padding-bottom: 0.9rem; border-bottom: 3px double var(--border); }
nav a:first-child { grid-column: 1 / -1; background: #f8e9a6; }
nav a:first-child:hover { rotate: -0.4deg; }
nav a:first-child strong { font-size: 1.25rem; }

a {
  display: grid;
  grid-template-rows: auto auto 1fr;
  height: 100%;
  padding: 0.4rem 0.7rem;
  color: inherit;
  text-decoration: none;
  transition: rotate 150ms;
}

/* A leaf's card has its button on it too, so the link is only a part of it. */
nav a, ol a, .leaves li { background: #fffaee; box-shadow: 1px 2px 4px #3d260f4d; }
nav a:hover, ol a:hover { rotate: -1.2deg; }
.leaves a:hover small { color: var(--red-pencil); }
nav a[aria-current], ol a[aria-current], .leaves li:has([aria-current]) { outline: 2px solid var(--green-ink); }
a strong { border-bottom: 1.5px solid #d98b83; font-style: italic; }
a small { margin-top: 0.25rem; color: #23407c; font-size: 0.75rem; word-spacing: 0.2em; }

.record {
  display: flex;
  flex-wrap: wrap;
  gap: 0.2rem 0.5rem;
  align-items: center;
  justify-content: space-between;
  min-height: 1.7rem;
  color: var(--muted-foreground);
  font-size: 0.85rem;
}

.record :global(.stamp) { font-size: 0.62rem; animation: none; }

form { display: flex; flex-flow: row wrap; gap: 0.3rem 0.5rem; margin: 0; }
label, #problem { width: 100%; margin: 0; }
label { font-size: 1rem; font-weight: bold; }
input { flex: 1 1 14rem; width: auto; background: #fffaee; text-transform: uppercase; }
#problem { color: var(--muted-foreground); font-style: italic; }
#problem.mistake { color: var(--red-pencil); }

.leaves { margin-top: 0.8rem; padding-top: 0.7rem; border-top: 3px double var(--border); }
h3 { margin: 0; font-size: 1.2rem; }
.leaves ul { grid-template-columns: repeat(auto-fill, minmax(min(20rem, 100%), 1fr)); }
.leaves li { display: grid; grid-template-columns: minmax(0, 1fr) auto; align-items: center; }
.leaves a { grid-template-rows: auto 1fr; }
.leaves button { min-height: 2.6rem; margin-inline-end: 0.5rem; padding-inline: 0.5rem; font-size: 0.85rem; }
.leaves small { margin: 0; border-bottom: 1.5px solid #d98b83; font-size: 0.9rem; font-weight: bold; }

/* The warning stays in view, and whatever has the focus is scrolled clear of it. */
.tin:has(.alert) { scroll-padding-bottom: 7rem; }
.alert { position: sticky; bottom: 0; border-left: 4px solid var(--red-pencil); line-height: 1.25; }

/* On a phone, the past days go two abreast, so that the recipes aren't far below. */
@media (max-width: 600px) {
  .tin { padding-inline: 0.8rem; }
  header { grid-template-columns: 1fr auto; }
  header button { grid-area: 1 / 2; }
  nav { grid-template-columns: repeat(2, minmax(0, 1fr)); gap: 0.5rem; }
  nav a + a { padding-inline: 0.5rem; font-size: 0.85rem; }
}
