.recipe {
  padding: 0.45rem 1rem 0.6rem;
  background: #fffaee;
  box-shadow: 1px 2px 4px #3d260f4d;
  rotate: -0.8deg;
}

.recipe header {
  display: flex;
  align-items: center;
  justify-content: space-between;
  margin: 0 -1rem;
  padding: 0 0.5rem 0.3rem 1rem;
  border-bottom: 1.5px solid #d98b83;
}

.recipe h2 { margin: 0; font-size: 1.2rem; font-style: italic; letter-spacing: 0; }

.recipe p {
  margin: 0;
  background: repeating-linear-gradient(transparent 0 calc(1.6rem - 1px), #c4d6e1 0 1.6rem);
  color: #23407c;
  font-size: 1.06rem;
  font-style: italic;
  line-height: 1.6rem;
}

.recipe footer { margin: 0.3rem 0 -0.25rem; font-size: 0.9rem; line-height: 1.2; text-align: end; }
.recipe strong { color: var(--red-pencil); letter-spacing: 0.08em; }

.blot {
  padding: 0.1em 0.7em;
  border-radius: 60% 45% 55% 40% / 55% 65% 45% 60%;
  background: radial-gradient(#7b2a35, #96453f 70%, #b5745c);
  box-shadow: 0 0 3px 1px #b5745c;
  color: #e9c3b4;
}

.card-form { display: grid; grid-template-columns: minmax(0, 1fr) auto; gap: 0.3rem 0.5rem; }
.card-form label, .card-form p { grid-column: 1 / -1; margin: 0; }
.card-form label { font-size: 1rem; font-weight: bold; }
.card-form button { min-height: 3rem; font-size: 1rem; }

.card-form input {
  height: 3rem;
  background: #fffaee;
  font-size: 1.6rem;
  letter-spacing: 0.35em;
  text-align: center;
  text-transform: uppercase;
}

#notice { min-height: 2.7em; color: var(--muted-foreground); font-style: italic; line-height: 1.35; }
#notice.mistake { color: var(--red-pencil); }
.card-form .alert { padding: 0.3rem 0.7rem; border-left: 4px solid var(--red-pencil); line-height: 1.25; }

.tally { display: flex; margin: 0; padding: 0.35rem 0; border-block: 3px double var(--border); }
.tally div { display: flex; flex: 1; flex-direction: column-reverse; text-align: center; }
.tally dt { color: var(--muted-foreground); font-size: 0.9rem; }
.tally dd { margin: 0; font-size: 1.8rem; font-weight: bold; line-height: 1.1; }

/* The mark is penciled beside the best, with the label under both. */
.tally .best:has(.mark) { flex: 1.7; flex-flow: row wrap; align-items: center; justify-content: center; column-gap: 0.35rem; }
.tally .best:has(.mark) dt { order: 1; width: 100%; }
.tally dd.mark { max-width: 4.8rem; color: #23407c; font-size: 0.8rem; font-style: italic; font-weight: normal; text-align: start; }

.tools { display: flex; flex-wrap: wrap; gap: 0.4rem; }
.tools button { flex: 1 1 auto; }

@media (max-width: 900px) {
  .card-form {
    position: sticky;
    bottom: 0;
    z-index: 2;
    margin: -0.8rem -0.9rem;
    padding: 0.3rem 0.9rem;
    background: var(--background);
    box-shadow: 0 -2px 6px #3d260f33;
  }

  .card-form input, .card-form button { height: 2.7rem; min-height: 0; }
  #notice { font-size: 0.9rem; }
}
