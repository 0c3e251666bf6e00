.verdict { display: flex; align-items: center; gap: 0.7rem; }
.verdict:has(p) { padding: 0.55rem 0.75rem; background: #f8e9a6; box-shadow: 1px 2px 4px #3d260f40; rotate: 0.5deg; }
.verdict:not(:has(p)) { margin-bottom: -0.85rem; }
.verdict p { flex: 1; margin: 0; line-height: 1.3; }

.stamp {
  display: inline-block;
  padding: 0.15em 0.55em;
  border: 0.25em double;
  border-radius: 0.4em;
  font-weight: bold;
  letter-spacing: 0.1em;
  text-transform: uppercase;
  white-space: nowrap;
  opacity: 0.88;
  rotate: -5deg;
  animation: thump 260ms 700ms ease-in backwards;
}

.over_target { color: #23407c; }
.on_target { color: var(--green-ink); }
.under_target { color: var(--red-pencil); }

@keyframes thump {
  from { scale: 2.4; opacity: 0; }
}

.streak { display: inline-flex; align-items: center; gap: 0.25rem; color: var(--red-pencil); font-weight: bold; white-space: nowrap; }
.unlit { color: var(--muted-foreground); }

.story h2 { margin: 0 0 0.2rem; font-size: 1.05rem; font-style: italic; letter-spacing: 0; }
.story ul { margin: 0; padding-left: 1.1rem; font-size: 0.88rem; line-height: 1.45; }
.story li { margin: 0; }
.story span { color: var(--muted-foreground); }
