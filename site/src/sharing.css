.sharing { display: flex; flex-wrap: wrap; align-items: center; gap: 0.4rem 0.7rem; }
p { flex: 1 1 6rem; margin: 0; color: var(--muted-foreground); font-style: italic; line-height: 1.2; }

blockquote {
  width: 100%;
  margin: 0;
  padding: 0.45rem 0.7rem;
  border: 1px dashed var(--border);
  background: #fffaee;
  color: inherit;
  font-size: 0.9rem;
  overflow-wrap: anywhere;
  white-space: pre-line;
  user-select: all;
}
