/* The sign takes up no room, so nothing moves as it comes and goes. */
.more { position: sticky; bottom: 0; display: flex; align-items: end; justify-content: center; height: 0; pointer-events: none }

span {
  display: flex;
  align-items: center;
  gap: 0.3em;
  padding: 0.2em 0.9em;
  border: 1px solid var(--ink);
  border-radius: 1em;
  background: var(--amber);
  color: var(--ink);
  font: 700 max(0.75rem, 0.75em) / 1.2 var(--font-sans);
  user-select: none;
  -webkit-user-select: none;
}
