/* It lies over the foot of the stories, so that no button moves or is covered. */
.confirmation { position: absolute; inset: auto 0 calc(100% + 1.5cqw); pointer-events: none }

.confirmation p {
  display: flex;
  align-items: center;
  justify-content: center;
  gap: 0.4em;
  margin: 0;
  padding: 0.5em;
  background: var(--good);
  font-size: max(0.9rem, 2.8cqw);
  font-weight: 700;
  animation: appear 0.2s ease-out;
}

@keyframes appear { from { opacity: 0 } }
