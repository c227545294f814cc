main {
  display: grid;
  justify-content: center;
  grid-template-columns: min(100%, 100dvh - 8rem);
  gap: 1rem;
  padding: 1rem;
}

.prompter { position: relative }
.cover { position: absolute; inset: 0; display: grid; place-content: center }
