.advice {
  grid-column: 1 / -1;
  display: flex;
  gap: 1rem;
  align-items: center;
  justify-content: space-between;
  min-height: 3.4rem;
  padding-top: 0.5rem;
  border-top: 1px dashed var(--ruled-line);
  color: var(--faded-ink);
}

.has-hint { color: var(--ink) }
p { margin: 0 }
.working { font-weight: 700 }
button { flex: none; min-width: 7.5rem; border-color: var(--dark-gold); background: var(--gold); color: var(--ink) }
