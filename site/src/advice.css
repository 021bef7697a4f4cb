.advice {
  grid-column: 1 / -1;
  display: flex;
  gap: 1rem;
  align-items: center;
  justify-content: space-between;
  min-height: 3.4rem;
  padding-top: 0.5rem;
  border-top: 1px dashed #b9a988;
  color: #6a5c44;
}

.has-hint { color: #33281a }
p { margin: 0 }
.working { font-weight: 700 }
button { flex: none; min-width: 7.5rem; border-color: #b9822a; background: var(--gold); color: #33281a }
