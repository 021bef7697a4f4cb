.chisel { display: grid; grid-template-columns: auto 1fr auto; gap: 0.8rem 1rem; align-items: center }

.close-up {
  display: grid;
  width: 9.5rem;
  padding: 0.35rem;
  border-radius: 0.7rem;
  background: var(--limestone);
  box-shadow: inset 2px 2px 4px #4a351680, 0 0 0 1px #6b573350;
}

.close-up > :global(svg) { grid-area: 1 / 1 }
.caption p { margin: 0.2rem 0 0 }
.refusal { color: var(--cinnabar); font-weight: 600 }

.candidates { grid-column: 1 / -1; display: grid; grid-template-columns: repeat(10, 1fr); gap: 0.3rem }

.candidate {
  display: grid;
  grid-template-columns: 100%;
  gap: 0;
  min-width: 0;
  padding: 0.25rem 0.2rem 0.1rem;
  border: 1px dashed #b9a98880;
  border-radius: 0.45rem;
  color: #b5a789;
  font-size: 0.8rem;
  text-align: center;
}

.candidate span { color: #7b6e55 }
.allowed { border: 1px solid #a58f62; background: #fffaf0; color: #7d3a26; box-shadow: 0 2px 0 #a58f62 }
.allowed span { color: inherit; font-weight: 700 }
.allowed:hover { border-color: var(--maya-blue); color: var(--maya-blue) }
.candidate[aria-pressed="true"] { border-color: #0a5764; background: var(--maya-blue); color: white; box-shadow: 0 2px 0 #0a5764 }
