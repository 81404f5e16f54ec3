ul { display: grid; gap: 2px; margin: 0; padding: 0; list-style: none; outline: none; }
li { display: flex; align-items: center; gap: 0.4rem; margin: 0; }
p { flex: 1; margin: 0; }
.tonight p { font-weight: 600; color: white; }
button { flex: none; padding-inline: 0.45rem; font-size: 0.9em; background: #38bdf81c; }
button:hover { background: #38bdf838; }

li::before { content: ""; flex: none; width: 0.9rem; border-top: 2px solid var(--line); }
.tonight::before { border-top-width: 4px; }
.untouched::before { border-top-style: dashed; }

@media (max-width: 27rem) {
  ul { font-size: 0.75rem; }
  button { width: 4.8rem; height: auto; padding: 2px; font-size: 0.7rem; line-height: 1.15; white-space: normal; }
}
