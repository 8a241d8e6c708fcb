figure { display: grid; gap: 0.5rem; margin: 0 }
figcaption { --gap: 1rem; font-size: 0.9em }

.key { display: flex; align-items: center; gap: 0.35rem }
.key::before { content: ""; width: 0.8em; height: 0.8em; border: 1px solid #7d5833; border-radius: 50%; background: #fffaf0 }
.key.joined::before { background: var(--gold) }
.key.marked::before { background: var(--lapis); border-color: var(--lapis) }
