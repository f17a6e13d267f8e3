input { flex: 1 1 9rem; width: auto; }
button.lamp { width: var(--big-button-size); padding: 0; border-radius: 50%; }
.segmented { background: #1b1a33; }
.segmented [aria-pressed="true"] { background: var(--gold); color: var(--ink); }
.segmented[aria-label^="Night"]::before { content: "Night"; align-self: center; padding: 0 0.5rem; color: #b9b4d6; font-size: 0.85rem; }
.strip p { flex: none; }
