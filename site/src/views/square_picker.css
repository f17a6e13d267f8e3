.places { display: grid; gap: 0.5rem; }
.places label { padding: 0.6rem 0.8rem; border: 1.5px solid #e6d9ba; border-radius: 10px; cursor: pointer; }
.places label:has(:checked) { border-color: #d8a742; background: var(--pale-gold); }
.places span { display: grid; }
.places small { color: var(--muted-foreground); font-weight: 400; }

/* The warning stays in view where the dialog has to scroll, and a field with the focus clears it. */
form { display: flex; flex-direction: column; }
.alert { position: sticky; bottom: -1rem; box-shadow: 0 0 0 0.5rem var(--paper); }
input { scroll-margin-bottom: 7rem; }
