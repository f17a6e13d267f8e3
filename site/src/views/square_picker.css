.places { display: grid; gap: 0.5rem; }
.places label { padding: 0.6rem 0.8rem; border: 1.5px solid #e6d9ba; border-radius: 10px; cursor: pointer; }
.places label:has(:checked) { border-color: #d8a742; background: #ffedb8; }
.places span { display: grid; }
.places small { color: var(--muted-foreground); font-weight: 400; }
