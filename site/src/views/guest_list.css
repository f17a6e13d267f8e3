.guest-list { display: inline-flex; gap: 3px; vertical-align: middle; }
.guest-list span { display: flex; padding: 2px; border-radius: 40% 40% 5px 5px; background: #ffe6a1; }
.guest-list .shut-out { background: none; filter: grayscale(1); opacity: 0.16; }
