.glowing { filter: drop-shadow(0 0 2px #ffedb8cc); }
