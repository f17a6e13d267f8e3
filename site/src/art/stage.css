.glowing { filter: drop-shadow(0 0 2px color-mix(in srgb, var(--pale-gold) 80%, transparent)); }
