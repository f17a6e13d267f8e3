.cage-picture { display: block; width: 100%; }
.doorway { fill: #33293a; stroke: #7d5537; stroke-width: 2; transition: fill 0.25s; }
.open .doorway { fill: var(--pale-gold); }
.plaque { fill: #fffdf6; stroke: var(--visitor); stroke-width: 2; }

.grate {
  stroke: #a7adbf;
  stroke-width: 2.4;
  transform-origin: 0 -48px;
  transition: scale 0.25s, opacity 0.25s;
}

.open .grate { scale: 1 0; opacity: 0; }
