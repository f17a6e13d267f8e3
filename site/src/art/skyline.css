.skyline { display: block; width: 100%; height: 100%; }
.buildings { filter: var(--lighting); transition: filter 0.9s; }
.stars, .moon { fill: #fff6d8; opacity: var(--starlight); transition: opacity 0.9s; }
.sun { fill: #fff2b8; translate: 0 var(--sun-depth); transition: translate 1.4s ease-out; }
.window { fill: #2e2c4a; opacity: 0.7; transition: fill 0.9s; }
.window.lit { fill: var(--lamp); opacity: 1; }
