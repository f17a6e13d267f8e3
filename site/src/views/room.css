.room { display: grid; }
.room > span, .room::after { grid-area: 1 / 1; }
.room::after { content: attr(data-longest); visibility: hidden; }
