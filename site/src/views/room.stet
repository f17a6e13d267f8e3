// Room for whatever changes with the chart's marks. If that resized the page, the chart would move
// between two presses, and the second would land on another link.

// Words, in as much room as their longest form takes.
pub view Room(longest: Str, children: view()) {
  <span class="room" data-longest={longest}><span>children()</span></span>
}

// Room for at least this many rows, whether or not they're there. Each item of a list inside takes
// exactly one row, whatever it says. The caller's style sheet sets --row-height.
pub view RoomForRows(rows: Int, children: view(), ...div) {
  <div class="rows" style.--rows="{rows}" ...>children()</div>
}
