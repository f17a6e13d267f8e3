// Words that follow the chart, in as much room as their longest form takes. If they resized the
// page, the chart would move between two presses, and the second would land on another link.
pub view Room(longest: Str, children: view()) {
  <span class="room" data-longest={longest}><span>children()</span></span>
}
