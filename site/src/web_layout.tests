import ./rules/web { possible_links }

test "every arrow leaves its visitor's card, and points into its target's" {
  for link in possible_links {
    curve = curve_of(link)
    inward = if link is :takes(_, _) { -1.0 } else { 1.0 }
    source = node_at(Point { x: curve.start.x, y: curve.start.y + inward })
    target =
      node_at(Point { x: curve.end.x, y: curve.end.y + 10.0 }) else panic("it points at nothing")
    expect source == some(:visitor(link.source())) and link_to(link.source(), target) == link
  }
}
