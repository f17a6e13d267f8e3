import ../rules/web { Link }
import ../web_layout { curve_of }
import ../words

// One link of a web, in the color of the visitor that it starts from.
pub view Arrow(link: Link, ...g) {
  curve = curve_of(link)

  <g class="arrow from-{link.source().name}" role="img" aria-label={words.link_on_web(link)} ...>
    <path class="halo" d={curve.path()}/>
    <path class="shaft" d={curve.path()}/>
    <path class="head" d="M{curve.end.x - 5.0} {curve.end.y - 2.0} h10 l-5 9 z"/>
  </g>
}
