// The hidden web, laid over the one that the player presented.
import ../art/arrow { Arrow }
import ../rules/study { Study }
import ../rules/verdict { Verdict, judge, max_stars, stars }
import ../rules/web { Link, Web }
import ../web_layout
import ../words
import ./diagram { Card, Links }

fn headline(errors: Int) -> Str {
  match errors {
    0 => "You found the whole web!"
    1..=2 => "Very nearly"
    else => "The square kept some secrets"
  }
}

pub view Report(presented: Study, hidden: Web) {
  live verdict = judge(presented.sketch, hidden)
  live earned = stars(@verdict.errors(), presented.nights.size, presented.is_helped)

  <header>
    <h2 id="web-title" tabindex="-1" autofocus>{headline(@verdict.errors())}</h2>
    <span class="stars" role="img" aria-label="{@earned} of {max_stars} stars">
      for star in 1..=max_stars {
        if star <= @earned { <span class="earned">"★"</span> } else { <span>"☆"</span> }
      }
    </span>
  </header>
  <p class="summary">
    "You found {@verdict.found.size} of its {hidden.links.size} links in {presented.nights.size.with_noun("night", "nights")}"
    if @verdict.mistaken.is_empty() {
      "."
    } else {
      ", and drew {@verdict.mistaken.size} that it doesn't have."
    }
  </p>
  if presented.is_helped { <p class="helped">{words.help_was_used}</p> }
  <MarkedWeb verdict={@verdict}/>
  if @verdict.errors() > 0 {
    <ul class="errors" tabindex="0" aria-label="Corrections">
      for link in @verdict.missed key link {
        <Correction title="Missed" link={link} hidden={hidden}/>
      }
      for link in @verdict.mistaken key link {
        <Correction title="Not so" link={link} hidden={hidden}/>
      }
    </ul>
  }
}

view MarkedWeb(verdict: Verdict) {
  <div class="board">
    <Links>
      for link in verdict.mistaken key link {
        <Arrow link={link} class="mistaken" aria-description="not so"/>
      }
      for link in verdict.missed key link {
        <Arrow link={link} class="missed" aria-description="missed"/>
      }
      for link in verdict.found key link { <Arrow link={link} class="found"/> }
    </Links>
    for i, node in web_layout.nodes key i { <Card node={node} disabled/> }
  </div>
  if verdict.errors() > 0 {
    <p class="legend" aria-hidden="true">
      <span><i></i>"found"</span>
      <span><i class="dashed"></i>"missed"</span>
      <span><i class="dotted"></i>"not so"</span>
    </p>
  }
}

view Correction(title: Str, link: Link, hidden: Web) {
  <li class="from-{link.source().name}">
    <b>"{title}: {words.link_on_web(link)}."</b>
    <small>{words.trial_for(link, hidden)}</small>
  </li>
}
