// A hint: one thing that the notebook already proves, and the cages that prove it.
//
// It's worked out from the notebook and the chart alone, and so knows no more than the player does.
import ./census { is_settled, settles }
import ./chart { Chart, Mark }
import ./notebook { Entry }
import ./web { Link, possible_links }

pub data Fact { link: Link, is_there: Bool }

pub type Hint = named(fact: Fact, evidence: List<Entry>) | nothing(open_links: Int)

// What a settled link is to the player. Hints go in this order.
type News = marked_wrongly | blank_and_there | blank_and_not_there | known

table news_of(mark: Mark, is_there: Bool) -> News {
  :drawn   | false => :marked_wrongly
  :crossed | true  => :marked_wrongly
  :blank   | true  => :blank_and_there
  :blank   | false => :blank_and_not_there
  _        | _     => :known
}

fn Fact.news(self, chart: Chart) -> News { news_of(chart.mark(@link), @is_there) }

fn Fact.is_shown_by(self, entries: [Entry]) -> Bool { is_settled(entries, @link, @is_there) }

pub fn find_hint(entries: [Entry], chart: Chart) -> Hint {
  facts = settled_facts(entries)
  urgent = facts.map(fact => fact.news(chart)).min_by(news => Int(news)) else :known
  if urgent == :known { return :nothing(possible_links.size - facts.size) }
  group = facts.filter(fact => fact.news(chart) == urgent)
  for fact in group {
    if entries.first_where(entry => fact.is_shown_by([entry])) is some(entry) {
      return :named(fact, [entry])
    }
  }

  :named(group[0], trimmed(entries, group[0]))
}

// These are in the chart's order.
fn settled_facts(entries: [Entry]) -> List<Fact> {
  possible_links.filter_map(
    link => [true, false]
      .map(is_there => Fact { link, is_there })
      .first_where(it => it.is_shown_by(entries))
  )
}

// Drops each cage that the fact can do without, starting from the latest.
fn trimmed(entries: [Entry], fact: Fact) -> List<Entry> {
  var kept = entries.list()
  for at in reverse 0..entries.size {
    others = kept[..at] + kept[at + 1..]
    if fact.is_shown_by(others) { kept = others }
  }

  kept
}
