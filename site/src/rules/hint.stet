// A hint: one thing that the notebook already proves, and the cages that prove it.
//
// It's worked out from the notebook and the chart alone, and so knows no more than the player does.
import ./census { allows, is_settled, settles }
import ./chart { Chart, Mark }
import ./notebook { Entry, write_up }
import ./square { Square }
import ./study { Night }
import ./web { Link, Web, possible_links }

part proofs/hint

pub data Fact { link: Link, is_there: Bool }

pub type Hint = named(fact: Fact, evidence: List<Entry>) | nothing(open_links: Int)

// What a settled link is to the player. Hints go in this order.
type News = marked_wrongly | blank_and_there | blank_and_not_there | known

table news_of(mark: Mark, is_there: Bool) -> News {
  :drawn   | false => :marked_wrongly
  :crossed | true  => :marked_wrongly
  :blank   | true  => :blank_and_there
  :blank   | false => :blank_and_not_there
  _        | _     => :known
}

fn Fact.news(self, chart: Chart) -> News { news_of(chart.mark(@link), @is_there) }

fn Fact.is_shown_by(self, entries: [Entry]) -> Bool { is_settled(entries, @link, @is_there) }

spec fn Fact.follows_from(self, entries: [Entry]) -> Bool { settles(entries, @link, @is_there) }

spec fn Fact.is_on(self, chart: Chart) -> Bool {
  chart.mark(@link) == if @is_there { :drawn } else { :crossed }
}

spec fn is_open(entries: [Entry], link: Link) -> Bool {
  not settles(entries, link, true) and not settles(entries, link, false)
}

spec fn Fact.can_spare(self, evidence: [Entry], at: Int) -> Bool {
  opaque

  require 0 <= at < evidence.size

  @follows_from(evidence[..at] + evidence[at + 1..])
}

pub fn find_hint(entries: [Entry], chart: Chart) -> Hint {
  // The cages that it shows are from the notebook, are enough, and have none to spare.
  claim if result is :named(fact, evidence) {
    fact.follows_from(entries)
      and fact.follows_from(evidence)
      and every it in evidence { entries.has(it) }
  }

  claim if result is :named(fact, evidence) {
    evidence.size == 1 or every at in 0..evidence.size { not fact.can_spare(evidence, at) }
  }

  // It names something just when the chart lacks something that's settled.
  claim if result is :named(fact, _) { fact.link.is_possible() and not fact.is_on(chart) }
  claim if result is :nothing(open_links) {
    open_links == possible_links.count(link => is_open(entries, link))
      and every link in possible_links {
        is_open(entries, link) or any is_there: Bool {
          settles(entries, link, is_there) and Fact { link, is_there }.is_on(chart)
        }
      }
  }

  facts = settled_facts(entries)
  urgent = facts.map(fact => fact.news(chart)).min_by(news => Int(news)) else :known
  if urgent == :known { return :nothing(possible_links.size - facts.size) }
  group = facts.filter(fact => fact.news(chart) == urgent)
  for fact in group {
    if entries.first_where(entry => fact.is_shown_by([entry])) is some(entry) {
      return :named(fact, [entry])
    }
  }

  :named(group[0], trimmed(entries, group[0]))
}

// Whatever cages she has set and whatever she has marked, a hint is true of the hidden web.
pub proof fn a_hint_is_never_wrong(square: Square, nights: [Night], chart: Chart) {
  spec hidden = square.hidden_web().web
  claim if find_hint(write_up(hidden, nights), chart) is :named(fact, _) {
    hidden.has(fact.link) == fact.is_there
  }

  prove allows(write_up(hidden, nights), hidden)
}

// These are in the chart's order.
fn settled_facts(entries: [Entry]) -> List<Fact> {
  claim result.size == possible_links.count(link => not is_open(entries, link))
  claim every fact in result { fact.link.is_possible() and fact.follows_from(entries) }
  claim every link in possible_links {
    is_open(entries, link) or any fact in result { fact.link == link }
  }

  var facts = List<Fact>()
  for link in possible_links {
    if is_settled(entries, link, true) {
      facts.push(Fact { link, is_there: true })
    } else if is_settled(entries, link, false) {
      facts.push(Fact { link, is_there: false })
    }
  }

  facts
}

// Drops each cage that the fact can do without, starting from the latest.
fn trimmed(entries: [Entry], fact: Fact) -> List<Entry> {
  proved require fact.follows_from(entries)
  claim fact.follows_from(result) and every it in result { entries.has(it) }
  claim every at in 0..result.size { not fact.can_spare(result, at) }

  var kept = entries.list()
  for at in reverse 0..entries.size {
    // Each cage that has been tried and kept is needed.
    invariant every later in at..kept.size { not fact.can_spare(kept, later) }

    others = kept[..at] + kept[at + 1..]
    proof still_needed(fact, kept, others, at)
    if fact.is_shown_by(others) { kept = others }
  }

  kept
}
