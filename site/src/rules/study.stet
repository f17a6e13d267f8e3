// One game: a few nights of experiments in one square, and then a drawing of its web.
import json { Json }
import ./cage { Cage }
import ./cast { Visitor }
import ./chart { Chart, Mark }
import ./square { Square }
import ./web { Link, Web }

pub const max_nights = 5

// Where a cage stands in the square.
pub table Spot | letter: Str {
  a            | "A"
  b            | "B"
  c            | "C"
}

pub data Night { cages: [Cage; 3] }
pub Night is Json

pub fn Night.cage(self, spot: Spot) -> read Cage { @cages[Int(spot)] }

// At dusk the cages are being set, and at dawn they're being counted.
pub type Phase = dusk | dawn | presented
pub Phase is Json

// `plan` is how the cages stand for the coming night, `sketch` is the player's drawing, and
// `crosses` are the links that she has ruled out. The counts aren't kept, since they follow from
// the square and the cages.
pub type Study {
  pub readonly square: Square,
  pub readonly phase: Phase,
  pub readonly plan: Night,
  pub readonly nights: List<Night>,
  pub readonly sketch: Web,
  pub readonly crosses: List<Link> = [],
  pub readonly is_helped: Bool = false,
}
  claim if @phase == :dusk { @nights.size < max_nights } else { 1 <= @nights.size <= max_nights }
  claim every link in @sketch.links { link.is_possible() }
  claim every link in @crosses { link.is_possible() and not @sketch.has(link) }
  claim every method { follows(old self, self) }

pub Study is Json

// What no move may do, even one that's added later.
pub spec fn follows(before: Study, after: Study) -> Bool {
  after.square == before.square
    // A night that has passed is never changed or given back, and a new one is the one planned.
    and (after.nights == before.nights
      or (before.phase == :dusk and after.nights == before.nights + [before.plan]))
    and (after.nights == before.nights or after.phase == :dawn)
    and (before.phase == :dusk or after.plan == before.plan)
    // Help that has been taken can't be given back.
    and (after.is_helped or not before.is_helped)
    // Nothing can be mended once the answer has been seen.
    and (before.phase != :presented or after == before)
}

// The cages start as a worked example: a control, the same without the cats, and the mice alone.
pub fn Study.new(square: Square) -> Study {
  claim result.square == square and result.phase == :dusk and not result.is_helped
  claim result.nights.is_empty() and result.sketch.links.is_empty() and result.crosses.is_empty()

  cages = [Cage(Visitor.all), Cage([:sweeper, :pigeons, :mice, :ants]), Cage([:mice])]
  Study { square, phase: :dusk, plan: Night { cages }, nights: [], sketch: Web {} }
}

pub fn Study.set_cage(edit self, spot: Spot, cage: Cage) {
  claim identical(self, Study { ..old self, plan: @plan })
  claim every other: Spot {
    @plan.cage(other)
      == if @phase == :dusk and other == spot { cage } else { old @plan.cage(other) }
  }

  if @phase == :dusk { @plan.cages[Int(spot)] = cage }
}

pub fn Study.pass_night(edit self) {
  claim @nights == if old @phase == :dusk { old @nights + [old @plan] } else { old @nights }
  claim @phase == if old @phase == :dusk { :dawn } else { old @phase }
  claim @plan == old @plan and @sketch == old @sketch and @crosses == old @crosses
  claim @is_helped == old @is_helped

  if @phase != :dusk { return }
  @nights.push(@plan)
  @phase = :dawn
}

pub fn Study.has_nights_left(self) -> Bool { @nights.size < max_nights }

pub fn Study.begin_evening(edit self) {
  claim identical(self, Study { ..old self, phase: @phase })
  claim @phase == if old @phase == :dawn and @nights.size < 5 { :dusk } else { old @phase }

  if @phase == :dawn and @has_nights_left() { @phase = :dusk }
}

pub fn Study.chart(self) -> Chart { Chart { sketch: @sketch, crosses: @crosses } }

pub fn Study.set_mark(edit self, link: Link, mark: Mark) {
  claim identical(self, Study { ..old self, sketch: @sketch, crosses: @crosses })
  claim every other: Link {
    @chart().mark(other)
      == if other == link and link.is_possible() and @phase != :presented {
        mark
      } else {
        old @chart().mark(other)
      }
  }

  if @phase == :presented or not link.is_possible() { return }
  @sketch = if mark == :drawn { @sketch.plus(link) } else { @sketch.without(link) }
  @crosses.retain(other => other != link)
  if mark == :crossed { @crosses.push(link) }
}

// Draws a link in place of any cross, or rubs it out if it's there.
pub fn Study.toggle_link(edit self, link: Link) {
  // The drawing can't be mended once the answer has been seen.
  claim if old @phase == :presented { identical(self, old self) }
  claim identical(self, Study { ..old self, sketch: @sketch, crosses: @crosses })
  claim every other: Link {
    @crosses.has(other) == (old @crosses.has(other) and (other != link or @phase == :presented))
  }

  claim if @phase != :presented and link.is_possible() {
    every other: Link {
      @sketch.has(other) == (old @sketch.has(other) != (other == link))
    }
  } else {
    @sketch == old @sketch
  }

  @set_mark(link, if @sketch.has(link) { :blank } else { :drawn })
}

// Whether the player has made anything that she hasn't yet presented.
pub fn Study.is_under_way(self) -> Bool { @phase != :presented and self != Study(@square) }

pub fn Study.can_present(self) -> Bool { @phase != :presented and not @nights.is_empty() }

pub fn Study.take_hint(edit self) {
  claim identical(self, Study { ..old self, is_helped: @is_helped })
  claim @is_helped == (old @is_helped or @phase != :presented)

  if @phase != :presented { @is_helped = true }
}

pub fn Study.take_suggestion(edit self, suggested: Night) {
  claim identical(self, Study { ..old self, plan: @plan, is_helped: @is_helped })
  claim if @phase == :dusk { @plan == suggested and @is_helped } else { identical(self, old self) }

  if @phase == :dusk { (@plan, @is_helped) = (suggested, true) }
}

// Takes the cages and the chart from an earlier study, and nothing else, so help stays paid for.
pub fn Study.restore(edit self, earlier: Study) {
  claim identical(self, Study { ..old self, plan: @plan, sketch: @sketch, crosses: @crosses })
  claim @plan == if @phase == :dusk { earlier.plan } else { old @plan }
  claim @phase == :presented or (@sketch == earlier.sketch and @crosses == earlier.crosses)

  if @phase == :presented { return }
  (@sketch, @crosses) = (earlier.sketch, earlier.crosses)
  if @phase == :dusk { @plan = earlier.plan }
}

pub fn Study.present(edit self) {
  claim identical(self, Study { ..old self, phase: @phase })
  claim @phase == if @nights.is_empty() { :dusk } else { :presented }

  if @can_present() { @phase = :presented }
}
