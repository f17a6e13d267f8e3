// One game: a few nights of experiments in one square, and then a drawing of its web.
import json { Json }
import ./cage { Cage }
import ./cast { Visitor }
import ./square { Square }
import ./web { Link, Web }

pub const max_nights = 5

// Where a cage stands in the square.
pub table Spot | letter: Str {
  a            | "A"
  b            | "B"
  c            | "C"
}

pub data Night { cages: [Cage; 3] }
pub Night is Json

pub fn Night.cage(self, spot: Spot) -> read Cage { @cages[Int(spot)] }

// At dusk the cages are being set, and at dawn they're being counted.
pub type Phase = dusk | dawn | presented
pub Phase is Json

// `plan` is how the cages stand for the coming night, and `sketch` is the player's drawing. The
// counts aren't kept, since they follow from the square and the cages.
pub type Study {
  pub readonly square: Square,
  pub readonly phase: Phase,
  pub readonly plan: Night,
  pub readonly nights: List<Night>,
  pub readonly sketch: Web,
}
  claim if @phase == :dusk { @nights.size < max_nights } else { 1 <= @nights.size <= max_nights }
  claim every link in @sketch.links { link.is_possible() }

pub Study is Json

// The cages start as a worked example: a control, the same without the cats, and the mice alone.
pub fn Study.new(square: Square) -> Study {
  cages = [Cage(Visitor.all), Cage([:sweeper, :pigeons, :mice, :ants]), Cage([:mice])]
  Study { square, phase: :dusk, plan: Night { cages }, nights: [], sketch: Web {} }
}

pub fn Study.set_cage(edit self, spot: Spot, cage: Cage) {
  claim @nights == old @nights

  if @phase == :dusk { @plan.cages[Int(spot)] = cage }
}

pub fn Study.pass_night(edit self) {
  claim @nights == if old @phase == :dusk { old @nights + [old @plan] } else { old @nights }

  if @phase != :dusk { return }
  @nights.push(@plan)
  @phase = :dawn
}

pub fn Study.has_nights_left(self) -> Bool { @nights.size < max_nights }

pub fn Study.begin_evening(edit self) {
  if @phase == :dawn and @has_nights_left() { @phase = :dusk }
}

// Draws a link, or rubs it out if it's there.
pub fn Study.toggle_link(edit self, link: Link) {
  // The drawing can't be mended once the answer has been seen.
  claim if old @phase == :presented { identical(self, old self) }

  if @phase == :presented or not link.is_possible() { return }
  @sketch = if @sketch.has(link) { @sketch.without(link) } else { @sketch.plus(link) }
}

pub fn Study.can_present(self) -> Bool { @phase != :presented and not @nights.is_empty() }

pub fn Study.present(edit self) {
  if @can_present() { @phase = :presented }
}
