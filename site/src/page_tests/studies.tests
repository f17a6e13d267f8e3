// The studies that the page tests start from.
import ../rules/cage { Cage }
import ../rules/square { Square, SquareNumber }
import ../rules/study { Night, Phase, Spot, Study }
import ../rules/web { Web }

pub fn village(number: SquareNumber) -> Square { Square { place: :village, number } }

// The page opens on this square when nothing is saved.
pub const first_square: Square = village(216)

// The sweeper takes fish and apple, the cats fish, the pigeons bread and cheese, the mice cheese,
// and the ants bread and apple. The cats scare the mice, who scare the ants.
pub const true_web: Web = first_square.hidden_web().web

// The cages as they stand when any study starts.
pub const first_night: Night = Study(first_square).plan

// The first night, but with the sweeper shut out of A, the pigeons shut out of B, and the ants let
// into C.
pub const later_night = Night {
  cages: [
    Cage([:cats, :pigeons, :mice, :ants]),
    Cage([:sweeper, :mice, :ants]),
    Cage([:mice, :ants]),
  ],
}

// Lets these nights pass with `sketch` drawn, and then goes on to `phase`.
pub fn study_after(
  nights: [Night],
  phase: Phase = :dawn,
  square: Square = first_square,
  sketch: Web = Web {},
) -> Study {
  var study = Study(square)
  for link in sketch.links { study.toggle_link(link) }
  for night in nights {
    set_out(edit study, night)
    study.pass_night()
  }

  match phase {
    :dusk => study.begin_evening()
    :dawn => {}
    :presented => study.present()
  }

  study
}

pub fn set_out(edit study: Study, night: Night) {
  study.begin_evening()
  for spot in Spot.all { study.set_cage(spot, night.cage(spot)) }
}

pub const first_dusk: Study = Study(first_square)
pub const first_dawn: Study = study_after([first_night])
pub const second_dusk: Study = study_after([first_night], phase: :dusk)
