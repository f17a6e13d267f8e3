// The hidden web, and all that the page may learn of it.
//
// package.stet lets no other module ask a square for its web, so `disclose` is the only way out.
// Anything that's added here needs a proof like the one below.
import ./cast { Food }
import ./night { left_over }
import ./notebook { Entry, write_up }
import ./square { Square }
import ./study { Study }
import ./web { Web }

pub type Secret { web: Web }

pub fn Secret.new(square: Square) -> Secret {
  claim result.web == square.hidden_web().web

  Secret { web: square.hidden_web().web }
}

pub data Disclosure { entries: List<Entry>, revealed: Web? }

pub fn Secret.disclose(self, study: Study) -> Disclosure {
  claim result.entries == write_up(@web, study.nights)
  claim if study.phase == :presented { result.revealed == @web } else { result.revealed is none }

  Disclosure {
    entries: write_up(@web, study.nights),
    revealed: if study.phase == :presented { @web } else { none },
  }
}

// Until the player presents her web, any two hidden ones that gave the same counts in the nights so
// far disclose just the same.
pub proof fn only_the_counts_get_out(one: Secret, other: Secret, study: Study) {
  require study.phase != :presented
  require every night in study.nights {
    every cage in night.cages {
      every food: Food {
        left_over(one.web, cage, food) == left_over(other.web, cage, food)
      }
    }
  }

  claim identical(one.disclose(study), other.disclose(study))
}
