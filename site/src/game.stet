// The study that's being played, which is saved in the browser after every move.
import storage
import ./rules/cage { Cage }
import ./rules/square { Square }
import ./rules/study { Spot, Study }

// This square's animals behave much as one would guess, and its first night runs backward.
const first_square = Square { place: :village, number: 216 }

live saved = storage.slot("study", Study(first_square))

pub live current = @saved.value

pub fn set_cage(spot: Spot, changed: Cage) { @saved.change(it => it.set_cage(spot, changed)) }
