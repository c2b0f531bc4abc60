// Decides who shares a title card. Nobody does unless they were promised to, or time is short. Even
// then, no name moves unless it has to. There are three searches:
// - cutting.stet keeps the names in order, and chooses where each card ends. It runs first.
// - packing.stet lets names move, to find the shortest cards. It runs only if no cutting fits.
// - loosening.stet runs after that, and gives back the time that the packing didn't need.
import ./conflict { Overrun }
import ./cutting
import ./deck { Deck }
import ./loosening
import ./packing { Packing }

// The steps that one search may take, which is about a tenth of a second. The limit counts steps
// and not time, so that a brief always gives the same edition.
pub const usual_effort = 20_000_000

// Returns the deck's `card_of`. Fails with `Overrun` if it finds no way to fit.
pub fn share_cards(deck: Deck, allotted: Int, roll_frames: Int, effort: Int) -> List<Size> {
  room = allotted - roll_frames
  if deck.total_frames(deck.unshared()) <= room { return deck.unshared() }

  // README.md gives one limit for finding a cutting. That takes two passes, so each gets half.
  shortest = cutting.shortest(deck, effort / 2)
  if shortest.frames <= room {
    fairest = cutting.fairest(deck, shortest.card_of, room, effort / 2)

    // The fairest is judged only by who has their own card. So it may leave four names on a card
    // where there's time for two and two, or miss a cut if its effort runs out.
    return cutting.cut_further(deck, fairest, room, effort)
  }

  Packing { best: packed, fewest_frames } = packing.pack(deck, effort)
  if packed.frames <= room { return loosening.loosen(deck, packed.card_of, room, effort) }

  // Packing is limited, so it may not even match the shortest cutting.
  card_frames = min(packed.frames, shortest.frames)
  fail Overrun { allotted, card_frames, roll_frames, fewest_frames: fewest_frames + roll_frames }
}
