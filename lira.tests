// Turkish money, and a till to hold it, for the tests to share.

import ./money { Count, Piece, PieceValue }
import ./stock { Setup, TubeSetup }

pub fn coin(value: PieceValue) -> Piece { Piece { form: :coin, value } }
pub fn note(value: PieceValue) -> Piece { Piece { form: :note, value } }

pub fn tube(piece: Piece) -> TubeSetup {
  TubeSetup { piece, capacity: 20, reserve: 4, refill_to: 10 }
}

// Tubes 0 to 5 are for 10, 25 and 50 kuruş, and 1, 5 and 10 TL.
pub fn small_setup(box_capacity: Count = 50) -> Setup {
  Setup {
    tubes: [coin(10), coin(25), coin(50), coin(100), note(500), note(1000)].map(tube),
    cashbox_pieces: [coin(500), note(2000), note(20_000)],
    coin_box_capacity: box_capacity,
    note_box_capacity: box_capacity,
  }
}

// The till in hosts/c/checkout.c. Tube 4 is for 1 TL.
pub fn sample_setup() -> Setup {
  small = [coin(5), coin(10), coin(25), coin(50)]
  notes = [note(500), note(2000)]
  Setup {
    tubes: small.map(piece => TubeSetup { piece, capacity: 80, reserve: 10, refill_to: 40 })
      + [TubeSetup { piece: coin(100), capacity: 80, reserve: 20, refill_to: 60 }]
      + notes.map(piece => TubeSetup { piece, capacity: 60, reserve: 5, refill_to: 20 }),
    cashbox_pieces: [coin(500), note(1000), note(5000), note(10_000), note(20_000)],
    coin_box_capacity: 1000,
    note_box_capacity: 600,
  }
}
