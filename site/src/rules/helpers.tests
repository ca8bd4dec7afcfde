// How the tests write a routine.
import ./routine { Routine }
import ./song { Kid, Song }

// Each run of one speed, with its number of beats, such as "90×8 0×4".
pub fn runs(moves: Routine) -> Text {
  routine.moves_of(moves.speeds).map(move => "{move.speed}×{move.beats}").join(" ")
}

pub fn runs_of(piece: Song, kid: Kid) -> Text { runs(piece.child(kid).routine) }
