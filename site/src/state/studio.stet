// The song that's being worked on.
import ../rules/scenes { Scene }
import ../rules/speed { steps_per_tile }
import ../voice/phrase { Phrase }

pub var piece = Scene.announcement.song()

live words = @piece.words
pub live printed = Phrase.of(@words)
pub live belt_steps = @printed.tiles.size * steps_per_tile
