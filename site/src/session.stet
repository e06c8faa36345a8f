// The game that's being played in this tab.
import ./rules/exhibits { Exhibit }
import ./rules/game { Game, Move }

pub var exhibit = Exhibit.limestone
pub var current = Game(Exhibit.limestone.carve(1))

pub live strips = @current.seal.strips()

pub fn play(move: Move) { @current.play(move) }
