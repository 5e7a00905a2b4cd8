// The game that's being played.
import ./catalog { Name }
import ./game { Game }

pub var name = Name.lesson(1)
pub var current = Game(@name.puzzle())
