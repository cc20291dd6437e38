// A statement is one fact that a clause gives.
import ../counting/evidence { Presence }
import ../meeting/room { Change }
import ./pieces { Who }

pub type Statement = attendance(Change, List<Who>) | headcount(Presence, u16) | adjourned

// `at` is the place in the clause of the phrase that gave the statement.
pub data Finding { statement: Statement, at: Int }
