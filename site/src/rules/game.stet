// What's saved between visits. The year itself is replayed from this, so a save can't break a rule.
import json { Json }
import ./column { Draft }
import ./details { Edits }
import ./town { House }

// Everyone's first year is in the same town, which opens with a ladder, a lodger and a sister.
const first_seed = 90

// This week's unfinished work.
pub data Desk { writer: House? = none, edits: Edits = Edits {} }

pub data Game { seed: Int = first_seed, drafts: List<Draft> = [], desk: Desk = Desk {} }
pub Game is Json
