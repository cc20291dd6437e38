// A council with no parties, in which two members share a family name. They're numbered from 0.
import ../text/phrases { Phrasebook }
import ../text/roster { parse_roster }
import ../reading/lexicon { Lexicon }

pub const small_roster =
  "Lin Mei-hua (林美華)\nWu Tsung-han\nChen Li-fen\nChen Kuan-yu\nKao Shu-chen"

pub fn small_lexicon() -> Lexicon { Lexicon(parse_roster(small_roster).members, Phrasebook()) }
