// Finds the rows that are in no pair. No worker can tell, since a row that has no partner in one
// rectangle may have one in another. So this goes by the whole table of accepted results.
part proofs/partners

import ./table_rows { Pair, Row, Rows }
import ./window { Window }
import ./world { Part }

pub spec fn has_shot(parts: [Part], row: Frozen<Row>) -> Bool {
  parts.any(part => part.pairs.any(pair => pair.shot == row))
}

pub spec fn has_event(parts: [Part], row: Frozen<Row>) -> Bool {
  parts.any(part => part.pairs.any(pair => pair.defense == row))
}

// Whether these are the input rows that are in none of the pairs, each once.
pub spec fn are_left_out(rows: Rows, parts: [Part], input: Rows) -> Bool {
  rows.shots == input.shots.filter(row => not has_shot(parts, row))
    and rows.defense == input.defense.filter(row => not has_event(parts, row))
}

// Whether these are the input rows that match no row of the other table, each once.
pub spec fn have_no_partner(rows: Rows, input: Rows, within: Window?) -> Bool {
  rows.shots == input.shots.filter(shot => {
    not input.defense.any(defense => Pair { shot, defense }.is_match(within))
  })
    and rows.defense == input.defense.filter(defense => {
      not input.shots.any(shot => Pair { shot, defense }.is_match(within))
    })
}

pub fn find(parts: [Part], input: Rows) -> Rows {
  require input.is_numbered()
  proved require every part in parts {
    every pair in part.pairs {
      input.shots.has(pair.shot) and input.defense.has(pair.defense)
    }
  }

  claim are_left_out(result, parts, input)

  var paired_shots = List.filled(input.shots.size, false)
  var paired_events = List.filled(input.defense.size, false)
  for done, part in parts {
    for at, pair in part.pairs {
      invariant every row in input.shots {
        paired_shots[row.number]
          == (has_shot(parts[..done], row) or part.pairs[..at].any(each => each.shot == row))
      }

      invariant every row in input.defense {
        paired_events[row.number]
          == (has_event(parts[..done], row) or part.pairs[..at].any(each => each.defense == row))
      }

      paired_shots[pair.shot.number] = true
      paired_events[pair.defense.number] = true
    }
  }

  Rows {
    shots: input.shots.filter(row => not paired_shots[row.number]),
    defense: input.defense.filter(row => not paired_events[row.number]),
  }
}
