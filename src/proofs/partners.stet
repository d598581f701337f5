// Why the rows that are in no pair are just those that have no partner.
part of unmatched

// In a true join, a row is in some pair just if the other table has a row that it matches.
pub proof fn left_out_have_no_partner(rows: Rows, parts: [Part], input: Rows, within: Window?) {
  require world.is_join_of(parts, input, within), are_left_out(rows, parts, input)

  claim have_no_partner(rows, input, within)

  prove every shot in input.shots {
    has_shot(parts, shot) == input.defense.any(defense => Pair { shot, defense }.is_match(within))
  } by {
    shot_is_paired(shot, parts, input, within)
  }

  prove every defense in input.defense {
    has_event(parts, defense) == input.shots.any(shot => Pair { shot, defense }.is_match(within))
  } by {
    event_is_paired(defense, parts, input, within)
  }
}

proof fn shot_is_paired(shot: Frozen<Row>, parts: [Part], input: Rows, within: Window?) {
  require world.is_join_of(parts, input, within), input.shots.has(shot)

  claim has_shot(parts, shot)
    == input.defense.any(defense => Pair { shot, defense }.is_match(within))

  prove every part in parts {
    every pair in part.pairs { pair.is_match(within) and input.defense.has(pair.defense) }
  } by {
    only_matches(parts, input, within)
  }

  prove every defense in input.defense {
    if Pair { shot, defense }.is_match(within) { has_shot(parts, shot) }
  } by {
    is_joined(Pair { shot, defense }, parts, input, within)
  }
}

proof fn event_is_paired(defense: Frozen<Row>, parts: [Part], input: Rows, within: Window?) {
  require world.is_join_of(parts, input, within), input.defense.has(defense)

  claim has_event(parts, defense)
    == input.shots.any(shot => Pair { shot, defense }.is_match(within))

  prove every part in parts {
    every pair in part.pairs { pair.is_match(within) and input.shots.has(pair.shot) }
  } by {
    only_matches(parts, input, within)
  }

  prove every shot in input.shots {
    if Pair { shot, defense }.is_match(within) { has_event(parts, defense) }
  } by {
    is_joined(Pair { shot, defense }, parts, input, within)
  }
}

proof fn only_matches(parts: [Part], input: Rows, within: Window?) {
  require world.is_join_of(parts, input, within)

  claim every part in parts {
    every pair in part.pairs {
      pair.is_match(within) and input.shots.has(pair.shot) and input.defense.has(pair.defense)
    }
  }
}

proof fn is_joined(pair: Pair, parts: [Part], input: Rows, within: Window?) {
  require world.is_join_of(parts, input, within)

  claim parts.any(part => part.pairs.has(pair))
    == (pair.is_match(within) and input.shots.has(pair.shot) and input.defense.has(pair.defense))
}
