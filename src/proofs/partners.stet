// Why the rows that are in no pair are just those that have no partner.
part of unmatched

// In a true join, a row is in some pair just if the other table has a row that it matches.
pub proof fn left_out_have_no_partner(rows: Rows, parts: [Part], input: Rows, within: Window?) {
  require world.is_join_of(parts, input, within), are_left_out(rows, parts, input)

  claim have_no_partner(rows, input, within)

  prove every shot in input.shots {
    has_shot(parts, shot) == input.defense.any(defense => Pair { shot, defense }.is_match(within))
  } by {
    shot_is_paired(shot, parts, input, within)
  }

  prove every defense in input.defense {
    has_event(parts, defense) == input.shots.any(shot => Pair { shot, defense }.is_match(within))
  } by {
    event_is_paired(defense, parts, input, within)
  }
}

proof fn shot_is_paired(shot: Frozen<Row>, parts: [Part], input: Rows, within: Window?) {
  require world.is_join_of(parts, input, within), input.shots.has(shot)

  claim has_shot(parts, shot)
    == input.defense.any(defense => Pair { shot, defense }.is_match(within))
}

proof fn event_is_paired(defense: Frozen<Row>, parts: [Part], input: Rows, within: Window?) {
  require world.is_join_of(parts, input, within), input.defense.has(defense)

  claim has_event(parts, defense)
    == input.shots.any(shot => Pair { shot, defense }.is_match(within))
}
