// Makes up a lopsided season: two CSV tables in which a few stars have most of the rows.
import random
import ./network { Percent }

pub data Season { players: Size, stars: Size, star_share: Percent, seed: Int }
  where 1 <= players and stars <= players

pub table Kind | header: Str {
  shots        | "player,id,game,zone,result"
  defense      | "player,id,game,action"
}

const games = 82

const first_names: [Str] = [
  "Ada", "Bo", "Cyrus", "Dara", "Eli", "Femi", "Gus", "Hana", "Ivo", "Juno", "Kit",
]

const last_names: [Str] = [
  "Skyhook", "Glass", "Rimmer", "Swish", "Pivot", "Baseline", "Fadeaway", "Elbow", "Arc", "Floater",
]

const zones: [Str] = ["rim", "paint", "midrange", "corner three", "deep three"]
const results: [Str] = ["made", "missed"]
const actions: [Str] = ["block", "steal", "rebound", "deflection", "charge drawn"]

// Passes a table of so many rows to `add`, a line at a time.
pub fn Season.write<E>(self, kind: Kind, rows: Size, add: fn([u8]) fails E) {
  var rng = random.stream(@seed, Int(kind))

  // The second star plays half as much as the first, the third a third as much, and so on.
  star_weights = List.filled_by(@stars, rank => 1.0 / F64(rank + 1))
  add("{kind.header}\n")
  for row in 0..rows {
    is_star_row = rng.below(100) < @star_share
    player = if is_star_row and rng.weighted(star_weights) is some(star) {
      star
    } else {
      rng.below(@players)
    }

    details = match kind {
      :shots => "{pick(zones, edit rng)},{pick(results, edit rng)}"
      :defense => "{pick(actions, edit rng)}"
    }

    add("{name(player)},{row + 1},{row * games / rows + 1},{details}\n")
  }
}

fn pick(words: [Str], edit rng: random.Rng) -> Str { words[rng.below(words.size)] }

// The two lists' sizes have no common factor, so every combination comes up before a number is
// needed.
fn name(player: Size) -> Text {
  plain = "{first_names[player % first_names.size]} {last_names[player % last_names.size]}"
  round = player / (first_names.size * last_names.size)
  if round == 0 { plain } else { "{plain} {round + 1}" }
}
