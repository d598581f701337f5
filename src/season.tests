import ./input_table
import ./query { Query }

fn rows_by_player(season: Season, kind: Kind, rows: Size) -> Map<Text, Int> {
  var text = List<u8>(), counts = Map<Text, Int>()
  season.write(kind, rows, line => text.extend(line))
  for row in input_table.parse(text.utf8_lossy(), Query {}).rows {
    counts.increment(row.key.label())
  }

  expect counts.values().sum() == rows
  counts
}

test "no two players have the same name" { expect Set.of(List.filled_by(500, name)).size == 500 }

test "the stars lead both tables, in order" {
  season = Season { players: 30, stars: 2, star_share: 60, seed: 1 }
  counts = rows_by_player(season, each(Kind.all), 1000)
  expect counts["Ada Skyhook"] > counts["Bo Glass"] > 150
  expect counts.count((_, rows) => rows > 40) == 2
}

test "a season may have no stars" {
  counts = rows_by_player(Season { players: 10, stars: 0, star_share: 60, seed: 1 }, :shots, 1000)
  expect counts.all((_, rows) => 60 < rows < 140)
}
