import ./samples

test "each row goes to its key's home once, and every home hears how much was read" {
  share = samples.rows("abcabcabcaaaaaaaaaz", "cba")
  cluster = samples.cluster(5, 10, share)
  var scanner = Scanner.new(cluster, share), out = Outbox { worker: 0 }
  for now in 0..10 { scanner.work(now, edit out) }

  for home in 0..5 {
    var received = Rows {}, heard = rectangle.no_rows
    for letter in out.letters {
      if letter.to == home and letter.message is :batch(_, rows, scanned) {
        received.shots.extend(rows.shots)
        received.defense.extend(rows.defense)
        heard = heard.plus(scanned)
      }
    }

    expect received.shots == share.shots.filter(row => cluster.home_of(row.key) == home)
    expect received.defense == share.defense.filter(row => cluster.home_of(row.key) == home)
    expect heard == share.counts()
  }
}

test "a batch is sent again each round trip until it's stored" {
  share = samples.rows("a", "b")
  var scanner = Scanner.new(samples.cluster(2, 10, share), share), out = Outbox { worker: 0 }
  scanner.work(0, edit out)
  scanner.on_stored(0, 0)
  for now in 1..=6 { scanner.resend_overdue(now, edit out) }
  expect out.letters.map(letter => letter.to) == [0, 1, 1, 1]
  expect out.letters[3] == out.letters[1]

  scanner.on_stored(1, 0)
  scanner.resend_overdue(20, edit out)
  expect out.letters.size == 4
}
