// Sends letters numbered from 0 to 999 at once. Returns their numbers in order of arrival.
fn Network.carry(edit self, to: Size, ticks: Int) -> List<Int> {
  for number in 0..1000 { @send(Letter { from: 0, to, message: :ask(number) }, 0) }
  var numbers = List<Int>()
  for now in 1..=ticks {
    for letter in @deliver(now) {
      if letter.message is :ask(number) { numbers.push(number) }
    }
  }

  numbers
}

test "a reliable network delivers each letter once within its delay, but out of order" {
  var network = Network.new(3, Unreliability {}, random.new(1))
  numbers = network.carry(1, 3)
  expect numbers.sorted() == List.filled_by(1000, number => number)
  expect not numbers.is_sorted()
}

test "losses and repeats happen about as often as asked, and are counted" {
  var network = Network.new(3, Unreliability { loss: 20, repeats: 50 }, random.new(1))
  numbers = network.carry(1, 60)
  traffic = network.traffic
  expect traffic.sent == 1000 and 150 < traffic.lost < 250 and 350 < traffic.repeated < 450
  expect Set.of(numbers).size == 1000 - traffic.lost
  expect numbers.size == 1000 - traffic.lost + traffic.repeated
}

test "a worker's letters to itself always arrive at the next tick" {
  var network = Network.new(3, Unreliability { loss: 99, repeats: 100 }, random.new(1))
  expect network.carry(0, 1) == List.filled_by(1000, number => number)
  expect network.traffic == Traffic {}
}
