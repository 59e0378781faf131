import ./samples { ash, birch }

fn Network.send_numbers(edit self, link: ScannerId, count: Int) {
  for number in 0..count { @send(0s, Packet { link, message: :received(number) }) }
}

// Returns the second in which each packet arrives, and its number.
fn Network.arrivals(edit self) -> List<(Int, Int)> {
  var arrived = List<(Int, Int)>()
  for second in 0..100 {
    while @receive(1s * second) is some(packet) {
      if packet.message is :received(number) { arrived.push((second, number)) }
    }
  }

  arrived
}

test "a sound network delivers everything once, within its delays and out of order" (seed: Int) {
  var network = Network.new(Conditions { min_delay: 2s, max_delay: 9s }, 1, seed)
  network.send_numbers(ash, 50)
  arrived = network.arrivals()
  numbers = arrived.map(((_, number)) => number)
  expect arrived.all(((second, _)) => 2 <= second <= 9)
  expect numbers.sorted() == List.filled_by(50, number => number) and not numbers.is_sorted()
}

fn delivered_of_1000(conditions: Conditions) -> Int {
  var network = Network.new(conditions, 1, 7)
  network.send_numbers(ash, 1000)
  network.arrivals().size
}

test "packets are lost and repeated at the given rates" {
  expect delivered_of_1000(Conditions { loss: 100 }) == 0
  expect delivered_of_1000(Conditions { repeats: 100 }) == 2000
  expect 650 < delivered_of_1000(Conditions { loss: 30 }) < 750
}

test "a cut loses one link's packets, and a stall holds them back" {
  var network = Network.new(Conditions { min_delay: 3s, max_delay: 3s }, 2, 1)
  network.send_numbers(ash, 2)
  network.send_numbers(birch, 1)
  is_cut = each(true, false)
  network.suffer(1s, ash, if is_cut { :cut(30s) } else { :stall(30s) })
  expected: List<(Int, Int)> = if is_cut { [(3, 0)] } else { [(3, 0), (31, 0), (31, 1)] }
  expect network.arrivals() == expected
}

test "a short cut or stall doesn't end a longer one" {
  var network = Network.new(Conditions { min_delay: 9s, max_delay: 9s }, 1, 1)
  network.send_numbers(ash, 1)
  is_cut = each(true, false)
  for length in [30s, 1s] {
    network.suffer(1s, ash, if is_cut { :cut(length) } else { :stall(length) })
  }

  expected: List<(Int, Int)> = if is_cut { [] } else { [(31, 0)] }
  expect network.arrivals() == expected
}
