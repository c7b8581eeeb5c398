// Sends a thousand messages at time 0, and returns the packets in the order that they arrive.
fn arrivals(weather: Weather, seed: Int = 1, may_lose: Bool = true) -> List<Packet> {
  var network = Network(weather, seed), packets = List<Packet>()
  for _ in 0..1000 {
    network.send(0, "ann", Envelope { to: "bob", message: :farewell }, may_lose)
  }

  expect network.take_due(0) is none
  while network.take_due(max_delay) is some(packet) { packets.push(packet) }
  expect network.next_due() is none
  packets
}

test "even in calm weather, messages overtake each other" {
  packets = arrivals(Weather {})
  expect packets.size == 1000 and packets.all(packet => packet.due <= 10)
  expect packets.map(packet => packet.due).is_sorted()
  expect not packets.map(packet => packet.serial).is_sorted()
}

test "messages are lost, repeated and held up about as often as asked" {
  expect 650 < arrivals(Weather { loss: 30 }).size < 750
  expect 1250 < arrivals(Weather { repeats: 30 }).size < 1350
  expect 235 < arrivals(Weather { late: 30 }).count(packet => packet.due > 10) < 335
}

test "loss can be turned off for a message" {
  expect arrivals(Weather { loss: 100 }, may_lose: false).size == 1000
}

test "a seed fixes what happens" {
  weather = Weather { loss: 10, repeats: 10, late: 10 }
  expect arrivals(weather, 7) == arrivals(weather, 7)
  expect arrivals(weather, 7) != arrivals(weather, 8)
}
