import ./index { Hits }

const sender = NodeId.index(:genre)
const recipient = NodeId.region(0)

fn Network.send_numbers(edit self, count: Int, first: Int = 0) {
  for number in first..first + count { @send(sender, :to_region(0, :hits(number, Hits([])))) }
}

fn Network.numbers_within(edit self, ticks: Int) -> List<Int> {
  var numbers = List<Int>()
  for _ in 0..ticks {
    @tick()
    while @next_arrival() is some(:to_region(_, :hits(number, _))) { numbers.push(number) }
  }

  numbers
}

test "without faults, messages arrive in order at the next tick" {
  var network = Network(1)
  network.send_numbers(3)
  expect network.next_arrival() is none
  expect network.numbers_within(1) == [0, 1, 2] and network.is_quiet()
}

fn arrivals(seed: Int, faults: Faults) -> List<Int> {
  var network = Network(seed)
  network.faults = faults
  network.send_numbers(1000)
  network.numbers_within(faults.max_delay)
}

test "each fault happens, about as often as asked" {
  expect 650 < arrivals(1, Faults { loss: 30 }).size < 750
  expect 1250 < arrivals(1, Faults { repeats: 30 }).size < 1350
  delayed = arrivals(1, Faults { max_delay: 9 })
  expect not delayed.is_sorted() and delayed.sorted() == List.filled_by(1000, number => number)
}

test "a seed repeats a run" {
  faults = Faults { loss: 20, repeats: 20, max_delay: 9 }
  expect arrivals(5, faults) == arrivals(5, faults) and arrivals(5, faults) != arrivals(6, faults)
}

test "a cut loses messages and a hold keeps them, whether they were sent before it or after" {
  blockage = each(Blockage.all)
  var network = Network(1)
  network.send_numbers(1)
  network.block(sender, recipient, blockage)
  network.send_numbers(2, first: 1)
  network.heal(sender, :region(1))
  expect network.numbers_within(5).is_empty()
  network.heal(recipient, sender)
  expect network.numbers_within(1).size == if blockage == :held { 3 } else { 0 }
}

test "a held link keeps the first copy of each message, however many there are" {
  var network = Network(1)
  network.block(sender, recipient, :held)
  network.send_numbers(100_001)
  network.send_numbers(10)
  network.heal_all()
  expect network.numbers_within(1) == List.filled_by(100_001, number => number)
}

test "a held link doesn't spare a message from loss" {
  var network = Network(1)
  network.faults = Faults { loss: 30 }
  network.block(sender, recipient, :held)
  network.send_numbers(1000)
  network.heal_all()
  expect 650 < network.numbers_within(1).size < 750
}

test "a cut loses what its link was holding, whether or not another link is healed" {
  var network = Network(1)
  network.block(sender, recipient, :held)
  network.send_numbers(1)
  network.block(sender, recipient, :cut)
  if each(true, false) { network.heal(sender, :region(1)) }
  network.heal(sender, recipient)
  expect network.numbers_within(1).is_empty()
}

// A generated day with many regions does this. The test's time limit is part of the check.
test "healing a link takes no time over what other links hold" {
  var network = Network(1)
  network.block(sender, recipient, :held)
  network.send_numbers(100_000)
  for _ in 0..100_000 { network.heal(sender, :region(1)) }
  network.heal(sender, recipient)
  expect network.numbers_within(1).size == 100_000
}

type Corner = Size where it <= 2

type Action =
  | send(from: Corner, to: Corner)
  | send_usual(from: Corner, to: Corner)  // The same message each time, as a retry is.
  | block(from: Corner, to: Corner, Blockage)
  | heal(Corner, Corner)
  | heal_all
  | tick

// What one link does without faults. It knows nothing of any other link.
type PlainLink { blockage: Blockage? = none, moving: List<Int> = [], waiting: List<Int> = [] }

// Returns what arrives.
fn PlainLink.pass(edit self, take numbers: List<Int>) -> List<Int> {
  if @blockage == :held {
    for number in numbers { @waiting.push_unique(number) }
  }

  if @blockage is none { numbers } else { [] }
}

fn PlainLink.open(edit self) {
  @blockage = none
  @moving += replace(edit @waiting, [])
}

test "what a link delivers depends on that link alone" (actions: List<Action>) {
  var network = Network(1), links = List.filled(9, PlainLink {})
  for at, action in actions + [:heal_all, :tick] {
    match action {
      :send(from, to) | :send_usual(from, to) => {
        number = if action is :send(_, _) { at } else { -1 - to }
        network.send(:region(from), :to_region(to, :hits(number, Hits([]))))
        edit link = links[3 * from + to]
        passed = link.pass([number])
        link.moving += passed
      }
      :block(from, to, blockage) => {
        network.block(:region(from), :region(to), blockage)
        links[3 * from + to].blockage = blockage
        if blockage == :cut { links[3 * from + to].waiting.clear() }
      }
      :heal(a, b) => {
        network.heal(:region(a), :region(b))
        links[3 * a + b].open()
        links[3 * b + a].open()
      }
      :heal_all => {
        network.heal_all()
        for edit link in links { link.open() }
      }
      :tick => {
        var arrived = List<Int>()
        for edit link in links {
          moving = replace(edit link.moving, [])
          arrived += link.pass(moving)
        }

        expect network.numbers_within(1).sorted() == arrived.sorted()
      }
    }

    expect network.is_quiet()
      == links.all(link => link.moving.is_empty() and link.waiting.is_empty())
  }
}
