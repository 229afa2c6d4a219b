// A simulated network that loses, repeats, delays and reorders messages. Times are measured from
// the start of the run.
import random { Rng }
import ./fleet { Node }
import ./messages { Message }

pub type Percent = Int where 0 <= it <= 100

pub data Conditions {
  loss: Percent = 0,
  duplicates: Percent = 0,
  min_delay: Duration = 5ms,
  max_delay: Duration = 50ms,
} where 0s <= min_delay <= max_delay

pub data Delivery { at: Duration, message: Message }
pub data Totals { sent: Int = 0, lost: Int = 0, duplicated: Int = 0 }

pub type Network {
  conditions: Conditions,
  rng: Rng,
  in_flight: Heap<Delivery> = Heap(),
  cut_off: Set<Node> = Set(),
  pub readonly totals: Totals = Totals {},
}

pub fn Network.new(conditions: Conditions, take rng: Rng) -> Network { Network { conditions, rng } }

// Loses all that's sent to or from the node from now on. What's already on its way still arrives.
pub fn Network.cut(edit self, node: Node) { @cut_off.add(node) }

pub fn Network.reconnect(edit self, node: Node) { @cut_off.swap_remove(node) }

pub fn Network.is_cut_off(self, node: Node) -> Bool { @cut_off.has(node) }

pub fn Network.send(edit self, now: Duration, message: Message) {
  @totals.sent += 1
  (sender, receiver) = message.sender_and_receiver()
  if @cut_off.has(sender) or @cut_off.has(receiver) or @happens(@conditions.loss) {
    @totals.lost += 1
    return
  }

  @dispatch(now, message)
  if @happens(@conditions.duplicates) {
    @totals.duplicated += 1
    @dispatch(now, message)
  }
}

// Removes and returns the next message to arrive, if it arrives by this time.
pub fn Network.next_by(edit self, time: Duration) -> Delivery? {
  if @in_flight.peek() is some(next) and next.at > time { return none }
  @in_flight.pop(arrives_before)
}

fn Network.happens(edit self, chance: Percent) -> Bool { @rng.below(100) < chance }

fn Network.dispatch(edit self, now: Duration, message: Message) {
  delay = @rng.between(@conditions.min_delay.micros(), @conditions.max_delay.micros()) * 1us
  @in_flight.push(Delivery { at: now + delay, message }, arrives_before)
}

fn arrives_before(first: Delivery, second: Delivery) -> Bool { first.at < second.at }
