// Buffers that the cores pass around. There are only a few, so a slow reader of the output holds
// the work back, and memory doesn't fill with text that it hasn't read.
import tasks { Notify }
import ./buffer { Buffer }

pub type Pool { buffers: List<Buffer>, returned: Notify }

pub locked port Spares = Pool { borrow, give_back, returned_signal }

pub fn Pool.new(count: Size) -> Pool {
  Pool { buffers: List.filled(count, Buffer {}), returned: Notify() }
}

pub fn Pool.borrow(edit self) -> Buffer? { @buffers.pop() }

pub fn Pool.give_back(edit self, take buffer: Buffer) {
  buffer.size = 0
  @buffers.push(buffer)
  @returned.wake_all()
}

pub fn Pool.returned_signal(self) -> Notify { @returned }

// Returns an empty buffer as soon as there's one, or none if the task is canceled first.
pub fn wait_for_buffer() -> Buffer? {
  if Spares.returned_signal().wait_for_item(() => Spares.borrow()) is :ok(buffer) {
    buffer
  } else {
    none
  }
}
