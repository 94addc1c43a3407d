// An arbiter with no screen, for the tests of live.stet and its parts.
import io
import /src/app { App }
import /src/live { LockedFolder }
import /src/rack { Rack }
import /src/samples { rack_of }
import ./folder_lock { HeldLock }

pub const overloaded = "a 400\nb 400\nc 400\n"

pub data Arbiter { app: App, folder: LockedFolder }

// Starts an arbiter in the folder `live`, as main does. This takes the lock from any earlier one,
// as if that had been killed.
pub fn started(take rack: Rack = rack_of(["a", "b", "c"])) -> Arbiter {
  HeldLock.release()
  io.make_folders("live")
  keeps_order = rack.policy.rebalances
  folder = LockedFolder.open("live", edit rack, keeps_order)
  Arbiter { app: App.new(rack), folder }
}

pub fn Arbiter.poll(edit self, now: Duration = 0s) { @folder.poll(edit @app, now) }

pub fn Arbiter.receive(edit self, readings: Str, now: Duration = 0s) {
  io.save("live/readings", readings)
  @poll(now)
}

pub fn saved() -> Text { io.read_text("live/limits") }

pub type Calls = Int where 0 <= it <= 30

// What happens at one look: whether there's a new reading, and which calls of the disk fail.
pub data Look { draw: u8?, failing_calls: List<Calls> }
