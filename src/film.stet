// Chooses the ticks of a show that get a picture, and names their files.
import cores
import ./picture { Easel, Painter }
import ./plan { Leg }
import ./playback
import ./show { Show }
import ./statement { whole_in }

// Ticks that share one picture: a single tick of a jump or a run, or some of a hold.
data Shot { first_tick: Int, last_tick: Int, interval: Int }

// A longer hold is painted again, so that the cores share the work of saving it.
const most_files = 64

// Returns the first shot after a tick. There's one for each cue, or else for every so many ticks.
fn shot_after(legs: [Leg], interval: Int?, tick: Int) -> Shot? {
  step = interval else {
    next = try legs[legs.partition_point(leg => leg.arrival() < tick)..].first()
    if next.cue is none { return none }
    return Shot { first_tick: next.arrival() + 1, last_tick: next.arrival() + 1, interval: 1 }
  }

  first_tick = (tick / step + 1) * step
  leg = try legs.get(plan.leg_at(legs, first_tick))
  repeats = if leg.is_hold(first_tick) { (leg.end() - first_tick) / step } else { 0 }
  last_tick = first_tick + step * min(repeats, most_files - 1)
  Shot { first_tick, last_tick, interval: step }
}

fn file_name(legs: [Leg], tick: Int) -> Text {
  digits = "{plan.total_ticks(legs)}".size
  "{tick.zero_pad(digits)}-{legs[plan.leg_at(legs, tick)].name()}.png"
}

// Says whether a file is named like a picture, but isn't one that `each_picture` saves.
pub fn is_leftover(name: Str, legs: [Leg], interval: Int?) -> Bool {
  (digits, some(rest)) = name.cut('-') else return false
  is_numbered = not digits.is_empty() and digits.bytes.all(byte => byte.is_digit())
  is_saved = whole_in(digits, 1, plan.total_ticks(legs)) is some(tick)
    and shot_after(legs, interval, tick - 1)?.first_tick == tick
    and name == file_name(legs, tick)

  is_numbered and rest.ends_with(".png") and not is_saved
}

// The easels that no core is painting on.
type Idle { easels: List<Easel> = [] }

fn Idle.borrow(edit self) -> Easel? { @easels.pop() }

fn Idle.give_back(edit self, take easel: Easel) { @easels.push(easel) }

locked port Easels = Idle { borrow, give_back }

// Calls `save`, from any core, with a file name and a PNG for each tick that gets one. The names
// begin with the tick, so they sort in the order of the show. If several calls fail, this fails as
// the earliest tick's did.
pub fn each_picture<E: Copy>(
  show: Show,
  legs: [Leg],
  interval: Int?,
  save: concurrent fn(Str, [u8]) fails E,
) {
  proved require plan.is_plan(show, legs)

  painter = Painter(show)
  with Easels = Idle {} {
    _ = cores.fold_stream(
      0,
      (edit done) => {
        shot = try shot_after(legs, interval, done)
        done = shot.last_tick
        shot
      },
      :in_order,
      (),
      (take shot) => {
        var easel = Easels.borrow() else Easel()
        leg = legs[plan.leg_at(legs, shot.first_tick)]
        machine = playback.projector_at(show, legs, shot.first_tick)
        painter.paint(edit easel, machine, leg, shot.first_tick)
        for tick in shot.first_tick..=shot.last_tick by shot.interval {
          save(file_name(legs, tick), easel.png())
        }

        Easels.give_back(easel)
      },
      (edit _, take _) => {},
    )
  }
}
