// A slow model of what the planner faced on each tick of a packed show. It's written from README.md
// and NOTES.md, and looks only at the targets and at the bytes that were sent.
import ../aim { Aiming }
import ../planner
import ../playback { Pose }
import ../show { Show }
import ../wire { Setting }
import ./aim_model { reachable, slow_aims }
import ./bus_model { Effect, frames_in, units_of }

// `takes_effect` is the frame's own tick, unless it stages values for a later one.
pub data TimedFrame { size: Int, effect: Effect, takes_effect: Int }

fn timed_frames(tick: Int, bytes: [u8]) -> List<TimedFrame> {
  frames_in(bytes).map(frame => {
    lead = if frame.effect is :stage(cue, _) { (cue - tick).floor_mod(256) } else { 0 }
    TimedFrame { size: frame.size, effect: frame.effect, takes_effect: tick + lead }
  })
}

// A packed show. `poses` has the pose before each tick, and last the one after the show.
pub data Replay { show: Show, aims: List<Pose>, frames: List<List<TimedFrame>>, poses: List<Pose> }

pub fn Replay.new(show: Show, aiming: Aiming) -> Replay {
  packed = planner.pack(show, aiming)
  frames = List.filled_by(show.targets.size, tick => timed_frames(tick, packed.traffic[tick]))
  Replay {
    show,
    aims: slow_aims(show, aiming),
    frames,
    poses: [show.figure.homes()] + packed.poses,
  }
}

pub fn Replay.units(self) -> List<List<Int>> { units_of(@show.figure.joints) }

// The joints that would have to be sent on `tick`, if the unit stayed where it was before `now`.
pub fn Replay.to_send(self, unit: [Int], now: Int, tick: Int) -> List<Int> {
  pose = @poses[now]
  is_late = unit.any(index => {
    joint = @show.figure.joints[index]
    target = @show.targets[tick][index]
    pose[index] != reachable(joint, target) and (Int(pose[index]) - target).abs() > joint.tolerance
  })

  if is_late { unit.filter(joint => pose[joint] != @aims[tick][joint]) } else { [] }
}

pub fn Replay.moves(self, unit: [Int], tick: Int) -> Bool {
  unit.any(joint => @poses[tick + 1][joint] != @poses[tick][joint])
}

pub fn Replay.is_left_late(self, unit: [Int], tick: Int) -> Bool {
  not @to_send(unit, tick, tick).is_empty() and not @moves(unit, tick)
}

// The size of a write that has no escapes.
pub fn plain_write_size(joints: Int) -> Int {
  if joints <= 1 { 5 * joints } else { 3 + 3 * joints }
}

// The bytes of a tick that weren't taken by moves from before `now`.
fn Replay.unused(self, tick: Int, now: Int) -> Int {
  @show.figure.bytes_per_tick
    - @frames[tick].sum(f => if f.takes_effect < now { f.size } else { 0 })
}

// Whether the joint holds a value for a move from before `now`, after this tick or a later one.
fn Replay.is_taken(self, joint: Int, tick: Int, now: Int) -> Bool {
  address = @show.figure.joints[joint].address
  @frames[..now].any(frames => frames.any(frame => {
    frame.effect is :stage(_, settings)
      and tick < frame.takes_effect < now
      and settings.any(setting => setting.address == address)
  }))
}

// Stages as many of the joints as it can, a tick at a time, and writes the rest.
fn Replay.could_send(self, joints: [Int], now: Int, arrival: Int) -> Bool {
  budget = @show.figure.bytes_per_tick
  var left = copy joints
  for tick in max(arrival - 255, 0)..arrival {
    var size = 4
    while size + 3 <= @unused(tick, now) {
      at = left.find_where(joint => not @is_taken(joint, tick, now)) else break
      _ = left.remove(at)
      size += 3
    }
  }

  plain_write_size(joints.size) <= budget or 4 + plain_write_size(left.size) <= budget
}

// Whether one write can take these joints, in this order, to their aims.
pub fn Replay.fits_one_write(self, joints: [Int], tick: Int) -> Bool {
  settings = joints.map(joint => {
    Setting { address: @show.figure.joints[joint].address, position: @aims[tick][joint] }
  })

  wire.cheapest_write(settings).frame().size <= @show.figure.bytes_per_tick
}

// Whether the unit could still arrive, and the first move by which it could is too large to write.
pub fn Replay.is_worth_waiting_for(self, unit: [Int], now: Int) -> Bool {
  for arrival in now..@show.targets.size {
    joints = @to_send(unit, now, arrival)
    if joints.is_empty() or @fits_one_write(joints, arrival) { return false }
    if @could_send(joints, now, arrival) { return true }
  }

  false
}
