// A control loop that's fed recorded inputs: a normal start, a switch that sticks, a reset button
// that's taped down, and a restart.
import guard_door { Button, Channel, Interlock, MotionPermit, Scan }

// The drive takes a permit, so no code can run it without one.
fn run_drive(_permit: MotionPermit) { Console.print("  drive runs") }

fn stop_drive() { Console.print("  drive is stopped") }

fn control_scan(edit interlock: Interlock, scan: Scan) {
  status = interlock.scan(scan)
  if interlock.permit() is some(permit) { run_drive(permit) } else { stop_drive() }
  if status.fault is some(fault) { Console.print("  fault {fault.code}: {fault.message}") }
}

const recording: List<(Str, Duration, Channel, Channel, Button)> = [
  ("The door is open at power-up", 0ms, :open, :open, :up),
  ("Channel A closes", 1000ms, :closed, :open, :up),
  ("Channel B follows", 1040ms, :closed, :closed, :up),
  ("Reset is pressed", 2000ms, :closed, :closed, :down),
  ("The door opens, but B sticks", 5000ms, :open, :closed, :up),
  ("B is still stuck", 5600ms, :open, :closed, :up),
  ("B is freed", 7000ms, :open, :open, :up),
  ("Reset is pressed, and taped down", 8000ms, :open, :open, :down),
  ("The door closes", 9000ms, :closed, :closed, :down),
  ("The tape comes off", 10s, :closed, :closed, :up),
  ("Reset is pressed", 11s, :closed, :closed, :down),
]

fn main() {
  // The recording leaves out the scans in between. A real machine would keep its pause far shorter.
  var interlock = Interlock(discrepancy_time: 500ms, longest_pause: 3s)
  for (story, at, channel_a, channel_b, reset) in recording {
    Console.print(story)
    control_scan(edit interlock, Scan { at, channel_a, channel_b, reset })
  }

  Console.print("\nCommissioning log")
  while interlock.take_log_entry() is some(entry) { Console.print("  {entry}") }
}
