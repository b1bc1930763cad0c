// A few plucked notes for each move. The pitch rises as the kappa's pile grows, and falls as it's
// answered.
import browser
import ./rules/ledger { Event }

// The yo scale, in semitones above its lowest note.
const scale = [0, 2, 5, 7, 9]
const lowest_hertz = 196.0
const highest_pile = 10

pub var is_on = false

// A browser allows sound only after a click, so this is made for the first note.
var audio: AudioContext? = none

// Returns degrees of the scale. `pile` is how many courtesies the kappa now owes for.
fn tune(event: Event, pile: Size) -> List<Int> {
  height = min(pile, highest_pile)
  match event {
    :offered(_, _) => [height + 2]
    :replied(_, _, reply) if reply.is_help() => [5, 7, 8, 10]
    :replied(_, _, :spills) => [9, 7, 5, 3, 1, 0]
    :replied(_, _, _) => [height + 3, height + 2]
    :gestured(_) => [8]
    :answered(_, :gracious) => [7, 10]
    :answered(_, :blunt) | :happened(:cut_in | :bargained) => [1, 0]
    :happened(:refilled) => [0, 2, 3, 5, 7]
    :happened(_) | :met_again(_) => []
  }
}

fn hertz(degree: Int) -> F64 {
  semitones = degree / scale.size * 12 + scale[degree % scale.size]
  lowest_hertz * 2.0.pow(F64(semitones) / 12.0)
}

pub fn toggle() {
  @is_on = not @is_on
  pluck([5, 8])
}

pub fn accompany(events: [Event], pile: Size) { pluck(events.flat_map(event => tune(event, pile))) }

fn pluck(degrees: [Int]) {
  if not @is_on { return }
  if @audio is none and window.supports("AudioContext") { @audio = AudioContext() }
  context = @audio else return
  for i, degree in degrees {
    start = context.current_time + F64(i) * 0.11
    tone = OscillatorNode(context, frequency: hertz(degree), type: :triangle)
    volume = GainNode(context)
    volume.gain.set_value_at_time(0.16, start)
    volume.gain.exponential_ramp_to_value_at_time(0.001, start + 0.9)
    tone.connect(volume)
    volume.connect(context.destination)
    tone.start(start)
    tone.stop(start + 0.9)
  }
}

expect hertz(0) == 196.0 and hertz(5) == 392.0
expect tune(:offered(:bow, none), 3) > tune(:offered(:bow, none), 2)
