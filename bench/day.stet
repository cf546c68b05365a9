// Times a day's use of a 1,200 Hz tracker. Each hour it calibrates again with one more session, and
// then corrects an hour's samples all at once, a frame at a time and one at a time. The checksums
// are the same for any two builds that give the same answers. With any argument, it also times
// copying the samples into a `Samples` first.

import gaze { Button, Corrector, Pixel, Position, Positions, Sample, Samples, Session }
import /demo/simulator { Tracker, samples_per_second }

const hours = 8
const samples_in_an_hour = samples_per_second * 60 * 60
const samples_per_frame = 20
const samples_per_fixation = 360
const toolbar_button = Button { width: 72, height: 72 }

data Part { name: Str, elapsed: Duration = 0ms, checksum: Int = 0 }

fn Part.time<E>(edit self, work: fn() -> Int fails E) {
  start = Clock.monotonic()
  @checksum += work()
  @elapsed += Clock.monotonic() - start
}

fn main() {
  var tracker = Tracker { ..Tracker(1), sway: 30.0 }
  var sessions = List.filled_by(4, _ => tracker.recorded_session(6, 5, samples_per_second))
  var recording = List<Sample>()
  recording.reserve_exact(samples_in_an_hour)
  for _ in 0..samples_in_an_hour / samples_per_fixation {
    x = tracker.rng.below(simulator.screen.width)
    y = tracker.rng.below(simulator.screen.height)
    recording.append(tracker.record(Pixel { x, y }, samples_per_fixation))
  }

  var corrector = Corrector(simulator.screen)
  var parts = [
    Part { name: "calibrate" },
    Part { name: "all at once" },
    Part { name: "by frames" },
    Part { name: "one at a time" },
    Part { name: "all at once, through Samples" },
    Part { name: "by frames, through Samples" },
  ]

  for _ in 0..hours {
    sessions.push(tracker.recorded_session(6, 5, samples_per_second))
    parts[0].time(() => calibrate(edit corrector, sessions))
    parts[1].time(() => all_at_once(corrector.correct_all(recording)))
    parts[2].time(() => by_frames(corrector, recording, frame => corrector.correct_all(frame)))
    parts[3].time(() => one_at_a_time(corrector, recording))
    if Env.args().is_empty() { continue }

    parts[4].time(() => all_at_once(corrector.correct(Samples.of(recording))))
    parts[5].time(
      () => by_frames(corrector, recording, frame => corrector.correct(Samples.of(frame)))
    )
  }

  for Part { name, elapsed, checksum } in parts {
    if elapsed == 0ms { continue }
    each = elapsed.float_seconds() * 1000.0 / F64(hours)
    Console.print("{name}: {each.to_fixed(1)} ms an hour (checksum {checksum})")
  }
}

fn calibrate(edit corrector: Corrector, sessions: [Session]) -> Int {
  match corrector.calibrate(sessions) {
    :adopted(trial) | :kept(trial) =>
      Int((trial.proposed.left_out + trial.proposed.others).bits() >> 8)
    :no_fit => 0
  }
}

fn checksum_of(position: Position?) -> Int {
  Position { pixel, eyes } = position else return 0
  pixel.x + 3 * pixel.y + Int(eyes)
}

fn all_at_once(positions: Positions) -> Int {
  var checksum = 0
  for i in 0..positions.size { checksum += checksum_of(positions.at(i)) }
  checksum
}

fn by_frames(corrector: Corrector, recording: [Sample], correct: fn([Sample]) -> Positions) -> Int {
  var checksum = 0, pointer = Pixel { x: 0, y: 0 }
  for frame in recording.chunks(samples_per_frame) {
    positions = correct(frame)
    for i in 0..positions.size {
      position = positions.at(i) else continue
      checksum += checksum_of(position)
      pointer = position.pixel
    }

    checksum += Int(corrector.map.should_zoom(pointer, toolbar_button))
  }

  checksum
}

fn one_at_a_time(corrector: Corrector, recording: [Sample]) -> Int {
  var checksum = 0, pointer = Pixel { x: 0, y: 0 }
  for frame in recording.chunks(samples_per_frame) {
    for sample in frame {
      position = corrector.correct_one(sample) else continue
      checksum += checksum_of(position)
      pointer = position.pixel
    }

    checksum += Int(corrector.map.should_zoom(pointer, toolbar_button))
  }

  checksum
}
