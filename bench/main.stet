// Times the package on an hour of samples at 1,200 Hz, and on large calibrations.

import gaze { Button, Corrector, Pixel, Sample, Samples, Session }
import /demo/simulator { Tracker }

const samples_in_an_hour = 1200 * 60 * 60

fn main() {
  var tracker = Tracker(1)
  var corrector = Corrector(simulator.screen)
  time_calibration(edit corrector, [Session { looks: tracker.browse(5000) }])
  time_calibration(edit corrector, List.filled(100, tracker.session(6, 5)))
  time_calibration(edit corrector, [tracker.session(6, 5)])

  var recording = List<Sample>()
  while recording.size < samples_in_an_hour {
    recording.append(tracker.look(Pixel { x: 100, y: 100 }).samples)
  }

  var start = Clock.monotonic()
  batch = Samples.of(recording)
  report("Samples.of", start, recording.size, batch.size)

  start = Clock.monotonic()
  positions = corrector.correct(batch)
  report("correct", start, batch.size, positions.size)

  // An hour's batch mostly waits for memory. This is the same work on ten seconds at a time.
  small = Samples.of(recording[..samples_in_an_hour / 360])
  start = Clock.monotonic()
  var sum = 0
  for i in 0..360 { sum += corrector.correct(small).at(i)?.pixel.x else 0 }
  report("correct, in the cache", start, samples_in_an_hour, sum)

  start = Clock.monotonic()
  sum = 0
  for i in 0..positions.size { sum += positions.at(i)?.pixel.x else 0 }
  report("Positions.at", start, positions.size, sum)

  start = Clock.monotonic()
  sum = recording.sum(sample => corrector.correct_one(sample)?.pixel.x else 0)
  report("correct_one", start, recording.size, sum)

  sessions = List.filled_by(3, _ => tracker.recorded_session(6, 5, 4800))
  for span in [1, 2, 15, 240, 4096] { time_clicks(span, sessions, recording) }
}

// Each click is passed all of the recording so far.
fn time_clicks(span: Int, sessions: [Session], recording: [Sample]) {
  var corrector = Corrector(simulator.screen, span, radius: 60)
  var start = Clock.monotonic()
  _ = corrector.calibrate(sessions)
  calibrating = Clock.monotonic() - start

  start = Clock.monotonic()
  var zooms = 0
  for i in 0..1000 {
    answer = corrector.answer(recording[..recording.size - i], Button { width: 1, height: 1 })
    zooms += Int(answer is :zoom(_))
  }

  each = ((Clock.monotonic() - start).float_seconds() * 1000.0).to_fixed(1)
  Console.print("a span of {span}: calibrate {calibrating}, answer {each} us ({zooms} zooms)")
}

fn time_calibration(edit corrector: Corrector, sessions: [Session]) {
  looks = sessions.sum(session => session.looks.size)
  start = Clock.monotonic()
  _ = corrector.calibrate(sessions)
  Console.print("calibrate, {looks} looks: {Clock.monotonic() - start}")
}

// The answer is printed so that the compiler can't drop the work.
fn report(name: Str, start: MonotonicTime, count: Size, answer: Int) {
  elapsed = Clock.monotonic() - start
  each = elapsed.float_seconds() * 1e9 / F64(count)
  Console.print("{name}: {elapsed}, or {each.to_fixed(1)} ns a sample (answer {answer})")
}
