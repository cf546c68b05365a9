// Calibrates a simulated tracker three times, and shows what a voice user would get from it.

import gaze { Button, Corrector, Look, Outcome, Pixel, Samples }
import ./simulator { Tracker }

const toolbar_button = Button { width: 56, height: 56 }

fn main() {
  var tracker = Tracker(1)
  var corrector = Corrector(simulator.screen)
  print_accuracy(corrector, tracker.browse(200))

  Console.print("\nA session of 30 targets:")
  print_outcome(corrector.calibrate([tracker.session(6, 5)]))
  print_accuracy(corrector, tracker.browse(200))

  Console.print("\nA hurried session of 9 targets:")
  print_outcome(corrector.calibrate([tracker.session(3, 3)]))

  Console.print("\nThe tracker is knocked, and she calibrates again:")
  tracker.offset = -30.0
  print_outcome(corrector.calibrate([tracker.session(6, 5), tracker.session(6, 5)]))
  print_accuracy(corrector, tracker.browse(200))
  print_map(corrector)
}

fn print_outcome(outcome: Outcome) {
  (verdict, trial) = match outcome {
    :adopted(trial) => ("Adopted", trial)
    :kept(trial) => ("Turned down", trial)
    :no_fit => {
      Console.print("No correction fits these readings.")
      return
    }
  }

  (proposed, current) = (trial.proposed.left_out.to_fixed(1), trial.current.left_out.to_fixed(1))
  Console.print("{verdict} a fit of kind `{trial.kind}`.")
  Console.print(
    "At {trial.left_out.size} targets left out, it missed by {proposed} px against {current}."
  )
}

fn print_accuracy(corrector: Corrector, looks: [Look]) {
  var total = 0.0, found = 0, masked = 0
  for look in looks {
    positions = corrector.correct(Samples.of(look.samples))
    for i in 0..positions.size {
      if positions.at(i)?.pixel is some(Pixel { x, y }) {
        total += F64(x - look.target.x).hypot(F64(y - look.target.y))
        found += 1
      } else {
        masked += 1
      }
    }
  }

  mean = (total / F64(found)).to_fixed(1)
  Console.print(
    "In use, {found} positions miss by {mean} px on average, and {masked} samples are masked."
  )
}

fn print_map(corrector: Corrector) {
  Button { width, height } = toolbar_button
  Console.print("\nButton sizes across the screen. A * means zoom in first for {width}x{height}.")
  cells = gaze.cells_per_side
  for row in 0..cells {
    var line = ""
    for column in 0..cells {
      center = Pixel {
        x: corrector.screen.width * (2 * column + 1) / (2 * cells),
        y: corrector.screen.height * (2 * row + 1) / (2 * cells),
      }

      size =
        corrector.map.button_at(center).map(button => "{button.width}x{button.height}") else "?"
      mark = if corrector.map.should_zoom(center, toolbar_button) { "*" } else { " " }
      line.add("{size.pad_start(8)}{mark}")
    }

    Console.print(line.trim_end())
  }
}
