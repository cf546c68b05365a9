// Corrects an eye tracker's screen positions for drift and head movement, and says how large
// buttons must be in each part of the screen.

pub module

import ./src/contest
import ./src/correction { Correction }
import ./src/fitting
import ./src/positions
import ./src/samples
import ./src/screen
import ./src/targets

pub type Side = screen.Side
pub type Screen = screen.Screen
pub type Pixel = screen.Pixel

pub type Eye = samples.Eye
pub type Head = samples.Head
pub type Sample = samples.Sample
pub type Samples = samples.Samples

pub type Eyes = positions.Eyes
pub type Position = positions.Position
pub type Positions = positions.Positions

pub type Look = targets.Look
pub type Session = targets.Session
pub type CalibrationError = targets.CalibrationError
pub type Kind = fitting.Kind
pub type Score = contest.Score
pub type Trial = contest.Trial
pub type Outcome = contest.Outcome

// Holds one user's current correction for one screen.
pub type Corrector { pub readonly screen: Screen, correction: Correction }

// Until it's calibrated, it masks blinks and averages the eyes, but moves nothing.
pub fn Corrector.new(screen: Screen) -> Corrector {
  Corrector { screen, correction: Correction.identity() }
}

// Fits several corrections to the sessions, and adopts the best if it beats the current one on
// targets that were left out of fitting. A call that fails changes nothing.
pub fn Corrector.calibrate(edit self, sessions: [Session]) -> Outcome fails CalibrationError {
  split = targets.split(targets.gather(sessions, @screen))
  challenger = contest.best_fit(split.fitted, @screen, @correction) else return :no_fit
  outcome = contest.judge(challenger, @correction, split, @screen)
  if outcome is :adopted(_) { @correction = challenger.correction }
  outcome
}

// Corrects every sample of a batch.
pub fn Corrector.correct(self, batch: Samples) -> Positions {
  positions.correct(@correction, @screen, batch)
}

// Corrects a sample as it arrives. Returns none if neither eye is valid, or the head is lost.
pub fn Corrector.correct_one(self, sample: Sample) -> Position? {
  positions.correct_one(@correction, @screen, sample)
}
