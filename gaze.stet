// Corrects an eye tracker's screen positions for drift and head movement, and says how large
// buttons must be in each part of the screen.

pub module

import ./src/samples
import ./src/screen
import ./src/targets

pub type Side = screen.Side

pub type Screen = screen.Screen
pub type Pixel = screen.Pixel
pub type Eye = samples.Eye
pub type Head = samples.Head
pub type Sample = samples.Sample
pub type Samples = samples.Samples
pub type Look = targets.Look
pub type Session = targets.Session
