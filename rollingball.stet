// Removes the background glow from a spectrum, by rolling a ball beneath it.

pub module

import ./ball

pub type Ball = ball.Ball
