# Notes

## Open questions
None.

## Rules that must always hold
1. The baseline never rises above my reading, even at the ends of the spectrum.
2. Nothing is lost: at each wavelength, the baseline and the peak add up to my reading.
3. Adding a constant glow doesn't change my peaks.
4. The vector code gives exactly what the plain version gives, one wavelength at a time.
5. The baseline is as high as the ball can reach, so glow that it can follow never shows as a peak.
6. Any spectrum can be cleaned with any ball, however short, bright or negative its readings.

## Other rules
- An empty spectrum gives an empty baseline and no peaks.
- A ball with a radius of 0 follows every reading, whatever its height, so it leaves no peaks.
- Where the ellipse is exactly half way between two counts, the ball's surface takes the higher.
