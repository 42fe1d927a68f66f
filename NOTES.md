# Notes

## Open questions
- Which processor should `clean` be tuned for? It picks its method by times measured with AVX-512.
  With only AVX2, the other method is up to 3 times as fast for a radius of 28 to 64, if the readings
  have more than 22 bits or the ball is very shallow. The results are the same either way.

## Rules that must always hold
1. The baseline never rises above my reading, even at the ends of the spectrum.
2. Nothing is lost: at each wavelength, the baseline and the peak add up to my reading.
3. Adding a constant glow doesn't change my peaks.
4. The vector code gives exactly what the plain version gives, one wavelength at a time.
5. The baseline is as high as the ball can reach, so glow that it can follow never shows as a peak.
6. Any spectrum can be cleaned with any ball, however short, bright or negative its readings.

## Other rules
- An empty spectrum gives an empty baseline and no peaks.
- A ball with a radius of 0 follows every reading, whatever its height, so it leaves no peaks.
