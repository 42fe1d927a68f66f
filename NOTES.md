# Notes

## Rules that must always hold
These hold with or without marks. README.md says what the bridged spectrum and a flat top are.

1. The baseline never rises above my reading, even at the ends of the spectrum or at a marked pixel.
2. Nothing is lost: at each wavelength, the baseline and the peak add up to my reading.
3. The baseline is as high as the ball can reach beneath the bridged spectrum, as far as rule 1
   allows. That spectrum leaves out any marked ends. So glow that the ball can follow never shows as
   a peak.
4. Adding a constant glow changes neither my peaks nor my list, with its floor, noise and threshold.
5. Cleaning and listing give exactly what the plain versions give, one wavelength at a time.
6. Every call gets an exact answer, however short, bright or negative the readings are, with any
   ball and marks, and any threshold and least width, including 0.
7. No light is counted twice or made up: no wavelength is in two lines, and each line's area is
   exactly the signal in its stretch. My lines are found and measured in the bridged spectrum, so a
   bridged reading counts toward that signal. So does what a flat top is raised by.
8. Leaving out narrow lines changes no other line.
9. Only my unmarked readings set the floor, the noise and the default threshold.
10. So long as one reading is unmarked, what a marked pixel reads changes nothing in the list, and no
    baseline or peak at any other wavelength. Adding marked readings at either end only shifts my
    list, and my other baselines and peaks.
11. Marked pixels in a straight glow, even at its ends, leave no line, and no peak at an unmarked
    wavelength.

## Other rules
- An empty spectrum gives an empty baseline and no peaks.
- A threshold or a least width of 0 or less lists the same lines as 1 does, in about the same time,
  and in the plain version too. The threshold that I gave is still the one that's returned.
