# Notes

## Open questions
**Should a flat top take in shoulders that are nearly as high?** Only its own signal is raised, as the
ticket says. So six zeros, 99 100 100 100 99 and six zeros, with a ball of radius 4 and height 40, are
still two lines, at 6 and 10. The ball pokes less into the 99s, which leaves them the higher signal.

## Rules that must always hold
These hold with or without marks. README.md says what the bridged spectrum is.

1. The baseline never rises above my reading, even at the ends of the spectrum or at a marked pixel.
2. Nothing is lost: at each wavelength, the baseline and the peak add up to my reading.
3. Adding a constant glow doesn't change my peaks.
4. The vector code gives exactly what the plain version gives, one wavelength at a time.
5. The baseline is as high as the ball can reach beneath the bridged spectrum, as far as rule 1
   allows. That spectrum leaves out any marked ends. So glow that it can follow never shows as a
   peak.
6. Any spectrum can be cleaned with any ball and marks, however short, bright or negative its readings.
7. No light is counted twice or made up: no wavelength is in two lines, and each line's area is
   exactly the signal in its stretch. A bridged reading counts toward that signal, and so does what
   a flat top is raised by.
8. Adding a constant glow changes nothing in my list of lines, nor its floor, noise or threshold.
9. The list is exactly what a plain version gives, one wavelength at a time.
10. Every spectrum, ball, set of marks, threshold and least width, including 0, gets an exact list.
11. Leaving out narrow lines changes no other line.
12. With marks, my lines are found and measured in the bridged spectrum, but only my unmarked
    readings set the floor, the noise and the default threshold.
13. So long as one reading is unmarked, what a marked pixel reads changes nothing in the list, and no
    baseline or peak at any other wavelength.
14. With no marks and no flat top, calls keep the answers that they had before there were marks, and
    are about as fast.
15. Marked pixels in a straight glow, even at its ends, leave no line, and no peak at an unmarked
    wavelength.
16. So long as one reading is unmarked, adding marked readings at either end only shifts my list, and
    my other baselines and peaks.

## Other rules
- An empty spectrum gives an empty baseline and no peaks.
- A ball with a radius of 0 follows every reading, whatever its height, so it leaves no peaks.
- A threshold or a least width of 0 or less lists the same lines as 1 does, in about the same time,
  and in the plain version too. The threshold that I gave is still the one that's returned.
- Listing adds time roughly in line with the spectrum's size, whatever its shape.
- Marking adds time roughly in line with the spectrum's size and the number of marks, in the plain
  versions too.
