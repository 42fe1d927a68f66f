# Reviews

## 2027-01-07, at 8b6c7cb

**No bug found.**

### What I tried
All of it was through an optimized program that adds the package, as a user's would.

- About 20,000 spectra against a separate Python version, written from the rules in README.md and
  TICKET.md. They had ties, plateaus, 0 to 700 readings, the limits of i32, radii up to 65,535,
  heights up to the tallest, odd thresholds and least widths, and marks that were dense, repeated or
  far outside. Every baseline, peak and list matched, with and without AVX-512.
- 5,000 spectra of up to 5,000 readings against the plain versions, at the sizes and radii where the
  vector code changes its method. All matched, in both builds.
- Known lines on slopes and humps, clipped lines, several kinds of noise, and marks at the ends.
- Times for a million readings, in seven shapes with nine balls. The slowest call took half a second,
  with the wide, shallow ball that README.md warns of. With any other ball, none took over 55 ms.
- A caller from before there were marks, which passes and stores `clean` as a function. It still
  builds, with the same answers. The benchmarks are within about 7% of that older build.
- slow/caller.sh and the demonstration, which both pass.

### For the owner to decide
Each of these follows the written rules exactly, but could mislead you without warning. The ball has
radius 64 and height 100, and the threshold is the default, unless another is given.

1. **A line that saturates the sensor can be listed as two.** Take 2,000 readings of 1000, then 35 of
   4095, then 2,000 of 1000. That lists lines at 2000 and 2033, with areas of 34,018 and 74,201. The
   taller ball that README.md suggests for a steep glow makes it likelier. With a height of 1,000, a
   bell of 9,000 counts (σ = 3.5) at 2000, on a glow of 1000 and clipped at 4095, is listed at 1995
   and 2005. Even where it's listed once, its position can be at one edge of the flat top.
   Should a flat top be one line, or should README.md warn of this?
2. **Marking the last pixel of a rising glow makes a false line.** Take 4,096 readings of
   1000 + 10 × position, which have no lines. With 4095 marked, there's a line of height 5 at 4094.
   With the last three marked, there's one of height 12 at 4092. The ticket asks for a level bridge
   at an end, and the ball can't get into the corner that it makes. Should the bridge follow the
   slope, or should marked ends be left out?
3. **The default threshold is too low when much of a spectrum is quiet or marked.** Take 4,096
   readings of 1000 with normal noise (σ = 10), which had a threshold of 51 and no lines. With the
   first 400 marked, there were still none. With 1,000 marked, there were 14 false lines, with 1,500
   there were 202, and with 2,100 there were 593, at a threshold of 3. With no marks, a spectrum whose
   first 2,200 readings were clipped to 0 had 581, and one whose noise grew with its glow had 275.
   Should the noise leave out marked readings, or be measured near each line?
4. **The baseline dips at a marked dead pixel,** which is the open question in NOTES.md. Clean five
   readings of 100, a 0 and five more of 100, with 5 marked and a ball of radius 3 and height 30. The
   baseline is 0 there and 100 elsewhere. The ticket wants it smooth, and SPEC.md wants it never above
   the reading. The peaks are all 0, so this only matters if you plot or reuse the baseline.
5. **A faint line on a steep glow is nearly lost,** as README.md warns. Its lines of 100 on a hump of
   40,000 were listed with a height of 3, which ordinary noise would hide. On a straight slope of 10
   counts a wavelength, such a line was listed as 41.
