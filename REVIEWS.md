# Reviews

## 2027-01-07, at 8b6c7cb

**No bug found.**

### What I tried
All of it was through an optimized program that adds the package, as a user's would.

- About 20,000 spectra against a separate Python version, written from the rules in README.md and
  TICKET.md. They had ties, plateaus, 0 to 700 readings, the limits of i32, radii up to 65,535,
  heights up to the tallest, odd thresholds and least widths, and marks that were dense, repeated or
  far outside. Every baseline, peak and list matched, with and without AVX-512.
- 5,000 spectra of up to 5,000 readings against the plain versions, at the sizes and radii where the
  vector code changes its method. All matched, in both builds.
- Known lines on slopes and humps, clipped lines, several kinds of noise, and marks at the ends.
- Times for a million readings, in seven shapes with nine balls. The slowest call took half a second,
  with the wide, shallow ball that README.md warns of. With any other ball, none took over 55 ms.
- A caller from before there were marks, which passes and stores `clean` as a function. It still
  builds, with the same answers. The benchmarks are within about 7% of that older build.
- slow/caller.sh and the demonstration, which both pass.

### For the owner to decide
Each of these follows the written rules exactly, but could mislead you without warning. The ball has
radius 64 and height 100, and the threshold is the default, unless another is given.

1. **A line that saturates the sensor can be listed as two.** Take 2,000 readings of 1000, then 35 of
   4095, then 2,000 of 1000. That lists lines at 2000 and 2033, with areas of 34,018 and 74,201. The
   taller ball that README.md suggests for a steep glow makes it likelier. With a height of 1,000, a
   bell of 9,000 counts (σ = 3.5) at 2000, on a glow of 1000 and clipped at 4095, is listed at 1995
   and 2005. Even where it's listed once, its position can be at one edge of the flat top.
   Should a flat top be one line, or should README.md warn of this?
2. **Marking the last pixel of a rising glow makes a false line.** Take 4,096 readings of
   1000 + 10 × position, which have no lines. With 4095 marked, there's a line of height 5 at 4094.
   With the last three marked, there's one of height 12 at 4092. The ticket asks for a level bridge
   at an end, and the ball can't get into the corner that it makes. Should the bridge follow the
   slope, or should marked ends be left out?
3. **The default threshold is too low when much of a spectrum is quiet or marked.** Take 4,096
   readings of 1000 with normal noise (σ = 10), which had a threshold of 51 and no lines. With the
   first 400 marked, there were still none. With 1,000 marked, there were 14 false lines, with 1,500
   there were 202, and with 2,100 there were 593, at a threshold of 3. With no marks, a spectrum whose
   first 2,200 readings were clipped to 0 had 581, and one whose noise grew with its glow had 275.
   Should the noise leave out marked readings, or be measured near each line?
4. **The baseline dips at a marked dead pixel,** which is the open question in NOTES.md. Clean five
   readings of 100, a 0 and five more of 100, with 5 marked and a ball of radius 3 and height 30. The
   baseline is 0 there and 100 elsewhere. The ticket wants it smooth, and SPEC.md wants it never above
   the reading. The peaks are all 0, so this only matters if you plot or reuse the baseline.
5. **A faint line on a steep glow is nearly lost,** as README.md warns. Its lines of 100 on a hump of
   40,000 were listed with a height of 3, which ordinary noise would hide. On a straight slope of 10
   counts a wavelength, such a line was listed as 41.

## 2027-01-07, at 870a840

**One bug found. It's in the time that a call takes, and no answer was wrong.**

The ball has radius 64 and height 100, unless another is given.

### Bug: with a threshold of 0, a long marked gap takes `list_lines_plain` ten minutes
- **Input.** Take 1,000,001 readings of 1000 + (position² mod 21), and mark all but the first and the
  last. Call `list_lines_plain` with a threshold of 0, in a release build.
- **The right answer** is no lines, in about half a second. That's how long the call takes with no
  marks, or with these marks and a threshold of 1. TICKET.md and NOTES.md say that marking adds time
  roughly in line with the spectrum's size and the number of marks, and NOTES.md adds "in the plain
  versions too". Its rule 10 allows a threshold of 0.
- **What it did.** It listed no lines, after **583 seconds**. The ticket's case 8 took 584 seconds
  with a threshold of 0, and 0.4 with the default.
- Doubling the size makes it four times as slow. Noisy spectra of 50,001, 100,001 and 200,001
  readings, marked the same way, took 1.9, 7.1 and 29 seconds. With no marks, none took over 0.1.
- It matters only for long spectra: 4,096 readings took 15 ms. `list_lines` isn't affected, and took
  under 35 ms for each million.

### What I tried
I looked where the last review didn't, through programs that add the package.

- The plain listing's time, changing the marks and the threshold one at a time. That found the bug.
- 3,000 calls in each of seven builds: optimized, release, development, `--min`, without AVX-512,
  JavaScript and Wasm. They had repeating shapes, and marks, thresholds and least widths at the
  limits of Int. All matched the plain versions. `stet release` of the package passes too.
- 600 calls in concurrent tasks that share a ball, and a list and the widest ball as constants.
- 1,000 marked spectra and their mirror images, which had mirrored baselines, the same line heights
  and the same total area.
- Times for `clean` on 4,096 readings, over 5,184 mixes of radius, height, bits and shape. The slowest
  was the 85 ms that README.md gives, and none with a radius up to 1,000 took 50 µs.
- Listing 50 million readings, which took 4.5 seconds.
- Spikes and marks on and beside real lines, steps, humps, and smoothed or coarse readings.

### For the owner to decide
These are new, and the last review's five still stand. Each follows the written rules exactly. The
threshold is the default.

1. **A least width of 2 can drop a real line along with a spike.** List eight zeros, 20 60 100 60 20
   and eight zeros, with a ball of radius 20 and height 0, and a least width of 2. There's a line at
   10. Make the 100 a 300, as a cosmic ray might, and there's none. A spike of 2,000 within two
   wavelengths of the top of a noisy line of 300 (σ = 4) lost that line in all 300 tries. On a flank,
   the spike takes the line's tail with it: with no noise, one of 400 at two wavelengths from the top
   cut the area from 2,943 to 1,908, and moved the center by 1.24.
   README.md recommends this setting for spikes. Should it warn of this?
2. **Smoothed or scaled readings get too low a default threshold, and so false lines.** I tried 100
   spectra of each kind, with 4,096 readings and no real lines. Normal noise (σ = 10) gave at most one
   line. With each reading the mean of five neighbors, it gave 10 to 31, and with three, 4 to 43. A
   quiet sensor (σ = 0.3) also gave at most one, but the same readings times 16 gave 154 to 324. That's
   how a 12-bit sensor's readings look when they're scaled to 16 bits. Should README.md say that the
   default is only for raw readings?
3. **A step or a tight hump in the glow is listed as a line.** 2,048 readings of 1000 and then 2,048
   of 1200, as where two exposures are joined, give a line at 2048 with a height of 100 and a width
   of 9. That's just like a mineral's, and a ball of height 1,000 makes it 189 high. A bare hump of
   3,000 counts (σ = 200) gives a line of 67 at its top, which a ball of height 300 removes.
   README.md warns that a glow can hide a line. Should it also say that one can make a line?
4. **A spike beside a marked pixel gets past a least width of 2.** Take 4,096 readings of 1000, with
   1500 at 2000. That least width leaves no lines. With 2001 marked, it lists one of height 500, width
   2 and area 750, since the bridge widens the spike. Should bridged readings count toward the width?
