# rollingball

This Stet package finds faint mineral lines in the readings from a spectrometer, where they sit on a
broad, uneven glow. It rolls a ball beneath the readings. The highest that the ball's surface gets
is the **baseline**, which estimates the glow, and what's left above it is the **peaks**. The
package can then list the lines in those peaks, with their positions and strengths.

To use it, run `stet add PATH_TO_THIS_FOLDER rocks/rollingball` in your program's folder.

To see it work first, run this in the package's own folder. It makes up 4,000 spectra, draws the
first before and after cleaning, prints that one's lines, and counts those that it found in them
all.

    stet build examples/demo.stet -o tmp/demo && tmp/demo

## Cleaning a spectrum

A spectrum is a list of readings, in counts, at evenly spaced wavelengths. `clean` returns a
baseline and a peak for each reading.

```stet
import rocks/rollingball { Ball }

fn main() {
  spectrum: List<i32> = [100, 110, 120, 130, 190, 150, 160, 170, 180]
  cleaned = rollingball.clean(spectrum, Ball(radius: 3, height: 10))
  Console.print("baseline {cleaned.baseline}")
  Console.print("peaks {cleaned.peaks}")
}
```
```text
baseline [100, 110, 120, 130, 143, 150, 160, 170, 180]
peaks [0, 0, 0, 0, 47, 0, 0, 0, 0]
```

**The ball** is an ellipse, rounded to the nearest count. It reaches `radius` wavelengths to each
side of its center, and its top is `height` counts above its rim. A height of 0 is flat, and equal
sizes make a circle. Make a ball once, and use it for many spectra.

Make the radius a few times the full width of your widest peak. A taller ball follows a more sharply
curved glow, but pokes further into the peaks and so shortens them. The demonstration's ball has a
radius of 64 and a height of 100.

## Listing the lines

`list_lines` cleans a spectrum, and lists its lines from left to right. Positions count from 0.

```stet
import rocks/rollingball { Ball }

fn main() {
  spectrum: List<i32> = [0, 0, 0, 0, 10, 60, 100, 50, 30, 70, 40, 0, 0, 0, 0]
  listing = rollingball.list_lines(spectrum, Ball(radius: 20, height: 0), least_width: 2)
  Console.print("floor {listing.floor}, noise {listing.noise}, threshold {listing.threshold}")
  for line in listing.lines {
    Console.print("position {line.position}, height {line.height}, area {line.area}")
  }
}
```
```text
floor 0, noise 10, threshold 33
position 6, height 100, area 250
position 9, height 70, area 110
```

It finds and measures the lines in these steps. A median is the lower of two middles, and the median
of nothing is 0.

1. The ball rests on the lowest readings, so noise lifts all of the peaks a little. The **floor** is
   their median. The **signal** at a wavelength is its peak less the floor, or 0 if that's negative.
2. The **noise** is the median of |left − 2 × reading + right|, over every reading with two
   neighbors. If you give no **threshold**, it's 3 × noise + 3.
3. A line that saturates the sensor has a **flat top**. That's a whole run of three or more readings
   that equal the spectrum's highest, where the signal is above 0 all along the run. The signal
   along that run is raised to its highest there, and the shoulders beside it are left as they are.
4. A summit is a run of equal signals with a lower one on each side. Its **position** is the run's
   middle, or the left of two middles, and its **height** is its signal.
5. A summit is a **line** if its height is at least the threshold, and the signal falls at least
   that far below it on the way to every taller summit. Of two equal summits, the left counts as
   taller. So a ragged line is listed once, and a real pair twice.
6. A line's stretch, from **first** to **last**, spreads each way while the signal is above 0.
   Neighbors part at the lowest signal between them, the leftmost if several tie. That wavelength
   goes to the left line, unless its signal is 0. The **area** is the sum of the signal over the
   stretch.
7. The **width** is how many wavelengths of the stretch have at least half the height. The
   **center** is their mean position, weighted by signal, in hundredths, with a half going up. So
   595 is 5.95.
8. Lines narrower than `least_width` are left out. A least width of 2 removes one-reading spikes.

## Marking bad pixels

A dead pixel drags the ball down, which makes false lines beside it, or splits a real one. So mark
your dead or stuck pixels, by giving their positions as `bad_pixels`.

```stet
import rocks/rollingball { Ball }

fn main() {
  spectrum: List<i32> = [100, 110, 120, 130, 190, 150, 0, 170, 180]
  ball = Ball(radius: 3, height: 10)
  cleaned = rollingball.clean(spectrum, ball, bad_pixels: [4, 6])
  Console.print("baseline {cleaned.baseline}")
  Console.print("peaks {cleaned.peaks}")
  Console.print("{rollingball.list_lines(spectrum, ball, bad_pixels: [4, 6]).lines.size} lines")
}
```
```text
baseline [100, 110, 120, 130, 140, 150, 0, 170, 180]
peaks [0, 0, 0, 0, 50, 0, 0, 0, 0]
0 lines
```

- The positions may come in any order, or be repeated. Any that's outside the spectrum is ignored.
  If every reading is marked, none counts as marked.
- The ball rolls beneath the **bridged spectrum**. In that, each marked reading is replaced by the
  value on the straight line between the nearest unmarked readings on its two sides, rounded down.
- The peaks are what's left of your own readings, so a pixel that's stuck bright keeps its peak, as
  at position 4. Where a marked pixel reads less than the ball reaches, the baseline dips to that
  reading and the peak is 0, as at position 6.
- Marked ends are left out of the bridged spectrum, though positions still count from the true
  start. At a marked end, the baseline is the nearest unmarked reading, or your own if that's lower,
  and no line reaches there.
- Lines and flat tops are found and measured in the bridged spectrum. But the floor is the median of
  the peaks at unmarked wavelengths, and the noise comes from the unmarked readings alone, closed up
  in order as if the marked ones weren't there.

## Warnings

### Lines that aren't real

**The default threshold is for raw readings whose noise is about even. Otherwise, give your own.**
Smoothing the readings, or scaling up a quiet sensor's, makes the noise measure too low, and you get
false lines. So does noise that's much stronger in one part of the spectrum. If you have the raw
readings, their threshold is a place to start, scaled as they were.

**A step or a tight hump in the glow can be listed as a line,** since the ball can't follow it. With
the demonstration's ball, a step from 1,000 counts to 1,200 gives a line with a height of 100.

**A least width of 2 can keep a spike that's beside a marked pixel,** since the bridge widens it.

**A clipped line may be listed twice.** That can happen if it's clipped below the spectrum's highest
reading, or is so wide that the ball reaches its top. It can happen to a flat top too, if the
readings on both sides of it are very nearly as high.

### Lines that are shortened or lost

**A line that an end cuts off is shortened or lost.** The ball rolls in from beyond one end and out
past the other, so that a sloping glow leaves no false peak there. In return, the first and last
readings are always taken for glow.

**A faint line on a steep glow is shortened or lost, and a taller ball helps.** On the flanks of a
hump of 40,000 counts, the demonstration's ball reads lines of 100 as 7 or less. With a height of
1,000, it reads them as 62. Those figures are for lines with a width of about 8, on a hump as broad
as the demonstration's. Narrower lines lose less.

**A spectrum that's mostly lines gets too high a floor,** since its median peak is then on a line.
Every line is shortened by as much, and faint ones are lost.

**A least width of 2 can drop a real line if a spike lands on its top,** since the line's width is
then measured at half of the spike's height.

### Measurements that can mislead

**A saturated line's strength is too low,** since the light above its flat top was never read.

**A saturated line's position can be on a shoulder, so its center is the better guide.** In 2,000
clipped bell curves, with a ball of radius 64 and height 1,000, seven positions were off by more
than 1.5 wavelengths, and the worst by 22. No center was off by more than 0.3.

**The strength of a line with a bad pixel in it is an estimate,** since the bridged reading counts
toward its height and area. If the pixel hides the line's top, the estimate is too low.

## The calls and their types

```
Ball(radius: u16, height: u32)

clean(spectrum: [i32], ball: Ball, bad_pixels: [Int] = []) -> Cleaned
Cleaned { baseline: List<i32>, peaks: List<u32> }

list_lines(
  spectrum: [i32], ball: Ball, threshold: Int? = none, least_width: Int = 1, bad_pixels: [Int] = [],
) -> Listing
Listing { lines: List<Line>, floor: Int, noise: Int, threshold: Int }
Line { position: Int, height: Int, first: Int, last: Int, area: Int, width: Int, center: Int }
```

`clean_plain` and `list_lines_plain` take the same arguments. These plain versions handle one
wavelength at a time, so they're much slower, and are there for comparison.

## Speed

`clean` erodes and then dilates with vector instructions, which only an optimized build uses. These
times are for a spectrum of 4,096 readings on one core of a Xeon with AVX-512, as measured by
examples/bench.stet. With only AVX2, `clean` takes about 1.4 times as long, or up to 3 times for
readings of more than 22 bits or a very shallow ball.

| Readings | Radius | `clean` | `clean_plain` |
|-|-:|-:|-:|
| 12-bit | 8 | 4 µs | 120 µs |
| 12-bit | 64 | 10 µs | 790 µs |
| 12-bit | 1,000 | 20 µs | 12,000 µs |
| 12-bit | 10,000 | 170 µs | 120,000 µs |
| 24-bit | 64 | 19 µs | 790 µs |
| 32-bit | 64 | 19 µs | 790 µs |

examples/load.stet cleans a collection of 6,000 spectra from 12-, 16- and 22-bit sensors, with radii
from 25 to 400, in about 10 µs a call.

**A very wide ball that's only a few counts tall is slow on readings of nearly 32 bits.** With a
radius of 65,535 and a height of 1, a call can take about 85 ms.

Listing adds time in line with the spectrum's size, whatever its shape. `list_lines` takes about 30
µs for one of the demonstration's spectra, and about 50 ms for a million readings, with the
cleaning.

Marking adds time in line with the spectrum's size and the number of marks, in the plain versions
too. On 4,096 readings, three marks add about 5 µs to `clean`, and 10 µs to `list_lines`. With a
million readings that are nearly all marked, either takes about 20 ms, and a plain version about 250
ms.

## What's proved and what's tested

The proofs are about the rules for cleaning and listing, and they cover all of the vector code. They
don't show that each listed line is a real mineral line, or that each real one is listed. The claims
are in rollingball.stet, proved.stet and cleaning/ball.stet.

**These are proved for every spectrum, ball, threshold and least width, with any marks or none:**
- Each call returns. It can't overflow, panic or run forever, though it can run out of memory.
- `clean` and `list_lines` give exactly the results of their plain versions.
- The ball, the baseline, the floor, the noise, the threshold and the lines are just as this page
  defines them, and every summit that meets the rules is listed.
- The baseline never rises above the reading, and the baseline and the peak add up to the reading.
- Adding a constant glow changes no peak and nothing in the list, if the readings still fit in an
  i32.
- No wavelength is in two lines, and no two lines have their positions on the same flat top.
- Leaving out narrow lines changes no other line.

**These are proved so long as one reading is unmarked:**
- If the unmarked readings are on a straight glow, none has a peak, and no line is listed. A straight
  glow is level, or climbs or falls by exactly the same whole count at each wavelength.
- What a marked pixel reads changes nothing in the list, and no baseline or peak elsewhere.
- Adding marked readings at either end only shifts the list, and the other baselines and peaks.

**These are proved with no marks:**
- The first and last readings have no peak. A ball with a radius of 0 leaves no peaks at all, and
  nor does cleaning a baseline again.
- A bad reading changes no peak that's more than twice the radius away.
- A line that's narrower than the ball loses at most the ball's height, if you measure the line from
  the brighter of the two readings beside it. So a faint line, which stands no higher than the ball
  does, isn't proved to leave any peak.

**These are only tested:**
- The built code uses vector instructions in both passes, and they do what the proved source says.
  Scripts compare it with the plain version on about 5,600 spectra, with and without AVX-512.
- `list_lines` takes at most a second for a million readings in each of eight awkward shapes. So do
  it and `clean` with up to a million marks, where the plain versions are given five seconds.
- A threshold of 0 or less takes the plain listing about as long as 1 does.
- A call that leaves out the threshold, the least width or the marks gets the defaults shown above.
- A saturated line with sheer sides is listed once, at its middle.
- A noisy glow has no lines at the default threshold, with up to four fifths of it marked.
- This page's examples print what it shows, and the demonstration finds its mineral lines.
- The tests have an example of each warning, apart from those about uneven noise and a line's
  strength.

The times under "Speed" and the figures for the 2,000 clipped curves were only measured. No proof or
test would notice if `clean` got somewhat slower.

## Relying on the proofs in your own program

Your own claims can rely on those of the four calls and `Ball`. `stet prove` then proves the package
again in your program, which takes a minute or two the first time. To show that a function which
calls `clean` or `list_lines` doesn't panic, give it `claim never panics`. slow/caller.sh has
examples.

A `must` line in your program can't rely on the claims of `clean` or `list_lines`. `must not panic`
doesn't accept either call. `must only panic explicitly` does, but can't prove an index into the
result, so write `peaks.get(at) else panic("each reading has a peak")`.

To work on the package itself, start with AGENTS.md.
