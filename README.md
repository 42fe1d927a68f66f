# rollingball

A Stet package that removes the background glow from a spectrum, so that faint mineral peaks stand
out. It rolls a ball beneath the readings, by eroding and then dilating with vector instructions.
The highest that the ball's surface gets is the baseline, and what's left above it is the peaks.
It can also list the mineral lines in those peaks, with their positions and strengths.

## Using it

In your program's folder, add the package with `stet add PATH_TO_THIS_FOLDER rocks/rollingball`.

```stet
import rocks/rollingball { Ball }

fn main() {
  spectrum: List<i32> = [100, 110, 120, 130, 190, 150, 160, 170, 180]
  cleaned = rollingball.clean(spectrum, Ball(radius: 3, height: 10))
  Console.print("{cleaned.baseline}")  // [100, 110, 120, 130, 143, 150, 160, 170, 180]
  Console.print("{cleaned.peaks}")  // [0, 0, 0, 0, 47, 0, 0, 0, 0]
}
```

| Name | What it is |
|-|-|
| `Ball(radius: u16, height: u32)` | The ball. Make it once, and use it for many spectra |
| `clean(spectrum: [i32], ball, bad_pixels: [Int] = []) -> Cleaned` | Splits readings that are at evenly spaced wavelengths |
| `Cleaned { baseline: List<i32>, peaks: List<u32> }` | One of each for every reading, which they add up to |
| `clean_plain(…)` | The same result, a wavelength at a time, for comparison |
| `list_lines(spectrum, ball, threshold: Int? = none, least_width: Int = 1, bad_pixels: [Int] = []) -> Listing` | Cleans a spectrum, and lists its lines from left to right |
| `Listing { lines: List<Line>, floor, noise, threshold }` | The lines, and the levels in counts that they were picked by |
| `Line { position, height, first, last, area, width, center }` | One line. Each field is an Int, and positions count from 0 |
| `list_lines_plain(…)` | The same list, a wavelength at a time, for comparison |

**The ball** is an ellipse, rounded to the nearest count. It reaches `radius` wavelengths to each
side of its center, and its top is `height` counts above its rim. Make the radius a few times the
full width of your widest peak. A taller ball follows a more sharply curved glow, but pokes further
into the peaks and so shortens them. A height of 0 is flat, and equal sizes make a circle.

**The ends.** The ball rolls in from beyond one end and out past the other, so a sloping glow leaves
no false peak there. In return, the first and last readings are always taken for glow, so a peak
that an end cuts off is shortened or lost.

**Noise.** The ball rests on the lowest readings, so noise shows in the peaks as a low floor.
`list_lines` takes that floor off for you.

## Listing the lines

```stet
import rocks/rollingball { Ball }

fn main() {
  spectrum: List<i32> = [0, 0, 0, 0, 10, 60, 100, 50, 30, 70, 40, 0, 0, 0, 0]
  listing = rollingball.list_lines(spectrum, Ball(radius: 20, height: 0), least_width: 2)
  Console.print("{listing.floor} {listing.noise} {listing.threshold}")  // 0 10 33
  for line in listing.lines {
    Console.print("{line.position} {line.height} {line.area}")  // 6 100 250, and then 9 70 110
  }
}
```

- The **floor** is the median of the peaks. The **signal** at a wavelength is its peak less the floor,
  or 0 if that's negative. A median is the lower of two middles, and the median of nothing is 0.
- The **noise** is the median of |left − 2 × reading + right|, over every reading with two neighbors.
  If you give no **threshold**, it's 3 × noise + 3.
- A **flat top** is a whole run of three or more readings that equal the spectrum's highest, after any
  bridging, where the signal is above 0 all along the run. That's how a line looks if it saturates
  the sensor. The signal along each flat top is raised to its highest there, before lines are found
  and measured. That doesn't affect cleaning, the floor or the noise.
- A summit is a run of equal signals with a lower one on each side. Its **position** is the run's
  middle, or the left of two middles, and its **height** is its signal.
- A summit is a **line** if its height is at least the threshold, and the signal falls at least that
  far below it on the way to every taller summit. Of two equal summits, the left counts as taller. So
  a ragged line is listed once, and a real pair twice.
- A line's stretch, from **first** to **last**, spreads each way while the signal is above 0.
  Neighbors part at the lowest signal between them, the leftmost if several tie. That wavelength goes
  to the left line, unless its signal is 0. The **area** is the sum of the signal over the stretch.
- The **width** is how many wavelengths of the stretch have at least half the height. The **center**
  is their mean position, weighted by signal, in hundredths, with a half going up. So 595 is 5.95.
- Last, lines narrower than `least_width` are left out, which changes no other line. A least width of
  2 rids you of one-reading spikes.

Some warnings:

**The default threshold is for raw readings whose noise is about even. Otherwise, give your own.**
Smoothing the readings, or scaling up a quiet sensor's, makes the noise measure too low, and you get
false lines. So does noise that's much stronger in one part of the spectrum. If you have the raw
readings, their threshold is a place to start, scaled as they were.

**A saturated line's strength is too low,** since the light above its flat top was never read. **Any
other clipped line may still be listed twice,** such as one that's clipped below the spectrum's
highest reading, or is so wide that the ball reaches its top. So may a flat top, if the readings on
both sides of it are very nearly as high.

**A spectrum that's mostly lines gets too high a floor,** since its median peak is then on a line.
Every line is shortened by as much, and faint ones are lost.

**A faint line on a steep glow is shortened or lost, and a taller ball helps.** On the flanks of a
hump of 40,000 counts, the demonstration's ball (radius 64, height 100) reads lines of 100 as 7 or
less. With a height of 1,000, it reads them as 62. Those figures are for lines with a width of about
8, on a hump as broad as the demonstration's. Narrower lines lose less.

## Marking bad pixels

A dead pixel drags the ball down, which makes false lines beside it, or splits a real one. Give the
positions of your dead or stuck pixels to `clean`, `list_lines` or their plain versions.

```stet
import rocks/rollingball { Ball }

fn main() {
  spectrum: List<i32> = [100, 110, 120, 130, 190, 150, 0, 170, 180]
  ball = Ball(radius: 3, height: 10)
  cleaned = rollingball.clean(spectrum, ball, bad_pixels: [4, 6])
  Console.print("{cleaned.baseline}")  // [100, 110, 120, 130, 140, 150, 0, 170, 180]
  Console.print("{cleaned.peaks}")  // [0, 0, 0, 0, 50, 0, 0, 0, 0]
  Console.print("{rollingball.list_lines(spectrum, ball, bad_pixels: [4, 6]).lines.size}")  // 0
}
```

- Positions count from 0, and may come in any order or be repeated. Any that's outside the spectrum
  is ignored. If every reading is marked, none counts as marked.
- In the **bridged spectrum**, each marked reading is replaced by the value on the straight line
  between the nearest unmarked readings on its two sides, rounded down.
- **Marked ends are left out.** The bridged spectrum begins at the first unmarked reading and ends at
  the last, though positions still count from the true start. Beyond those two, the baseline is the
  nearest unmarked reading, or your own if that's lower, and no line reaches there.
- When you clean, the ball rolls beneath the bridged spectrum. The peaks are what's left of your own
  readings above that baseline, so a pixel that's stuck bright keeps its peak, as at position 4.
- **The baseline still never rises above your reading.** Where a marked pixel reads less than the
  ball reaches, the baseline is that reading and the peak is 0, as at position 6. Only that
  wavelength dips.
- When you list, the lines are found and measured in the bridged spectrum. But the floor is the
  median of the peaks at unmarked wavelengths, and the noise comes from the unmarked readings alone,
  closed up in order as if the marked ones weren't there.

**The strength of a line with a bad pixel in it is an estimate,** since the bridged reading counts
toward its height and area. If the pixel hides the line's top, the estimate is too low.

## The demonstration

    stet build examples/demo.stet -o tmp/demo && tmp/demo

It makes up 4,000 spectra of 4,096 readings, and lists their lines. It draws the first one before and
after cleaning, prints its lines as a table, and counts the mineral lines that it found in them all.
The whole run takes about half a second.

## Speed

These are for a spectrum of 4,096 readings on one core of a Xeon with AVX-512, as measured by
examples/bench.stet. With only AVX2, `clean` takes about 1.4 times as long, or up to 3 times for
readings of more than 22 bits or a very shallow ball. Only an optimized build uses vector
instructions.

| Readings | Radius | `clean` | `clean_plain` |
|-|-:|-:|-:|
| 12-bit | 8 | 4 µs | 120 µs |
| 12-bit | 64 | 10 µs | 790 µs |
| 12-bit | 1,000 | 20 µs | 12,000 µs |
| 12-bit | 10,000 | 170 µs | 120,000 µs |
| 24-bit | 64 | 19 µs | 790 µs |
| 32-bit | 64 | 19 µs | 790 µs |

examples/load.stet cleans a collection of 6,000 spectra from 12-, 16- and 22-bit sensors, with radii
from 25 to 400, in about 10 µs a call.

The radius matters so little because the place where the ball touches never moves back as it rolls
on. `clean` finds that place at every 16th center (contacts.stet), and then takes minimums over just
the readings in between (tiles.stet). It dilates by doing the same upside down. A small ball simply
tries every distance (sweep.stet).

The exception is a very wide ball that's only a few counts tall, on readings of nearly 32 bits. That
leaves too few bits to say just where it touches. With a radius of 65,535 and a height of 1, a call
can take about 85 ms.

Listing adds time in line with the spectrum's size, whatever its shape. `list_lines` takes about 30 µs
for one of the demonstration's spectra, and about 50 ms for a million readings, with the cleaning.

Marking adds time in line with the spectrum's size and the number of marks. On 4,096 readings, three
marks add about 5 µs to `clean`, and 10 µs to `list_lines`. With a million readings that are nearly
all marked, either takes about 20 ms, and a plain version about 250 ms.

## What's proved and what's tested

The proofs are about the rules for cleaning and listing. They don't show that each listed line is a
real mineral line, or that each real one is listed. REVIEWS.md has cases where the two can differ, such
as a step in the glow that's listed as a line.

Below, a **straight glow** is one that's level, or climbs or falls by exactly the same count at each
wavelength.

**Proved of `clean` and of `clean_plain`,** for every spectrum and ball, with any marks or none:
- The two give exactly the same result, with one baseline and one peak for each reading.
- A call always returns. It can't panic or run forever, though it can run out of memory.
- The baseline never rises above the reading, even at the ends or at a marked pixel.
- The baseline and the peak add up to the reading.
- The baseline is exactly as high as the ball can reach from beneath the bridged spectrum, or is the
  reading if that's lower. At a marked end, it's the lower of the reading and the nearest unmarked
  one. model.stet and bridge_model.stet define those terms.
- Adding a constant glow leaves the peaks unchanged, as long as the readings still fit in an i32.
- So long as one reading is unmarked, what a marked pixel reads changes no baseline or peak at any
  other wavelength.
- Marked pixels in a straight glow leave no peak at an unmarked one, even at its ends.
- So long as one reading is unmarked, adding marked readings at either end only shifts the other
  baselines and peaks.

And with no marks:
- A straight glow leaves no peaks. Nor does a ball with a radius of 0.
- Cleaning a baseline again leaves no peaks.
- The first and last readings never have a peak.
- A bad reading changes no peak that's more than twice the radius away.
- A line that's narrower than the ball loses at most the ball's height, if you measure the line from
  the brighter of the two readings beside it. So a faint line, which stands no higher than the ball
  does, isn't proved to leave any peak.

**Proved of `Ball`:** any radius and height make one, and its surface is the exact ellipse, to the
nearest count.

The proofs cover all of the vector code, so `clean` doesn't check its own answer as it runs, or
fall back on the plain version. The claims are beside the code, and the reasoning is in ellipse.stet
and proofs/. The rules that compare two calls, or are about a shape of glow, are in proved.stet.

**Proved of `list_lines` and of `list_lines_plain`,** for every spectrum, ball, threshold and least
width, with any marks or none:
- The two give exactly the same result.
- With marks, the lines are found and measured in the bridged spectrum, so in the rules below, a
  bridged reading counts as light. Only unmarked readings set the floor and the noise, and no line
  reaches into a marked end.
- So long as one reading is unmarked, what a marked pixel reads changes nothing in the list. Adding
  marked readings at either end only shifts it. And marks in a straight glow leave no line.
- A call always returns. It can't overflow, panic or run forever, though it can run out of memory.
- The floor, the noise, the threshold and every line are just as "Listing the lines" says, and every
  summit that meets those rules is listed. lines_model.stet has them in the prover's terms.
- No light is counted twice or made up. The lines go from left to right, no wavelength is in two of
  them, and each area is exactly the signal in its stretch, once any flat top is raised.
- No two lines have their positions on the same flat top. That a saturated line is listed at its
  middle, with no other line on its shoulders, is only tested, on lines with sheer sides.
- Adding a constant glow changes nothing in the result, as long as the readings still fit in an i32.
- Leaving out narrow lines changes no other line.

Your own claims can rely on those of `clean`, `list_lines`, their plain versions and `Ball`.
`stet prove` then proves the package again in your program, which takes a minute or two the first
time. To show that a function which calls `clean` or `list_lines` doesn't panic, give it
`claim never panics`.

A `must` line in your program can't rely on the claims of `clean` or `list_lines`. `must not panic`
doesn't accept either call. `must only panic explicitly` does, but can't prove an index into the
result, so write `peaks.get(at) else panic("each reading has a peak")`. slow/caller.sh tries that,
and a claim about each call.

**Only tested:**
- That the built vector instructions do what the source says, since the proofs are about the source.
  test/full_size.sh compares them with the plain version on 5,200 spectra of up to full size, the
  widest ball and spectra of a million readings. test/wide_balls.sh does so for 400 mostly shallow
  balls with radii from about 450 to 65,535. Each runs with and without AVX-512.
- That both passes use vector instructions. test/vectors.sh looks for them in a build for AVX2.
- That listing is quick whatever the shape. test/long_spectra.sh gives it a second for each of eight
  spectra of a million readings, such as saws, mesas and noise, and checks their lines.
- That marking is quick. test/long_gaps.sh marks up to a million pixels in three patterns, and checks
  the answers. It gives `clean` and `list_lines` a second each, and the plain versions five.
- That a threshold of 0 or less takes the plain listing about as long as 1 does.
  test/low_thresholds.sh tries 20 mixes of shape and marks, and two spectra of a million readings.
- What the threshold, the least width and the marks are when a call leaves them out.
- That a noisy glow has no lines at the default threshold, with up to four fifths of it marked.
- The warnings about listing, other than that about uneven noise, and that the demonstration finds
  its mineral lines.

**Only measured:** the times above. No proof or test would notice if `clean` got slower.
