# rollingball

A Stet package that removes the background glow from a spectrum, so that faint mineral peaks stand
out. It rolls a ball beneath the readings, by eroding and then dilating with vector instructions.
The highest that the ball's surface gets is the baseline, and what's left above it is the peaks.

## Using it

In your program's folder, add the package with `stet add PATH_TO_THIS_FOLDER rocks/rollingball`.

```stet
import rocks/rollingball { Ball }

fn main() {
  spectrum: List<i32> = [100, 110, 120, 130, 190, 150, 160, 170, 180]
  cleaned = rollingball.clean(spectrum, Ball(radius: 3, height: 10))
  Console.print("{cleaned.baseline}")  // [100, 110, 120, 130, 143, 150, 160, 170, 180]
  Console.print("{cleaned.peaks}")  // [0, 0, 0, 0, 47, 0, 0, 0, 0]
}
```

| Name | What it is |
|-|-|
| `Ball(radius: u16, height: u32)` | The ball. Make it once, and use it for many spectra |
| `clean(spectrum: [i32], ball) -> Cleaned` | Splits readings that are at evenly spaced wavelengths |
| `Cleaned { baseline: List<i32>, peaks: List<u32> }` | One of each for every reading, which they add up to |
| `clean_plain(spectrum, ball)` | The same result, a wavelength at a time, for comparison |

**The ball** is an ellipse, rounded to the nearest count. It reaches `radius` wavelengths to each
side of its center, and its top is `height` counts above its rim. Make the radius a few times the
full width of your widest peak. A taller ball follows a more sharply curved glow, but pokes further
into the peaks and so shortens them. A height of 0 is flat, and equal sizes make a circle.

**The ends.** The ball rolls in from beyond one end and out past the other, so a sloping glow leaves
no false peak there. In return, the first and last readings are always taken for glow, so a peak
that an end cuts off is shortened or lost.

**Noise.** The ball rests on the lowest readings, so noise shows in the peaks as a low floor. Set
your threshold for a peak above that.

## The demonstration

    stet build examples/demo.stet -o tmp/demo && tmp/demo

It makes up 4,000 spectra of 4,096 readings, cleans them, draws the first one before and after, and
counts the mineral lines that it found. The whole run takes about a quarter of a second.

## Speed

These are for a spectrum of 4,096 readings on one core of a Xeon with AVX-512, as measured by
examples/bench.stet. With only AVX2, `clean` takes about 1.4 times as long, or up to 3 times for
readings of more than 22 bits or a very shallow ball. Only an optimized build uses vector
instructions.

| Readings | Radius | `clean` | `clean_plain` |
|-|-:|-:|-:|
| 12-bit | 8 | 4 µs | 120 µs |
| 12-bit | 64 | 10 µs | 790 µs |
| 12-bit | 1,000 | 20 µs | 12,000 µs |
| 12-bit | 10,000 | 170 µs | 120,000 µs |
| 24-bit | 64 | 19 µs | 790 µs |
| 32-bit | 64 | 19 µs | 790 µs |

examples/load.stet cleans a collection of 6,000 spectra from 12-, 16- and 22-bit sensors, with radii
from 25 to 400, in about 10 µs a call.

The radius matters so little because the place where the ball touches never moves back as it rolls
on. `clean` finds that place at every 16th center (contacts.stet), and then takes minimums over just
the readings in between (tiles.stet). It dilates by doing the same upside down. A small ball simply
tries every distance (sweep.stet).

The exception is a very wide ball that's only a few counts tall, on readings of nearly 32 bits. That
leaves too few bits to say just where it touches. With a radius of 65,535 and a height of 1, a call
can take about 85 ms.

## What's proved and what's tested

**Proved of `clean` and of `clean_plain`,** for every spectrum and ball:
- The two give exactly the same result, with one baseline and one peak for each reading.
- A call always returns. It can't panic or run forever, though it can run out of memory.
- The baseline never rises above the reading, even at the ends.
- The baseline and the peak add up to the reading.
- The baseline is exactly as high as the ball can reach from beneath, as model.stet defines that.
- Adding a constant glow leaves the peaks unchanged, as long as the readings still fit in an i32.
- A level glow, or one that climbs or falls by the same count at each wavelength, leaves no peaks.
  Nor does a ball with a radius of 0.
- Cleaning a baseline again leaves no peaks.
- The first and last readings never have a peak.
- A bad reading changes no peak that's more than twice the radius away.
- A line that's narrower than the ball is kept. Its peak is at least its height above the brighter
  of the readings on each side of it, less the ball's height.

**Proved of `Ball`:** any radius and height make one, and its surface is the exact ellipse, to the
nearest count.

The proof of `clean` covers every type of lane, the tables that are made with floats, the search for
contacts and its margins. It has no fallback on the plain version, and needs no check at run time.
The claims are beside the code, and the reasoning is in ellipse.stet and proofs/. The rules that
compare two calls, or are about a shape of glow, are in proved.stet.

Your own claims can rely on those of `clean`, `clean_plain` and `Ball`. `stet prove` then proves the
package again in your program, which takes about half a minute the first time. To show that a
function which calls `clean` doesn't panic, give it `claim never panics`.

A `must` line in your program can't rely on `clean`'s claims. `must not panic` doesn't accept the
call. `must only panic explicitly` does, but can't prove an index into the result, so write
`peaks.get(at) else panic("each reading has a peak")`. slow/caller.sh tries that, and a claim.

**Only tested:**
- That the built vector instructions do what the source says, since the proofs are about the source.
  test/full_size.sh compares them with the plain version on 5,200 spectra of up to full size, the
  widest ball and spectra of a million readings. test/wide_balls.sh does so for 400 mostly shallow
  balls with radii from about 450 to 65,535. Each runs with and without AVX-512.
- That both passes use vector instructions. test/vectors.sh looks for them in a build for AVX2.
- That the demonstration finds its mineral lines.

**Only measured:** the times above. No proof or test would notice if `clean` got slower.
