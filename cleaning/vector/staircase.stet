// The vector version for all but small balls. It erodes twice, since dilating is the same as
// eroding upside down. Both passes work in one list of levels, which are readings less the lowest.
// With `span` for the highest reading less the lowest, and before the shift that makes room for a
// fraction and a tag:
//
//   a reading's level   is at most span
//   the padding         is at most span + height
//   the ball's top      is at most span + 2 * height, which is the ceiling
//
// The type of lane and the shift keep the ceiling below `out_of_reach`, so no sum overflows. A
// constant glow has no effect on either.

import ../ball { Ball }
import ../cleaned { Cleaned }
import ../cleaning_model { dilation_is_baseline, drop_at, fits, is_baseline, is_split, is_top }
import ./contacts { Band, block, entry, group, is_contact, is_convex, is_searchable }
import ./lane { Lane }
import ./outline { FractionBits, bend, drop_along, is_tagged, is_whole, tag_bits, tag_period }
import ./packed { Packer, is_in_order }
import ./scale { Scale, counts_make_level, is_padded, is_within, padded, padded_counts, split }
import ./tiles {
  first_column, is_eroded, is_laid, is_same_from, is_staircase, is_sum, last_column, sum_at,
}

part proofs/staircase

// Above this margin, 64-bit lanes are quicker than the extra columns.
const widest_margin = 12

// Each pass writes its result a block earlier in the list.
const lead = 2 * block

// Returns the time for each reading, in the units of `sweep.cost`. They were measured.
pub fn cost(ball: Ball, span: u32, size: Size) -> Int {
  require size > 0
  claim never panics

  setup = 5000 / (size + ball.radius)
  setup + if narrow_bits(ball, span) is none { 54 } else { 22 }
}

pub fn clean(spectrum: [i32], ball: Ball, lowest: i32, span: u32) -> Cleaned {
  require not spectrum.is_empty()
  proved require is_within(spectrum, lowest, span)
  claim never panics
  claim terminates
  claim is_split(spectrum, ball, result)

  ceiling = ceiling_for(ball, span)
  bits = narrow_bits(ball, span) else {
    wide = Scale { lowest, ceiling, bits: bits_below(62, ball, span) }
    proof bits_leave_room<Int>(62, ball, span, wide)
    return clean_in_lanes<Int>(spectrum, ball, wide)
  }

  scale = Scale { lowest, ceiling, bits }
  proof bits_leave_room<u32>(31, ball, span, scale)
  if outline.margin(ball, bits) == 0 and packed.suits(ball, ceiling, spectrum.size) {
    clean_packed(spectrum, ball, scale)
  } else {
    clean_in_lanes<u32>(spectrum, ball, scale)
  }
}

fn ceiling_for(ball: Ball, span: u32) -> Size { span + 2 * Int(ball.height) }

// Returns the bits of fraction to use in 32-bit lanes, or none if those leave too few.
fn narrow_bits(ball: Ball, span: u32) -> FractionBits? {
  bits = try FractionBits.of(bits_below(31, ball, span))
  if outline.margin(ball, bits) <= widest_margin { bits } else { none }
}

// Returns as many bits of fraction as are of use, while a level stays below 2^limit.
fn bits_below(limit: Int, ball: Ball, span: u32) -> Int {
  proved require limit == 31 or limit == 62
  claim limit == 31 or result >= min(outline.sharp_bits(ball), 20)

  min(outline.sharp_bits(ball), limit - tag_bits - ceiling_for(ball, span).bit_width())
}

fn clean_in_lanes<T: Lane + Number>(spectrum: [i32], ball: Ball, scale: Scale) -> Cleaned {
  proved require scale.holds<T>(spectrum, ball), outline.margin(ball, scale.bits) < 1 << 31
  claim never panics
  claim terminates
  claim is_split(spectrum, ball, result)

  drops = tiles.Drops<T>.new(outline.whole_drops<T>(ball, scale.shift()), 1, spectrum.size)
  plan = Plan<T>.new(spectrum, ball, scale)
  var work = plan.first_levels(spectrum, ball), offsets = plan.blank_offsets()
  for pass in 0..2 {
    // The list has the padded readings, then the tops upside down, and then the baseline.
    invariant plan.is_after(pass, work)

    (start, blocks) = (plan.start(pass), plan.blocks(pass))
    plan.find_steps(pass, work, edit offsets)
    spec before = work
    proof tiles.levels_can_add(work[start..], drops.table, ball, scale)
    tiles.erode(
      edit work[start..],
      offsets[..=blocks],
      plan.band.overlap(),
      drops,
      scale.top_level<T>(),
    )
    proof finish_pass(plan, pass, before, work, drops.table, offsets[..blocks + 1])
  }

  plan.split(spectrum, work)
}

fn clean_packed(spectrum: [i32], ball: Ball, scale: Scale) -> Cleaned {
  proved require scale.holds<u32>(spectrum, ball), outline.margin(ball, scale.bits) == 0
  proved require packed.suits(ball, scale.ceiling, spectrum.size)
  claim never panics
  claim terminates
  claim is_split(spectrum, ball, result)

  var packer = Packer(ball, scale, spectrum.size)
  plan = Plan<u32>.new(spectrum, ball, scale)
  var work = plan.first_levels(spectrum, ball), offsets = plan.blank_offsets()
  for pass in 0..2 {
    invariant plan.is_after(pass, work) and offsets.size == contacts.count_for(plan.centers())
    invariant identical(packer.ball, ball) and packer.scale == scale

    (start, blocks) = (plan.start(pass), plan.blocks(pass))
    plan.find_steps(pass, work, edit offsets)
    spec before = work
    packer.erode(edit work[start..], offsets[..=blocks])
    proof finish_pass(plan, pass, before, work, packer.singles.table, offsets[..blocks + 1])
  }

  plan.split(spectrum, work)
}

// What the two passes share. Pass 0 erodes the readings, and pass 1 dilates the tops.
type Plan<T: Lane + Number> {
  spectrum: ProofOnly<List<i32>>,
  ball: ProofOnly<Ball>,
  size: Size,
  scale: Scale,
  band: Band,
  tagged: List<T>,
}
  claim @size == @spectrum.size and @size <= Size.max_items() and @scale.holds<T>(@spectrum, @ball)
  claim @band.diameter == 2 * @ball.radius
    and @band.margin == outline.margin(@ball, @scale.bits) < 1 << 31
  claim @band.columns == (@size + @band.diameter).round_up(group) + contacts.columns_after
  claim is_tagged(@tagged, @ball, @scale.bits)

inline fn Plan.new(spectrum: [i32], ball: Ball, scale: Scale) -> Plan<T> {
  proved require scale.holds<T>(spectrum, ball), outline.margin(ball, scale.bits) < 1 << 31
  claim never panics
  claim result.spectrum == spectrum and identical(result.ball, ball) and result.scale == scale

  diameter = 2 * u32(ball.radius)
  columns = (spectrum.size + diameter).round_up(group) + contacts.columns_after
  Plan {
    spectrum: proof_only(spectrum),
    ball: proof_only(ball),
    size: spectrum.size,
    scale,
    band: Band { diameter, margin: u32(outline.margin(ball, scale.bits)), columns },
    tagged: outline.tagged_drops<T>(ball, scale.bits),
  }
}

inline fn Plan.centers(self) -> Size { @size + @band.diameter }

inline fn Plan.work_size(self) -> Size { lead + @band.columns + @band.overlap() + tiles.slack }

// Where a pass writes its first row. Its first column is a block further on.
inline fn Plan.start(self, pass: Int) -> Size {
  if pass == 0 { block } else { 0 }
}

inline fn Plan.rows(self, pass: Int) -> Size {
  if pass == 0 { @centers() } else { @size }
}

inline fn Plan.blocks(self, pass: Int) -> Size { @rows(pass).ceil_div(block) }

inline fn Plan.blank_offsets(self) -> List<u32> {
  List.filled(contacts.count_for(@centers()), u32(0))
}

inline fn Plan.first_levels(self, spectrum: [i32], ball: Ball) -> List<T> {
  proved require spectrum == @spectrum, identical(ball, @ball)
  claim never panics
  claim @is_after(0, result)

  work = padded<T>(spectrum, ball, @scale, lead + @band.diameter, @work_size())
  proof padded_levels_are_ready(self, work)
  work
}

// Sets the first offsets to the steps of this pass's staircase.
fn Plan.find_steps(self, pass: Int, work: [T], edit offsets: [u32]) {
  spec levels = work[@start(pass)..]
  proved require 0 <= pass < 2,
    @is_after(pass, work),
    offsets.size == contacts.count_for(@centers())
  claim never panics
  claim terminates
  claim @blocks(pass) < offsets.size and @are_steps(levels, offsets[..@blocks(pass) + 1])

  columns = work[@start(pass) + block..]
  proof levels_are_searchable(self, levels, columns)
  contacts.find(columns, @tagged, @band, edit offsets[..contacts.count_for(@rows(pass))])
  edit steps = offsets[..=@blocks(pass)]
  spec found = steps
  @band.allow_for_margin(edit steps)
  proof contacts_give_steps(self, levels, columns, found, steps)
}

inline fn Plan.split(self, spectrum: [i32], work: [T]) -> Cleaned {
  proved require spectrum == @spectrum, @is_after(2, work)
  claim never panics
  claim is_split(spectrum, @ball, result)

  split(spectrum, work[..spectrum.size], @scale)
}
