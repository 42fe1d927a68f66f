part of staircase

proof fn bits_leave_room<T: Lane + Number>(limit: Int, ball: Ball, span: u32, scale: Scale) {
  require 0 <= limit < 63, T.out_of_reach().value() == 1 << limit
  require scale.ceiling == ceiling_for(ball, span), scale.bits == bits_below(limit, ball, span)
  claim scale.suits<T>(ball)

  width = scale.ceiling.bit_width()
  prove scale.ceiling < 1 << width
  mul_monotonic(scale.ceiling + 1, 1 << width, 1 << scale.shift())
  mul_monotonic(ball.height, scale.ceiling, 1 << scale.shift())
  shift_of_sum(width, scale.shift())
  prove 1 << (width + scale.shift()) <= 1 << limit
}
