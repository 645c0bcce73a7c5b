test is_small_enough {
  0, 0                  => true
  4_294_967_295, 32_768 => true
  4_294_967_295, 32_769 => false
  4_294_967_296, 1      => false
  1, 4_294_967_295      => true
  1, 4_294_967_296      => false
}
