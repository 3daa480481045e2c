import ./helpers { centimeters }

// A block that's 10 cm high, in the given layer of a stack.
fn slab(layer: Int, x: Int, y: Int, length: Int = 100, width: Int = 100) -> Block {
  Block.at(x * 10, y * 10, layer * 100, centimeters(length, width, 10))
}

test "nothing floats" {
  expect is_steady([slab(0, 0, 0), slab(1, 0, 0)])
  expect not is_steady([slab(1, 0, 0)])
  expect not is_steady([slab(0, 0, 0), slab(2, 0, 0)])
  expect not is_steady([slab(0, 0, 0), slab(1, 100, 0)])
}

test "a quarter of a base may overhang" {
  expect is_steady([slab(0, 0, 0), slab(1, 25, 0)])
  expect not is_steady([slab(0, 0, 0), slab(1, 26, 0)])
  expect not is_steady([slab(0, 0, 0), slab(1, 20, 20)])
}

test "nothing rests on an overhang" {
  overhang = [slab(0, 0, 0), slab(1, 25, 0)]
  expect is_steady(overhang + [slab(2, 25, 0, length: 75)])
  expect not is_steady(overhang + [slab(2, 25, 0, length: 76)])
}

test "a block may bridge a gap, and carry another above it" {
  bridge = [slab(0, 0, 0, length: 40), slab(0, 60, 0, length: 40), slab(1, 0, 0)]
  expect is_steady(bridge + [slab(2, 45, 0, length: 10)])
}

test "supports can't leave a corner open" {
  expect not is_steady([slab(0, 0, 0, length: 60), slab(0, 60, 0, 40, 60), slab(1, 0, 0)])
  expect is_steady([slab(0, 0, 0, length: 60), slab(0, 60, 0, 40, 100), slab(1, 0, 0)])
}
