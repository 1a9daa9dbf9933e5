test "under even tension, each shape is a mode by itself" {
  pull = stress.harmonics([1.0, 1.0, 1.0, 1.0, 1.0], max_order)
  for a, shape in shapes {
    for b in 0..shapes.size {
      expected = if a == b { shape.zero * shape.zero } else { 0.0 }
      expect (stiffness(pull, a, b) - expected).abs() < 1.0e-6 * shape.zero * shapes[b].zero
    }
  }
}
