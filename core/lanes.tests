test "every mask chooses its own items, in order" {
  items: [i16; 8] = [0, 1, 2, 3, 4, 5, 6, 7]
  for mask in 0..256 {
    expected = items.filter(item => (mask >> item) % 2 == 1)
    expect chosen(items, 0, u8(mask))[..expected.size] == expected
  }
}
