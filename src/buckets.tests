test "it's a stable sort of the lists together" (a: List<u8>, b: List<u8>) {
  sorted = sort_into([a[..], b[..]], 5, item => item % 5)
  expect sorted.items == (a + b).sorted_by(item => item % 5)
  for key in 0..5 {
    expect sorted.with_key(key) == (a + b).filter(item => item % 5 == key)
  }
}
