test "free pages are used before the file grows" {
  var allocator = Allocator(Space { page_count: 5, free: [1, 3] })
  expect [allocator.allocate(), allocator.allocate(), allocator.allocate()] == [1, 3, 5]
  expect allocator.space() == Space { page_count: 6 }
}

test "a released page waits for the next change" {
  var allocator = Allocator(Space { page_count: 3 })
  allocator.release([2, 0])
  expect allocator.allocate() == 3
  expect allocator.space() == Space { page_count: 4, free: [0, 2] }
}
