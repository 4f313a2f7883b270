import ./lessons { Collection }

fn sizes_of(size: Size, part_size: PartSize?) -> List<Size> {
  count = count_parts(size, part_size) else panic("there are too many parts")
  change = Collection.new().draft(ChangeId { author: 0, number: 1 }, "film", size, count)
  split(Frozen.of(change), part_size).map(part => part.size)
}

test "only a change that's larger than a part is split, and its last part has what's left" {
  expect sizes_of(700, none) == [700]
  expect sizes_of(299, 300) == [299] and sizes_of(300, 300) == [300]
  expect sizes_of(301, 300) == [300, 1] and sizes_of(600, 300) == [300, 300]
  expect sizes_of(700, 300) == [300, 300, 100]
}

test "a change has at most 1,000 parts" {
  expect count_parts(3000, 3) == 1000 and count_parts(3001, 3) is none
}
