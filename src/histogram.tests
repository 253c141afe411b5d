test "a latency below two microseconds is in bucket zero" {
  expect bucket_of(each(0, 1, 999, 1000, 1999)) == 0
  expect bounds(0) == (0, 1)
}

test "each power of two begins a bucket" {
  bucket = each(1..bucket_count)
  edge = 1000 * 2.pow(bucket)
  expect bucket_of(edge - 1) == bucket - 1 and bucket_of(edge) == bucket
  expect bounds(bucket) == (edge / 1000, edge / 500 - 1)
}

test "the longest latency has a bucket" { expect bucket_of(Int.max_value()) == 53 }

test "a histogram counts each latency once" {
  var histogram = Histogram.new()
  for latency in [500, 4000, 7999, 8000] { histogram.add(latency) }
  expect histogram.counts[..5] == [1, 0, 2, 1, 0] and histogram.total() == 4
}
