// Counts latencies in buckets that are a power of two of microseconds wide.

pub type Nanoseconds = Int where 0 <= it

// The longest latency is under 2^63 ns, which is under 2^54 microseconds.
pub const bucket_count = 54

pub type Bucket = Int where 0 <= it < bucket_count

// The rule for buckets, in nanoseconds so that it shares no rounding with the code.
pub spec fn belongs_in(latency: Int, bucket: Bucket) -> Bool {
  (bucket == 0 and latency < 1000) or 1000 * (1 << bucket) <= latency < 2000 * (1 << bucket)
}

pub fn bucket_of(latency: Nanoseconds) -> Bucket {
  claim every bucket in 0..bucket_count { belongs_in(latency, bucket) == (bucket == result) }

  microseconds = latency / 1000
  if microseconds == 0 { 0 } else { microseconds.bit_width() - 1 }
}

// Returns the least and the greatest whole number of microseconds that a bucket holds.
pub fn bounds(bucket: Bucket) -> (Int, Int) {
  claim every latency: Nanoseconds {
    belongs_in(latency, bucket) == (result.0 <= latency / 1000 <= result.1)
  }

  (if bucket == 0 { 0 } else { 1 << bucket }, (2 << bucket) - 1)
}

pub type Histogram {
  pub readonly counts: List<Int>,
  pub readonly latencies: ProofOnly<List<Nanoseconds>>,
}
  claim @counts.size == bucket_count
  claim @counts.sum() == @latencies.size
  claim every bucket in 0..bucket_count {
    @counts[bucket] == @latencies.count(latency => belongs_in(latency, bucket))
  }

pub fn Histogram.new() -> Histogram {
  claim result.latencies.size == 0

  Histogram { counts: List.filled(bucket_count, 0), latencies: proof_only([]) }
}

pub fn Histogram.add(edit self, latency: Nanoseconds) {
  claim @latencies == old @latencies + [latency]

  @counts[bucket_of(latency)] += 1
  @latencies = proof_only(@latencies + [latency])
}

pub fn Histogram.total(self) -> Int {
  claim result == @latencies.size

  @counts.sum()
}
