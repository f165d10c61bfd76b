// Each station's share of a misclosure.

part of bearings

// The first larger_count corners get the larger correction, and the rest get the smaller.
data Shares { larger_count: Size, larger: Sweep, smaller: Sweep }

fn Shares.of(self, corner: Int) -> Sweep {
  if corner < @larger_count { @larger } else { @smaller }
}

fn Shares.new(closing: Closing) -> Shares {
  claim every i in 0..closing.corner_count {
    result.of(i).in_tenths == share_of(closing.misclosure().in_tenths, closing.corner_count, i)
  }

  claim result.larger_count < closing.corner_count
  claim (result.larger.in_tenths - result.smaller.in_tenths).abs() <= 1
  claim result.larger_count * result.larger.in_tenths
      + (closing.corner_count - result.larger_count) * result.smaller.in_tenths
    == -closing.misclosure().in_tenths

  owed = -closing.misclosure().in_tenths
  share = owed / closing.corner_count
  Shares {
    larger_count: (owed % closing.corner_count).abs(),
    larger: Sweep { in_tenths: share + owed.sign() },
    smaller: Sweep { in_tenths: share },
  }
}

// What the first few stations get between them.
spec fn Shares.total_of_first(self, count: Int) -> Int {
  larger_count = min(count, @larger_count)
  larger_count * @larger.in_tenths + (count - larger_count) * @smaller.in_tenths
}
