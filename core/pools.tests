import ../tests/grids { unit_bins }

// Joins four bins, of which the third is the widest, and splits another axis ten ways.
fn to_tenths() -> Mapping {
  Mapping([Axis([0, 1, 2, 6, 8]), Axis([0, 10])], [Axis([0, 8]), unit_bins(10)])
}

fn stand_ins_of(pools: Pools) -> List<(Size, F64)> {
  List.filled_by(pools.count, at => (pools.stand_in(at).bin, pools.stand_in(at).multiple))
}

test "a pool's stand-in is its largest bin, or the first of its largest" {
  expect stand_ins_of(Pools(to_tenths(), :averages, :flat, _ => true)) == [(2, 2)]
  expect stand_ins_of(Pools(to_tenths(), :amounts, :flat, _ => true)) == [(0, 4)]
}

test "missing bins make a pool of their own" {
  pools = Pools(to_tenths(), :averages, :flat, bin => bin != 1)
  expect stand_ins_of(pools) == [(1, 1), (2, 1.75)]
  expect List.filled_by(4, bin => pools.pool_of(bin)) == [0, 1, 0, 0]
  expect pools.share_of(1) == 1 and pools.share_of(3) == 2.0 / 7.0
}

test "with a slope, each bin stands for itself" {
  pools = Pools(to_tenths(), each(Kind.all), :limited, _ => true)
  expect stand_ins_of(pools) == [(0, 1), (1, 1), (2, 1), (3, 1)]
}

test "a pool's counts go to its first bin, even if that's missing" {
  field = Field { mapping: to_tenths(), values: [none, 2, 3, 4], kind: :amounts, slope: :flat }
  expect totals(field, [0, 2, 3, 4])
    == Totals { counts: [9, 0, 0, 0], values: [9, none, none, none] }
}
