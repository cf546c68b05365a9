const full_hd = Screen { width: 1920, height: 1080 }

fn is_believed(x: F32, y: F32, openness: F32) -> Bool { Eye { x, y, openness }.is_valid(full_hd) }

test is_believed {
  960.0, 540.0, 1.0     => true
  960.0, 540.0, 0.5     => true
  960.0, 540.0, 0.49    => false
  -1920.0, -1080.0, 1.0 => true
  3840.0, 2160.0, 1.0   => true
  -1921.0, 540.0, 1.0   => false
  3841.0, 540.0, 1.0    => false
  960.0, -1081.0, 1.0   => false
  960.0, 2161.0, 1.0    => false
}

test "a tracker's codes for lost are never believed" {
  code = each(F32.nan(), F32.infinity(), -F32.infinity(), -32_768.0, 1e8)
  expect not is_believed(code, 540.0, 1.0) and not is_believed(960.0, code, 1.0)
  expect not is_believed(960.0, 540.0, F32.nan()) and not Eye.lost().is_valid(full_hd)

  head = Head { x: 0.0, y: 0.0, z: 600.0 }
  expect head.is_valid()
  expect not each(Head { ..head, x: code }, Head { ..head, y: code }, Head { ..head, z: code })
    .is_valid()
}

fn numbered(n: Int) -> Sample {
  base = F32(n * 10)
  Sample {
    left: Eye { x: base, y: base + 1.0, openness: base + 2.0 },
    right: Eye { x: base + 3.0, y: base + 4.0, openness: base + 5.0 },
    head: Head { x: base + 6.0, y: base + 7.0, z: base + 8.0 },
  }
}

test "samples read back in order" {
  size = each(0, 1, 15, 16, 17, 32, 50)
  list = List.filled_by(size, n => numbered(n))
  samples = Samples.of(list)
  expect List.filled_by(samples.size, n => samples.at(n)) == list
}

test "a block has the first 16 samples, and a short list's last one fills it" {
  size = each(1, 2, 15, 16, 17)
  block = Block.of(List.filled_by(size, n => numbered(n)))
  for k in 0..lanes {
    found = Sample { left: block.left.at(k), right: block.right.at(k), head: block.head.at(k) }
    expect found == numbered(min(k, size - 1))
  }
}
