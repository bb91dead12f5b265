test "a position beyond 64 bits is printed in full" {
  var report = Report(Encoder(1 << 32), :all)
  report.add(1, 0, 0, Fix { turn: -(1 << 40), angle: 1, verdict: :accepted })
  expect report.rows().utf8_lossy() == "1,-4722366482869645213695,-1099511627776,1,down,,\n"
}
