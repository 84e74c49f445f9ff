// Requirements that give a time in place of a count of ticks.
import server/scenarios
import ./tool { expect_report }

test "times are checked as counts of ticks, beside a bare count" with scenarios {
  chart = """
    tick 10 ns
    REQ  _‾‾‾‾‾‾‾‾‾‾‾__
    ACK  ______‾‾‾‾‾‾‾_
    CLK  _____‾‾___‾‾__
    DATA xx<A5==><3C==>
    require DATA steady for 30 ns before CLK rises
    require ACK rises within 0.05us after REQ rises
    require DATA steady 10000 ps after CLK falls
    require DATA settles 20ns before CLK rises
    require CLK high 2 before CLK falls
    """
  expected = """
    tick  signal  change
       1  REQ     low -> high
       2  DATA    unknown -> <A5>
       5  CLK     low -> high
       6  ACK     low -> high
       7  CLK     high -> low
       8  DATA    <A5> -> <3C>
      10  CLK     low -> high
      12  REQ     high -> low
      12  CLK     high -> low
      13  ACK     high -> low

         0    5    10
    REQ  _‾‾‾‾‾‾‾‾‾‾‾__
    ACK  ______‾‾‾‾‾‾‾_
    CLK  _____‾‾___‾‾__
    DATA xx<A5==><3C==>
                   ^     R1

    R1 violated: DATA steady for 30 ns before CLK rises (3 ticks)
      ^ tick 10: CLK rises, and DATA changes only 2 ticks before
    R2 passed: ACK rises within 0.05us after REQ rises (5 ticks)
    R3 passed: DATA steady 10000 ps after CLK falls (1 tick)
    R4 passed: DATA settles 20ns before CLK rises (2 ticks)
    R5 passed: CLK high 2 before CLK falls

    4 passed, 0 undecided, 1 violated

    """
  expect_report(chart, exit_code: 1, expected)
}

test "a time needn't be a multiple of the tick, and the tick line may come last" with scenarios {
  chart = """
    nCS  ‾__________‾‾‾‾‾
    nWE  ‾‾‾___‾‾‾‾‾‾__‾‾
    ADDR x<0x10====>xxxxx
    nACK ‾‾‾‾‾‾‾‾__‾‾‾‾‾‾
    require nWE low for 28 ns before nWE rises while nCS low
    require ADDR steady 29.5 ns before nWE falls while nCS low
    require nACK falls within 41 ns after nWE falls while nCS low
    require ADDR steady while nWE low and nCS low
    tick 10ns  # 100 MHz
    """
  expected = """
    tick  signal  change
       1  nCS     high -> low
       1  ADDR    unknown -> <0x10>
       3  nWE     high -> low
       6  nWE     low -> high
       8  nACK    high -> low
      10  nACK    low -> high
      11  nCS     low -> high
      11  ADDR    <0x10> -> unknown
      12  nWE     high -> low
      14  nWE     low -> high

         0    5    10   15
    nCS  ‾__________‾‾‾‾‾
    nWE  ‾‾‾___‾‾‾‾‾‾__‾‾
    ADDR x<0x10====>xxxxx
            ^              R2
    nACK ‾‾‾‾‾‾‾‾__‾‾‾‾‾‾
            ^              R3

    R1 passed: nWE low for 28 ns before nWE rises while nCS low (3 ticks)
    R2 violated: ADDR steady 29.5 ns before nWE falls while nCS low (3 ticks)
      ^ tick 3: nWE falls, and ADDR changes only 2 ticks before
    R3 violated: nACK falls within 41 ns after nWE falls while nCS low (4 ticks)
      ^ tick 3: nWE falls, and nACK doesn't fall before tick 8
    R4 passed: ADDR steady while nWE low and nCS low

    2 passed, 0 undecided, 2 violated

    """
  expect_report(chart, exit_code: 1, expected)
}

test "times in any unit reach across a break as counts do" with scenarios {
  chart = """
    tick 0.1 us
    EN   _‾‾‾~‾‾____
    BUSY ____~_‾‾‾‾_
    require EN high 0.3 µs after EN rises
    require EN high 0.0007 ms after EN rises
    require BUSY rises within 0.7 μs after EN rises
    require BUSY falls within 300ns after EN falls
    require BUSY falls within 0 s after EN falls
    """
  expected = """
    tick  signal  change
       1  EN      low -> high
       ~          (a wait of unspecified length)
       5  BUSY    low -> high
       6  EN      high -> low
       9  BUSY    high -> low

         0     5
    EN   _‾‾‾~‾‾____
          ?           R2
    BUSY ____~_‾‾‾‾_
          ?           R3
                ^     R5

    R1 passed: EN high 0.3 µs after EN rises (3 ticks)
    R2 undecided: EN high 0.0007 ms after EN rises (7 ticks)
      ? tick 1: EN rises, and the interval is 5 ticks plus an unspecified wait
    R3 undecided: BUSY rises within 0.7 μs after EN rises (7 ticks)
      ? tick 1: EN rises, and the interval is 4 ticks plus an unspecified wait
    R4 passed: BUSY falls within 300ns after EN falls (3 ticks)
    R5 violated: BUSY falls within 0 s after EN falls (0 ticks)
      ^ tick 6: EN falls, and BUSY doesn't fall before tick 9

    2 passed, 2 undecided, 1 violated

    """
  expect_report(chart, exit_code: 1, expected)
}

test "the longest time may be counted in the shortest tick, by rows named tick and s"
    with scenarios {
  chart = """
    tick 1 ps
    tick _‾‾__‾‾_
    s    __‾‾__‾‾
    require s rises within 1 tick after tick rises
    require s rises within 1000 s after tick rises
    require s low 0.001 ns before tick rises
    """
  expected = """
    tick  signal  change
       1  tick    low -> high
       2  s       low -> high
       3  tick    high -> low
       4  s       high -> low
       5  tick    low -> high
       6  s       low -> high
       7  tick    high -> low

         0    5
    tick _‾‾__‾‾_
    s    __‾‾__‾‾

    R1 passed: s rises within 1 tick after tick rises
    R2 passed: s rises within 1000 s after tick rises (1000000000000000 ticks)
    R3 passed: s low 0.001 ns before tick rises (1 tick)

    3 passed, 0 undecided, 0 violated

    """
  expect_report(chart, exit_code: 0, expected)
}

test "a time to keep a value is rounded up, and a limit is rounded down, even to 0" with scenarios {
  chart = """
    tick 10 ns
    CLK ____‾‾__
    D   xx<A===>
    ACK _______‾
    require D steady 24 ns before CLK rises
    require D steady 4 ns after CLK rises
    require ACK rises within 26 ns after CLK rises
    require ACK rises within 6 ns after CLK falls
    require ACK falls within 19 ns after CLK rises
    """
  expected = """
    tick  signal  change
       2  D       unknown -> <A>
       4  CLK     low -> high
       6  CLK     high -> low
       7  ACK     low -> high

        0    5
    CLK ____‾‾__
    D   xx<A===>
            ^     R1
    ACK _______‾
            ^     R3
              ^   R4
            ^     R5

    R1 violated: D steady 24 ns before CLK rises (3 ticks)
      ^ tick 4: CLK rises, and D changes only 2 ticks before
    R2 passed: D steady 4 ns after CLK rises (1 tick)
    R3 violated: ACK rises within 26 ns after CLK rises (2 ticks)
      ^ tick 4: CLK rises, and ACK doesn't rise before tick 7
    R4 violated: ACK rises within 6 ns after CLK falls (0 ticks)
      ^ tick 6: CLK falls, and ACK doesn't rise before tick 7
    R5 violated: ACK falls within 19 ns after CLK rises (1 tick)
      ^ tick 4: CLK rises, and ACK doesn't fall in the rest of the chart

    1 passed, 0 undecided, 4 violated

    """
  expect_report(chart, exit_code: 1, expected)
}

test "thousands have a comma in a reason, and none in a time's count" with scenarios {
  row = "nRST -{"_".repeat(1200)}-"
  ruler = List.filled_by(241, step => "{step * 5}".pad_end(5)).join("").trim_end()
  expected = """
    tick  signal  change
       1  nRST    high -> low
    1201  nRST    low -> high

         {ruler}
    {row}
    {" ".repeat(1206)}^  R1

    R1 violated: nRST low 1.5 us before nRST rises (1500 ticks)
      ^ tick 1201: nRST rises, and nRST changes only 1,200 ticks before

    0 passed, 0 undecided, 1 violated

    """
  chart = "tick 1 ns\n{row}\nrequire nRST low 1.5 us before nRST rises\n"
  expect_report(chart, exit_code: 1, expected)
}
