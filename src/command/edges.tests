// Edges that are drawn as slopes, or are only possible because data begins or ends.
import server/scenarios
import ./tool { expect_report }

test "a slope with a level before it is checked as an edge" with scenarios {
  chart = """
    CLK _/‾\\__/‾
    D   xxx<A==>
    require D steady 2 before CLK rises
    """
  expected = """
    tick  signal  change
       1  CLK     low -> high
       3  CLK     high -> low
       3  D       unknown -> <A>
       6  CLK     low -> high

        0    5
    CLK _/‾\\__/‾
    D   xxx<A==>
         ^        R1

    R1 violated: D steady 2 before CLK rises
      ^ tick 1: CLK rises, and D is unknown at that edge

    0 passed, 0 undecided, 1 violated

    """
  expect_report(chart, exit_code: 1, expected)
}

test "a clock may rise where data begins or ends, even at a slope" with scenarios {
  chart = """
    CLK _‾_<0>/‾_
    D   <A><B><C>
    require D steady 1 before CLK rises
    require D steady 1 before CLK falls
    """
  expected = """
    tick  signal  change
       1  CLK     low -> high
       2  CLK     high -> low
       3  CLK     low -> <0>
       3  D       <A> -> <B>
       6  CLK     <0> -> high
       6  D       <B> -> <C>
       8  CLK     high -> low

        0    5
    CLK _‾_<0>/‾_
    D   <A><B><C>
           ?  ?    R1

    R1 undecided: D steady 1 before CLK rises
      ? tick 3: CLK may rise where data begins or ends, and that wouldn't pass
      ? tick 6: CLK may rise where data begins or ends, and that wouldn't pass
    R2 passed: D steady 1 before CLK falls

    1 passed, 1 undecided, 0 violated

    """
  expect_report(chart, exit_code: 3, expected)
}

test "an edge beside data is a possible answer, and has a reason of its own" with scenarios {
  chart = """
    REQ _‾‾‾‾‾‾‾‾‾‾‾
    ACK __<1>‾‾xx___
    require ACK rises within 8 after REQ rises
    require ACK rises within 0 after REQ rises
    require ACK falls within 4 after REQ rises
    require ACK falls within 6 after REQ rises
    require REQ high 2 before ACK rises
    require REQ low 1 before ACK rises
    """
  expected = """
    tick  signal  change
       1  REQ     low -> high
       2  ACK     low -> <1>
       5  ACK     <1> -> high
       7  ACK     high -> unknown
       9  ACK     unknown -> low

        0    5    10
    REQ _‾‾‾‾‾‾‾‾‾‾‾
          ?           R5
          ?  ? ???    R6
    ACK __<1>‾‾xx___
         ?            R1
         ^            R2
         ^            R3
         ?            R4

    R1 undecided: ACK rises within 8 after REQ rises
      ? tick 1: REQ rises, and ACK shows data where it would have to rise
    R2 violated: ACK rises within 0 after REQ rises
      ^ tick 1: REQ rises, and ACK doesn't rise before tick 2
    R3 violated: ACK falls within 4 after REQ rises
      ^ tick 1: REQ rises, and ACK doesn't fall before tick 7
    R4 undecided: ACK falls within 6 after REQ rises
      ? tick 1: REQ rises, and ACK is unknown where it would have to fall
    R5 undecided: REQ high 2 before ACK rises
      ? the chart never shows ACK rise
      ? tick 2: ACK may rise where data begins or ends, and that wouldn't pass
    R6 undecided: REQ low 1 before ACK rises
      ? the chart never shows ACK rise
      ? tick 2: ACK may rise where data begins or ends, and that wouldn't pass
      ? tick 5: ACK may rise where data begins or ends, and that wouldn't pass
      ? ticks 7-9: ACK may rise in an unknown stretch, and that wouldn't pass

    0 passed, 4 undecided, 2 violated

    """
  expect_report(chart, exit_code: 1, expected)
}
