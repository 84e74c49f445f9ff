// Requirements with `while`: those that pick edges, and then windows.
import server/scenarios
import ./tool { expect_report }

test "edges are skipped while the condition is off" with scenarios {
  chart = """
    SCK  __‾‾__‾‾__‾‾__‾‾__‾‾__
    nCS  ‾‾‾‾________‾‾‾‾‾‾‾‾‾‾
    MOSI xxxx<A=><B=>xxxxxxxxxx
    require MOSI steady 2 before SCK rises while nCS low
    require MOSI steady for 3 ticks after SCK rises while nCS low
    require MOSI steady 2 before SCK rises
    require SCK high 2 after SCK rises while nCS low
    """
  expected = """
    tick  signal  change
       2  SCK     low -> high
       4  SCK     high -> low
       4  nCS     high -> low
       4  MOSI    unknown -> <A>
       6  SCK     low -> high
       8  SCK     high -> low
       8  MOSI    <A> -> <B>
      10  SCK     low -> high
      12  SCK     high -> low
      12  nCS     low -> high
      12  MOSI    <B> -> unknown
      14  SCK     low -> high
      16  SCK     high -> low
      18  SCK     low -> high
      20  SCK     high -> low

         0    5    10   15   20
    SCK  __‾‾__‾‾__‾‾__‾‾__‾‾__
    nCS  ‾‾‾‾________‾‾‾‾‾‾‾‾‾‾
    MOSI xxxx<A=><B=>xxxxxxxxxx
               ^   ^             R2
           ^           ^   ^     R3

    R1 passed: MOSI steady 2 before SCK rises while nCS low
    R2 violated: MOSI steady for 3 ticks after SCK rises while nCS low
      ^ tick 6: SCK rises, and MOSI changes only 2 ticks after
      ^ tick 10: SCK rises, and MOSI changes only 2 ticks after
    R3 violated: MOSI steady 2 before SCK rises
      ^ tick 2: SCK rises, and MOSI is unknown at that edge
      ^ tick 14: SCK rises, and MOSI is unknown at that edge
      ^ tick 18: SCK rises, and MOSI is unknown at that edge
    R4 passed: SCK high 2 after SCK rises while nCS low

    2 passed, 0 undecided, 2 violated

    """
  expect_report(chart, exit_code: 1, expected)
}

test "an edge that only may count is never a violation" with scenarios {
  chart = """
    CLK _‾‾__‾‾__‾‾__‾‾__
    EN  _‾‾‾‾‾‾xxxx______
    DIR <R/W============>
    D   xxx<A=>xxxxxxxxxx
    E   ‾‾‾‾‾‾‾‾‾‾‾‾‾____
    require D steady 2 before CLK rises while EN high
    require E steady 1 before CLK rises while EN high
    require E steady 1 before CLK rises while DIR high
    """
  expected = """
    tick  signal  change
       1  CLK     low -> high
       1  EN      low -> high
       3  CLK     high -> low
       3  D       unknown -> <A>
       5  CLK     low -> high
       7  CLK     high -> low
       7  EN      high -> unknown
       7  D       <A> -> unknown
       9  CLK     low -> high
      11  CLK     high -> low
      11  EN      unknown -> low
      13  CLK     low -> high
      13  E       high -> low
      15  CLK     high -> low

        0    5    10   15
    CLK _‾‾__‾‾__‾‾__‾‾__
    EN  _‾‾‾‾‾‾xxxx______
    DIR <R/W============>
    D   xxx<A=>xxxxxxxxxx
         ?       ?         R1
    E   ‾‾‾‾‾‾‾‾‾‾‾‾‾____
                     ?     R3

    R1 undecided: D steady 2 before CLK rises while EN high
      ? tick 1: CLK rises, perhaps while EN high, and D is unknown at that edge
      ? tick 9: CLK rises, perhaps while EN high, and D is unknown at that edge
    R2 passed: E steady 1 before CLK rises while EN high
    R3 undecided: E steady 1 before CLK rises while DIR high
      ? the chart never shows CLK rise while DIR high
      ? tick 13: CLK rises, perhaps while DIR high, and E changes on the same tick

    1 passed, 2 undecided, 0 violated

    """
  expect_report(chart, exit_code: 3, expected)
}

test "every term of a condition has to be on, and one that never is leaves it undecided"
    with scenarios {
  chart = """
    REQ _‾‾____‾‾___‾‾____
    ACK ___‾‾___________‾‾
    nCS __‾‾‾_____________
    RnW ‾‾‾‾‾_____‾‾‾‾‾‾‾‾
    require ACK rises within 4 after REQ rises while nCS low and RnW high
    require ACK rises within 3 after REQ rises while nCS low and RnW high
    require ACK rises within 4 after REQ rises while nCS high and RnW low
    require ACK low while nCS high and RnW low
    """
  expected = """
    tick  signal  change
       1  REQ     low -> high
       2  nCS     low -> high
       3  REQ     high -> low
       3  ACK     low -> high
       5  ACK     high -> low
       5  nCS     high -> low
       5  RnW     high -> low
       7  REQ     low -> high
       9  REQ     high -> low
      10  RnW     low -> high
      12  REQ     low -> high
      14  REQ     high -> low
      16  ACK     low -> high

        0    5    10   15
    REQ _‾‾____‾‾___‾‾____
    ACK ___‾‾___________‾‾
                    ^       R2
    nCS __‾‾‾_____________
    RnW ‾‾‾‾‾_____‾‾‾‾‾‾‾‾

    R1 passed: ACK rises within 4 after REQ rises while nCS low and RnW high
    R2 violated: ACK rises within 3 after REQ rises while nCS low and RnW high
      ^ tick 12: REQ rises, and ACK doesn't rise before tick 16
    R3 undecided: ACK rises within 4 after REQ rises while nCS high and RnW low
      ? the chart never shows REQ rise while nCS high and RnW low
    R4 undecided: ACK low while nCS high and RnW low
      ? the chart never shows nCS high and RnW low

    1 passed, 2 undecided, 1 violated

    """
  expect_report(chart, exit_code: 1, expected)
}

test "a condition skips the edges beside data, and a break in data hides none" with scenarios {
  chart = """
    SCL ‾‾‾‾___‾‾___‾~‾___‾‾‾‾‾
    SDA ‾‾\\__<A6=><A5~=>____/‾‾
    require SCL high 2 after SDA falls while SCL high
    require SCL high 2 before SDA rises while SCL high
    require SCL high 2 after SDA falls
    require SCL high 2 before SDA rises
    """
  expected = """
    tick  signal  change
       2  SDA     high -> low
       4  SCL     high -> low
       5  SDA     low -> <A6>
       7  SCL     low -> high
       9  SCL     high -> low
      10  SDA     <A6> -> <A5>
      12  SCL     low -> high
       ~          (a wait of unspecified length)
      14  SCL     high -> low
      15  SDA     <A5> -> low
      17  SCL     low -> high
      19  SDA     low -> high

        0    5    10    15   20
    SCL ‾‾‾‾___‾‾___‾~‾___‾‾‾‾‾
                  ?     ?        R3
             ?    ?              R4
    SDA ‾‾\\__<A6=><A5~=>____/‾‾

    R1 passed: SCL high 2 after SDA falls while SCL high
    R2 passed: SCL high 2 before SDA rises while SCL high
    R3 undecided: SCL high 2 after SDA falls
      ? tick 10: SDA may fall where data begins or ends, and that wouldn't pass
      ? tick 15: SDA may fall where data begins or ends, and that wouldn't pass
    R4 undecided: SCL high 2 before SDA rises
      ? tick 5: SDA may rise where data begins or ends, and that wouldn't pass
      ? tick 10: SDA may rise where data begins or ends, and that wouldn't pass

    2 passed, 2 undecided, 0 violated

    """
  expect_report(chart, exit_code: 3, expected)
}

test "a change inside a window is a violation" with scenarios {
  chart = """
    SCL  ‾‾‾‾____‾‾‾____‾‾‾____‾‾‾‾‾
    SDA  ‾‾____‾‾‾‾‾‾‾‾___‾‾‾_____‾‾
    BITS ____‾‾‾‾‾‾‾‾‾‾‾‾‾‾‾‾‾______
    require SDA steady while SCL high
    require SDA steady while SCL high and BITS high
    """
  expected = """
    tick  signal  change
       2  SDA     high -> low
       4  SCL     high -> low
       4  BITS    low -> high
       6  SDA     low -> high
       8  SCL     low -> high
      11  SCL     high -> low
      14  SDA     high -> low
      15  SCL     low -> high
      17  SDA     low -> high
      18  SCL     high -> low
      20  SDA     high -> low
      21  BITS    high -> low
      22  SCL     low -> high
      25  SDA     low -> high

         0    5    10   15   20   25
    SCL  ‾‾‾‾____‾‾‾____‾‾‾____‾‾‾‾‾
    SDA  ‾‾____‾‾‾‾‾‾‾‾___‾‾‾_____‾‾
           ^              ^       ^   R1
                          ^           R2
    BITS ____‾‾‾‾‾‾‾‾‾‾‾‾‾‾‾‾‾______

    R1 violated: SDA steady while SCL high
      ^ tick 2: SDA changes while SCL high
      ^ tick 17: SDA changes while SCL high
      ^ tick 25: SDA changes while SCL high
    R2 violated: SDA steady while SCL high and BITS high
      ^ tick 17: SDA changes while SCL high and BITS high

    0 passed, 0 undecided, 2 violated

    """
  expect_report(chart, exit_code: 1, expected)
}

test "a window's reasons give the value, and say where the condition is in doubt" with scenarios {
  chart = """
    nWE  ‾‾____‾‾____xx‾‾___
    ADDR xx<A=>xxxx<B><C><D>
    nOE  __‾‾‾‾__‾‾____‾‾‾‾‾
    nCS  ‾‾____‾‾______‾‾___
    require ADDR steady while nWE low
    require nOE high while nWE low
    require nCS low while nWE low
    """
  expected = """
    tick  signal  change
       2  nWE     high -> low
       2  ADDR    unknown -> <A>
       2  nOE     low -> high
       2  nCS     high -> low
       6  nWE     low -> high
       6  ADDR    <A> -> unknown
       6  nOE     high -> low
       6  nCS     low -> high
       8  nWE     high -> low
       8  nOE     low -> high
       8  nCS     high -> low
      10  ADDR    unknown -> <B>
      10  nOE     high -> low
      12  nWE     low -> unknown
      13  ADDR    <B> -> <C>
      14  nWE     unknown -> high
      14  nOE     low -> high
      14  nCS     low -> high
      16  nWE     high -> low
      16  ADDR    <C> -> <D>
      16  nCS     high -> low

         0    5    10   15
    nWE  ‾‾____‾‾____xx‾‾___
    ADDR xx<A=>xxxx<B><C><D>
                 ^^^  ?       R1
    nOE  __‾‾‾‾__‾‾____‾‾‾‾‾
                   ^^??       R2
    nCS  ‾‾____‾‾______‾‾___

    R1 violated: ADDR steady while nWE low
      ^ ticks 8-9: ADDR is unknown while nWE low
      ^ tick 10: ADDR changes while nWE low
      ? tick 13: ADDR changes, perhaps while nWE low
    R2 violated: nOE high while nWE low
      ^ ticks 10-11: nOE is low while nWE low
      ? ticks 12-13: nOE is low, perhaps while nWE low
    R3 passed: nCS low while nWE low

    1 passed, 0 undecided, 2 violated

    """
  expect_report(chart, exit_code: 1, expected)
}
