// Waits of unspecified length. Breaks inside a data value's brackets are in labels.tests.
import server/scenarios
import ./tool { expect_report }

test "a break just before an edge belongs to the pulse that the edge ends" with scenarios {
  chart = """
    nRST ‾‾__~‾‾__
    require nRST low for 2 ticks before nRST rises
    require nRST low for 3 ticks before nRST rises
    require nRST high for 3 ticks after nRST rises
    """
  expected = """
    tick  signal  change
       2  nRST    high -> low
       ~          (a wait of unspecified length)
       4  nRST    low -> high
       6  nRST    high -> low

         0     5
    nRST ‾‾__~‾‾__
              ?     R2
              ^     R3

    R1 passed: nRST low for 2 ticks before nRST rises
    R2 undecided: nRST low for 3 ticks before nRST rises
      ? tick 4: nRST rises, and the interval is 2 ticks plus an unspecified wait
    R3 violated: nRST high for 3 ticks after nRST rises
      ^ tick 4: nRST rises, and nRST changes only 2 ticks after

    1 passed, 1 undecided, 1 violated

    """
  expect_report(chart, exit_code: 1, expected)
}

test "a break before the first tick hides edges, and lengthens the first value" with scenarios {
  chart = """
    REQ ~x_‾‾_
    ACK ~___‾_
    require ACK rises within 2 after REQ rises
    require ACK low 3 before ACK rises
    require ACK low 4 before ACK rises
    require ACK high 2 after ACK rises
    """
  expected = """
    tick  signal  change
       ~          (a wait of unspecified length)
       1  REQ     unknown -> low
       2  REQ     low -> high
       3  ACK     low -> high
       4  REQ     high -> low
       4  ACK     high -> low

         0
    REQ ~x_‾‾_
    ACK ~___‾_
          ?     R1
            ?   R3
            ^   R4

    R1 undecided: ACK rises within 2 after REQ rises
      ? tick 1: REQ may rise in an unknown stretch, and that wouldn't pass
    R2 passed: ACK low 3 before ACK rises
    R3 undecided: ACK low 4 before ACK rises
      ? tick 3: ACK rises, and the interval is 3 ticks plus an unspecified wait
    R4 violated: ACK high 2 after ACK rises
      ^ tick 3: ACK rises, and ACK changes only 1 tick after

    1 passed, 2 undecided, 1 violated

    """
  expect_report(chart, exit_code: 1, expected)
}

test "a bus that is unknown during a break may not settle in time" with scenarios {
  chart = """
    D <A>x~<B=><C>
    require D settles within 2 after D changes
    """
  expected = """
    tick  signal  change
       3  D       <A> -> unknown
       ~          (a wait of unspecified length)
       4  D       unknown -> <B>
       8  D       <B> -> <C>

      0     5    10
    D <A>x~<B=><C>
         ? ?        R1

    R1 undecided: D settles within 2 after D changes
      ? tick 3: D changes, and the interval is 1 tick plus an unspecified wait
      ? tick 4: D changes, and may do so again in the break, where it's unknown

    0 passed, 1 undecided, 0 violated

    """
  expect_report(chart, exit_code: 3, expected)
}

test "a reason gives the chart's numbers, and not the requirement's" with scenarios {
  chart = """
    REQ __‾‾~___________‾‾
    ACK ____~____xx__‾‾‾‾‾
    require REQ high 6 after REQ rises
    require ACK rises within 5 after REQ rises
    """
  expected = """
    tick  signal  change
       2  REQ     low -> high
       ~          (a wait of unspecified length)
       4  REQ     high -> low
       8  ACK     low -> unknown
      10  ACK     unknown -> low
      12  ACK     low -> high
      15  REQ     low -> high

        0     5    10   15
    REQ __‾‾~___________‾‾
          ?             ?   R1
    ACK ____~____xx__‾‾‾‾‾
          ^             ?   R2

    R1 undecided: REQ high 6 after REQ rises
      ? tick 2: REQ rises, and the interval is 2 ticks plus an unspecified wait
      ? tick 15: REQ rises, and the chart shows only 2 ticks after that
    R2 violated: ACK rises within 5 after REQ rises
      ^ tick 2: REQ rises, and ACK doesn't rise before tick 8
      ? tick 15: REQ rises, and the chart shows only 1 tick after that

    0 passed, 1 undecided, 1 violated

    """
  expect_report(chart, exit_code: 1, expected)
}

test "a condition keeps its state during a break" with scenarios {
  chart = """
    REQ _‾‾_x~__
    ACK __‾‾_~__
    EN  ‾‾‾__~__
    GO  _____~‾‾
    D   xxx<A~=>
    require ACK rises within 1 after REQ rises while EN high
    require D steady while EN low
    require D steady 3 before GO rises while EN low
    require GO steady while EN low
    require D low while EN low
    """
  expected = """
    tick  signal  change
       1  REQ     low -> high
       2  ACK     low -> high
       3  REQ     high -> low
       3  EN      high -> low
       3  D       unknown -> <A>
       4  REQ     low -> unknown
       4  ACK     high -> low
       ~          (a wait of unspecified length)
       5  REQ     unknown -> low
       5  GO      low -> high

        0     5
    REQ _‾‾_x~__
    ACK __‾‾_~__
    EN  ‾‾‾__~__
    GO  _____~‾‾
              ^   R4
    D   xxx<A~=>
              ?   R3
           ^^ ^^  R5

    R1 passed: ACK rises within 1 after REQ rises while EN high
    R2 passed: D steady while EN low
    R3 undecided: D steady 3 before GO rises while EN low
      ? tick 5: GO rises, and the interval is 2 ticks plus an unspecified wait
    R4 violated: GO steady while EN low
      ^ tick 5: GO changes while EN low
    R5 violated: D low while EN low
      ^ ticks 3-6: D is <A> while EN low

    2 passed, 1 undecided, 2 violated

    """
  expect_report(chart, exit_code: 1, expected)
}

test "a mark for the edges in a break never says that the condition is in doubt" with scenarios {
  chart = """
    A  ~x‾‾__~
    B  ~__‾‾x~
    EN ~x‾‾‾x~
    require A steady 2 after A changes
    require B steady 2 before B changes
    require B steady 2 before B changes while EN high
    require B steady 3 before B changes while EN high
    """
  expected = """
    tick  signal  change
       ~          (a wait of unspecified length)
       1  A       unknown -> high
       1  EN      unknown -> high
       2  B       low -> high
       3  A       high -> low
       4  B       high -> unknown
       4  EN      high -> unknown
       ~          (a wait of unspecified length)

        0
    A  ~x‾‾__~
         ?      R1
    B  ~__‾‾x~
            ?   R2
            ?   R3
          ? ?   R4
    EN ~x‾‾‾x~

    R1 undecided: A steady 2 after A changes
      ? tick 1: A changes, and may do so again in the break, where it's unknown
    R2 undecided: B steady 2 before B changes
      ? tick 4: B changes, and may do so again in the break, where it's unknown
    R3 undecided: B steady 2 before B changes while EN high
      ? tick 4: B changes, and may do so again in the break, where it's unknown
    R4 undecided: B steady 3 before B changes while EN high
      ? tick 2: B changes, and the interval is 2 ticks plus an unspecified wait
      ? tick 4: B changes, perhaps while EN high, and B changes only 2 ticks before

    0 passed, 4 undecided, 0 violated

    """
  expect_report(chart, exit_code: 3, expected)
}
