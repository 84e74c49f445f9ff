// Requirements that name one signal twice: pulse widths, and settling after a change.
import server/scenarios
import ./tool { expect_report }

test "a pulse that is wide enough passes, measured from either end" with scenarios {
  chart = """
    SCK  ___‾‾__‾‾___
    require SCK high for 2 ticks before SCK falls
    require SCK high for 2 ticks after SCK rises
    require SCK low for 2 ticks before SCK rises
    require SCK steady for 2 ticks after SCK changes
    """
  expected = """
    tick  signal  change
       3  SCK     low -> high
       5  SCK     high -> low
       7  SCK     low -> high
       9  SCK     high -> low

         0    5    10
    SCK  ___‾‾__‾‾___

    R1 passed: SCK high for 2 ticks before SCK falls
    R2 passed: SCK high for 2 ticks after SCK rises
    R3 passed: SCK low for 2 ticks before SCK rises
    R4 passed: SCK steady for 2 ticks after SCK changes

    4 passed, 0 undecided, 0 violated

    """
  expect_report(chart, exit_code: 0, expected)
}

test "a pulse that is too narrow is marked at the edge that it's measured from" with scenarios {
  chart = """
    SCK  __‾‾__‾___
    require SCK high for 2 ticks before SCK falls
    require SCK high for 2 ticks after SCK rises
    """
  expected = """
    tick  signal  change
       2  SCK     low -> high
       4  SCK     high -> low
       6  SCK     low -> high
       7  SCK     high -> low

         0    5
    SCK  __‾‾__‾___
                ^    R1
               ^     R2

    R1 violated: SCK high for 2 ticks before SCK falls
      ^ tick 7: SCK falls, and SCK changes only 1 tick before
    R2 violated: SCK high for 2 ticks after SCK rises
      ^ tick 6: SCK rises, and SCK changes only 1 tick after

    0 passed, 0 undecided, 2 violated

    """
  expect_report(chart, exit_code: 1, expected)
}

test "a data value's width is measured too, and an unknown one isn't steady" with scenarios {
  chart = """
    D xx<A=><B>xx
    require D steady for 3 ticks after D settles
    require D steady for 4 ticks after D settles
    require D settles before D settles
    """
  expected = """
    tick  signal  change
       2  D       unknown -> <A>
       6  D       <A> -> <B>
       9  D       <B> -> unknown

      0    5    10
    D xx<A=><B>xx
            ^      R2
        ^          R3

    R1 passed: D steady for 3 ticks after D settles
    R2 violated: D steady for 4 ticks after D settles
      ^ tick 6: D settles, and D changes only 3 ticks after
    R3 violated: D settles before D settles
      ^ tick 2: D settles, and D is unknown before that edge

    1 passed, 0 undecided, 2 violated

    """
  expect_report(chart, exit_code: 1, expected)
}

test "a pulse has to be at the level asked for, and the chart has to show enough of it"
    with scenarios {
  chart = """
    EN _‾‾‾_
    require EN low for 1 tick after EN rises
    require EN low for 2 ticks before EN rises
    require EN low for 2 ticks after EN falls
    require EN low for 1 tick after EN falls
    """
  expected = """
    tick  signal  change
       1  EN      low -> high
       4  EN      high -> low

       0
    EN _‾‾‾_
        ^     R1
        ?     R2
           ?  R3

    R1 violated: EN low for 1 tick after EN rises
      ^ tick 1: EN rises, and EN is high after that edge
    R2 undecided: EN low for 2 ticks before EN rises
      ? tick 1: EN rises, and the chart shows only 1 tick before that
    R3 undecided: EN low for 2 ticks after EN falls
      ? tick 4: EN falls, and the chart shows only 1 tick after that
    R4 passed: EN low for 1 tick after EN falls

    1 passed, 2 undecided, 1 violated

    """
  expect_report(chart, exit_code: 1, expected)
}

test "another signal's edge is still a race, even if its row is the same" with scenarios {
  chart = """
    A __‾‾__
    B __‾‾__
    require A high for 2 ticks before A falls
    require A high for 2 ticks before B falls
    """
  expected = """
    tick  signal  change
       2  A       low -> high
       2  B       low -> high
       4  A       high -> low
       4  B       high -> low

      0    5
    A __‾‾__
          ^   R2
    B __‾‾__

    R1 passed: A high for 2 ticks before A falls
    R2 violated: A high for 2 ticks before B falls
      ^ tick 4: B falls, and A is low at that edge

    1 passed, 0 undecided, 1 violated

    """
  expect_report(chart, exit_code: 1, expected)
}

test "a change to a known value is its own settling" with scenarios {
  chart = """
    D <A>xx<B===>
    A _‾‾‾_______
    require D settles within 2 after D changes
    require D settles within 1 after D changes
    require A changes within 2 after A rises
    require A settles within 0 after A changes
    """
  expected = """
    tick  signal  change
       1  A       low -> high
       3  D       <A> -> unknown
       4  A       high -> low
       5  D       unknown -> <B>

      0    5    10
    D <A>xx<B===>
         ^         R2
    A _‾‾‾_______
       ^           R3

    R1 passed: D settles within 2 after D changes
    R2 violated: D settles within 1 after D changes
      ^ tick 3: D changes, and D doesn't settle before tick 5
    R3 violated: A changes within 2 after A rises
      ^ tick 1: A rises, and A doesn't change before tick 4
    R4 passed: A settles within 0 after A changes

    2 passed, 0 undecided, 2 violated

    """
  expect_report(chart, exit_code: 1, expected)
}
