// Which data values are known, and which of them are the same.
import server/scenarios
import ./tool { expect_report }

test "two unknown bytes aren't steady" with scenarios {
  chart = """
    DATA [XX XX]
    CLK  ____‾‾‾
    require DATA steady for 2 ticks before CLK rises
    """
  expected = """
    tick  signal  change
       4  CLK     low -> high

         0    5
    DATA [XX XX]
             ^    R1
    CLK  ____‾‾‾

    R1 violated: DATA steady for 2 ticks before CLK rises
      ^ tick 4: CLK rises, and DATA is unknown at that edge

    0 passed, 0 undecided, 1 violated

    """
  expect_report(chart, exit_code: 1, expected)
}

test "partly unknown and floating data aren't steady" with scenarios {
  chart = """
    CLK ____‾‾‾‾‾
    A   <10xx===>
    B   <A5=X=3C>
    C   [Hi-Z   ]
    D   <8'hzz==>
    E   [ACCEL X]
    F   <z======>
    require A steady 2 before CLK rises
    require B steady 2 before CLK rises
    require C steady 2 before CLK rises
    require D steady 2 before CLK rises
    require E steady 2 before CLK rises
    require F steady 2 before CLK rises
    """
  expected = """
    tick  signal  change
       4  CLK     low -> high

        0    5
    CLK ____‾‾‾‾‾
    A   <10xx===>
            ^      R1
    B   <A5=X=3C>
            ^      R2
    C   [Hi-Z   ]
            ^      R3
    D   <8'hzz==>
            ^      R4
    E   [ACCEL X]
            ^      R5
    F   <z======>
            ^      R6

    R1 violated: A steady 2 before CLK rises
      ^ tick 4: CLK rises, and A is unknown at that edge
    R2 violated: B steady 2 before CLK rises
      ^ tick 4: CLK rises, and B is unknown at that edge
    R3 violated: C steady 2 before CLK rises
      ^ tick 4: CLK rises, and C is unknown at that edge
    R4 violated: D steady 2 before CLK rises
      ^ tick 4: CLK rises, and D is unknown at that edge
    R5 violated: E steady 2 before CLK rises
      ^ tick 4: CLK rises, and E is unknown at that edge
    R6 violated: F steady 2 before CLK rises
      ^ tick 4: CLK rises, and F is unknown at that edge

    0 passed, 0 undecided, 6 violated

    """
  expect_report(chart, exit_code: 1, expected)
}

test "a base or a name with an x or a z in it is steady" with scenarios {
  chart = """
    CLK ____‾‾‾‾‾
    A   <0x10===>
    B   <0X10===>
    C   [ACCEL_X]
    D   <Tx=====>
    E   <1MHz===>
    F   <HiZ====>
    require A steady 2 before CLK rises
    require B steady 2 before CLK rises
    require C steady 2 before CLK rises
    require D steady 2 before CLK rises
    require E steady 2 before CLK rises
    require F steady 2 before CLK rises
    """
  expected = """
    tick  signal  change
       4  CLK     low -> high

        0    5
    CLK ____‾‾‾‾‾
    A   <0x10===>
    B   <0X10===>
    C   [ACCEL_X]
    D   <Tx=====>
    E   <1MHz===>
    F   <HiZ====>

    R1 passed: A steady 2 before CLK rises
    R2 passed: B steady 2 before CLK rises
    R3 passed: C steady 2 before CLK rises
    R4 passed: D steady 2 before CLK rises
    R5 passed: E steady 2 before CLK rises
    R6 passed: F steady 2 before CLK rises

    6 passed, 0 undecided, 0 violated

    """
  expect_report(chart, exit_code: 0, expected)
}

test "a label that is just 0X is unknown, and one with digits after that is steady" with scenarios {
  chart = """
    CLK ___~______‾
    D   <A5~A5><A5>
    E   <0X~======>
    F   <==~0X10==>
    require D steady 5 before CLK rises
    require E steady 5 before CLK rises
    require F steady 5 before CLK rises
    """
  expected = """
    tick  signal  change
       ~          (a wait of unspecified length)
       9  CLK     low -> high

        0     5
    CLK ___~______‾
    D   <A5~A5><A5>
    E   <0X~======>
                  ^  R2
    F   <==~0X10==>

    R1 passed: D steady 5 before CLK rises
    R2 violated: E steady 5 before CLK rises
      ^ tick 9: CLK rises, and E is unknown at that edge
    R3 passed: F steady 5 before CLK rises

    2 passed, 0 undecided, 1 violated

    """
  expect_report(chart, exit_code: 1, expected)
}

test "a label that is repeated after a break is the same value" with scenarios {
  row = each("D x<A5=~=A5><A5>", "D x<=A5~A5=><A5>")
  expected = """
    tick  signal  change
       1  D       unknown -> <A5>
       ~          (a wait of unspecified length)

      0     5    10
    {row}

    There are no requirements to check.

    """
  expect_report(row, exit_code: 0, expected)
}
