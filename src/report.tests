import ./class_fixtures { expect_report }

test "a broken route is given its losses, and then its first mistake" {
  expect_report(
    """
      Puzzle 25, easy
      Fay: L 0 G 4
      Gus: T 3 F 5, K 6 C 8
      Hal: T 4 F 4
      Ida: T 4 F 5, K 6 C 7
      Jo: T 4 F 5, K 6 C 8, N 8 G 13
      Kit: L 2 G 4, N 13 C 15
      Lee: T 4 F 5, N 2 C 9
      """,
    """
      Puzzle 25, easy: home on day 8.
      Fay: broken in leg 1.
        Lantern can't collect it until after day 0.
      Gus: broken in leg 1.
        Tempest isn't at Dolphin Rock on day 3.
      Hal: broken in leg 1.
        Tempest can't drop it off until after day 4.
      Ida: broken in leg 2.
        Kingfisher isn't at Cockle Sands on day 7.
      Jo: broken in leg 3.
        The letter is already home.
      Kit: broken in leg 2.
        Taking Lantern on day 2 loses 1 day.
        Taking Nightjar on day 13 loses 7 days.
        Nightjar isn't at Cockle Sands on day 15.
      Lee: broken in leg 2.
        Nightjar can't collect it until after day 5.
      7 marked: 0 right, 0 late, 0 unfinished, 7 broken.
      """,
  )
}

test "a late route's losses add up to how late it is" {
  expect_report(
    """
      Puzzle 25, easy
      Mo: L 2 G 4, N 6 C 9
      Nia: T 4 G 6, N 13 C 16
      Oz: L 2 G 4, T 6 F 13, K 16 C 18
      Pat: T 4 F 5, K 6 C 13
      Quin: T 4 F 5, K 996 C 998
      """,
    """
      Puzzle 25, easy: home on day 8.
      Mo: late by 1 day.
        Taking Lantern on day 2 loses 1 day.
      Nia: late by 8 days.
        Getting off at Gannet Reef on day 6 loses 8 days.
      Oz: late by 10 days.
        Taking Lantern on day 2 loses 1 day.
        Taking Tempest on day 6 loses 9 days.
      Pat: late by 5 days.
        Getting off at Cockle Sands on day 13 loses 5 days.
      Quin: late by 990 days.
        Taking Kingfisher on day 996 loses 990 days.
      5 marked: 0 right, 5 late, 0 unfinished, 0 broken.
      """,
  )
}

test "a column for every stop leaves the letter aboard" {
  expect_report(
    """
      Puzzle 25, easy
      Raj: T 4 F 5, K 6 A 7, K 7 C 8
      Sam: T 4 F 5, K 6 G 7, K 7 C 8
      Tia: T 4 F 5, K 6 A 7, K 7 C 9
      Uma: T 4 F 5, K 6 A 7, K 12 C 13
      Vic: T 4 F 5, K 6 C 8, K 8 F 11
      """,
    """
      Puzzle 25, easy: home on day 8.
      Raj: right.
      Sam: broken in leg 2.
        Kingfisher isn't at Gannet Reef on day 7.
      Tia: broken in leg 3.
        Kingfisher isn't at Cockle Sands on day 9.
      Uma: late by 5 days.
        Getting off at Anchor Reef on day 7 loses 5 days.
      Vic: unfinished at Fern Cay.
        Getting off at Fern Cay on day 11 loses 10 days.
      5 marked: 1 right, 1 late, 1 unfinished, 2 broken.
      """,
  )
}

test "several puzzles share one tally, however loosely they're typed" {
  expect_report(
    "puzzle 599,  MEDIUM\r\n\r\n"
      + "  Zoë de la Cruz :kittiwake 2  DAGGER point 3 ,s 7 i 9,  Rosalind 10 cinder 16 \r\n"
      + "Puzzle 3, easy\r\nPuzzle 77, hard\r\n"
      + "Will: R 3 H 7, S 12 D 13, W 17 E 20, O 21 F 24\r\nWill: R 3 H 7, S 12 D 13",
    """
      Puzzle 599, medium: home on day 16.
      Zoë de la Cruz: right.
      Puzzle 3, easy: home on day 12.
      Puzzle 77, hard: home on day 24.
      Will: right.
      Will: unfinished at Drizzle Reef.
      3 marked: 2 right, 0 late, 1 unfinished, 0 broken.
      """,
  )
}

expect day_count(1) == "1 day" and day_count(1002) == "1002 days"
