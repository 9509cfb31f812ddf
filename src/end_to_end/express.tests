// The express mark: how it's written and shown, what it goes ahead of, and what it waits for.
import server/scenarios
import /src/main { expect_diary, expect_summary }

with scenarios

test "the summary shows the express mark, whether or not the message arrived" {
  input = """
    farms alp village
    carriers rosa
    day 1
    send vet from alp to village urgent express text Please come.
    round rosa
    pass alp 60s
    pass village 60s
    send claim from alp to village routine express size 15000
    """
  expected = """
    Delivered: 1
      vet: alp to village, urgent express, 12 bytes, posted on day 1
        arrived on day 1; alp keeps it, as the receipt is with rosa
        > Please come.

    Not delivered: 1
      claim: alp to village, routine express, 15,000 bytes, posted on day 1
        missing 15,000 bytes: 0-14999

    """
  expect_summary(input, expected)
}

test "a farm, a message and a word of a text may be called express" {
  input = """
    farms express village
    carriers rosa
    day 1
    send express from express to village routine text express thanks
    send order from express to village routine express text express  delivery of size 9 boots
    round rosa
    pass express 60s
    pass village 60s
    pass express 60s
    """
  expected = """
    Day 1, rosa at express
      takes order 0-32
      takes express 0-13
      done in 4s

    Day 1, rosa at village
      gives order 0-32
      takes the receipt for order
      gives express 0-13
      takes the receipt for express
      done in 6s

    Day 1, rosa at express
      gives the receipt for order
      gives the receipt for express
      done in 2s

    Delivered: 2
      express: express to village, routine, 14 bytes, posted on day 1
        arrived on day 1; the receipt returned on day 1
        > express thanks
      order: express to village, routine express, 33 bytes, posted on day 1
        arrived on day 1; the receipt returned on day 1
        > express  delivery of size 9 boots

    Not delivered: 0

    """
  expect_diary(input, expected)
}

test "a long express message goes ahead of short unmarked ones" {
  input = """
    farms alp village
    carriers rosa
    day 1
    send note from alp to village routine size 200
    send claim from alp to village routine express size 1500
    send list from alp to village routine size 300
    round rosa
    pass alp 18s
    pass village 18s
    """
  expected = """
    Day 1, rosa at alp
      takes claim 0-1499
      takes note 0-99
      out of range after 18s

    Day 1, rosa at village
      gives claim 0-1499
      takes the receipt for claim
      out of range after 18s

    Delivered: 1
      claim: alp to village, routine express, 1,500 bytes, posted on day 1
        arrived on day 1; alp keeps it, as the receipt is with rosa

    Not delivered: 2
      note: alp to village, routine, 200 bytes, posted on day 1
        missing 200 bytes: 0-199
        rosa is carrying 0-99
      list: alp to village, routine, 300 bytes, posted on day 1
        missing 300 bytes: 0-299

    """
  expect_diary(input, expected)
}

test "part of an express message goes ahead of a whole unmarked one" {
  input = """
    farms alp larch village
    carriers rosa
    day 1
    send claim from alp to village routine express size 1000
    send note from larch to village routine size 100
    send map from larch to village routine express size 700
    round rosa
    pass alp 60s drop 6s
    pass larch 60s
    pass village 60s drop 12s
    day 2
    round rosa
    pass village 60s
    """
  expected = """
    Day 1, rosa at alp
      takes claim 0-399
      dropped at 6s, losing claim 400-499

    Day 1, rosa at larch
      takes map 0-699
      takes note 0-99
      done in 10s

    Day 1, rosa at village
      gives map 0-699
      takes the receipt for map
      gives claim 0-199
      dropped at 12s, losing claim 200-299

    Day 2, rosa at village
      gives claim 200-399
      gives note 0-99
      takes the receipt for note
      done in 6s

    Delivered: 2
      note: larch to village, routine, 100 bytes, posted on day 1
        arrived on day 2; larch keeps it, as the receipt is with rosa
      map: larch to village, routine express, 700 bytes, posted on day 1
        arrived on day 1; larch keeps it, as the receipt is with rosa

    Not delivered: 1
      claim: alp to village, routine express, 1,000 bytes, posted on day 1
        missing 600 bytes: 400-999

    """
  expect_diary(input, expected)
}

test "express messages go in the usual order among themselves, both ways" {
  input = """
    farms alp village
    carriers rosa
    day 1
    send scan from village to alp urgent express size 600
    round rosa
    pass village 60s
    send vet from alp to village urgent text The brown cow is calving.
    send hoof from alp to village urgent express size 900
    send tag from alp to village urgent express size 300
    pass alp 60s
    """
  expected = """
    Day 1, rosa at village
      takes scan 0-599
      done in 8s

    Day 1, rosa at alp
      takes tag 0-299
      gives scan 0-599
      takes the receipt for scan
      takes hoof 0-899
      takes vet 0-24
      done in 22s

    Delivered: 1
      scan: village to alp, urgent express, 600 bytes, posted on day 1
        arrived on day 1; village keeps it, as the receipt is with rosa

    Not delivered: 3
      vet: alp to village, urgent, 25 bytes, posted on day 1
        missing 25 bytes: 0-24
        rosa is carrying 0-24
      hoof: alp to village, urgent express, 900 bytes, posted on day 1
        missing 900 bytes: 0-899
        rosa is carrying 0-899
      tag: alp to village, urgent express, 300 bytes, posted on day 1
        missing 300 bytes: 0-299
        rosa is carrying 0-299

    """
  expect_diary(input, expected)
}

test "an express message passes neither urgent bytes nor the overdue share" {
  input = """
    farms alp village
    carriers rosa
    day 1
    send deeds from alp to village routine size 1500
    day 8
    send claim from alp to village routine express size 2500
    send vet from alp to village urgent size 200
    round rosa
    pass alp 60s
    """
  expected = """
    Day 8, rosa at alp
      takes vet 0-199
      takes claim 0-799
      takes deeds 0-999
      takes claim 800-1799
      takes deeds 1000-1499
      takes claim 1800-2499
      done in 44s

    Delivered: 0

    Not delivered: 3
      deeds: alp to village, routine, 1,500 bytes, posted on day 1
        missing 1,500 bytes: 0-1499
        rosa is carrying 0-1499
      claim: alp to village, routine express, 2,500 bytes, posted on day 8
        missing 2,500 bytes: 0-2499
        rosa is carrying 0-2499
      vet: alp to village, urgent, 200 bytes, posted on day 8
        missing 200 bytes: 0-199
        rosa is carrying 0-199

    """
  expect_diary(input, expected)
}

test "the express mark counts into and out of a depot" {
  input = """
    farms alp mill
    carriers rosa ida
    depots office
    serves rosa alp
    serves ida mill
    day 1
    send note from alp to mill routine size 200
    send claim from alp to mill routine express size 800
    send bill from mill to alp routine size 100
    round rosa
    pass alp 60s
    pass office 11s
    round ida
    pass mill 60s
    pass office 8s
    pass mill 60s
    """
  expected = """
    Day 1, rosa at alp
      takes claim 0-799
      takes note 0-199
      done in 12s

    Day 1, rosa at office
      gives claim 0-799
      gives note 0-99
      out of range after 11s

    Day 1, ida at mill
      takes bill 0-99
      done in 3s

    Day 1, ida at office
      takes claim 0-599
      out of range after 8s

    Day 1, ida at mill
      gives claim 0-599
      done in 8s

    Delivered: 0

    Not delivered: 3
      note: alp to mill, routine, 200 bytes, posted on day 1
        missing 200 bytes: 0-199
        rosa is carrying 0-199
        office is holding 0-99
      claim: alp to mill, routine express, 800 bytes, posted on day 1
        missing 200 bytes: 600-799
        rosa is carrying 600-799
        office is holding 600-799
      bill: mill to alp, routine, 100 bytes, posted on day 1
        missing 100 bytes: 0-99
        ida is carrying 0-99

    """
  expect_diary(input, expected)
}
