// Depots: which bytes and receipts pass there, in what order, and where a message resumes.
import server/scenarios
import /src/main { expect_diary, expect_summary }

with scenarios

const two_rounds: [u8] = embed "../../examples/two-rounds.txt"

// Which bytes pass

// Rosa leaves the vet's message and twenty pieces of the photos, and Ida takes twelve of those. The
// mill gets six of them, since the vet's message and its receipt take two of its eight seconds.
test "two rounds list what their depot holds" {
  expected = """
    Delivered: 1
      vet: alp to mill, urgent, 25 bytes, posted on day 1
        arrived on day 1; alp keeps it, as the receipt is with ida and office
        > The brown cow is calving.

    Not delivered: 1
      photos: larch to mill, routine, 3,000 bytes, posted on day 1
        missing 2,400 bytes: 600-2999
        rosa is carrying 600-2999
        ida is carrying 600-1199
        office is holding 600-1999

    """
  expect_summary(two_rounds.utf8_lossy(), expected)
}

test "mail between two rounds goes by way of their depot, and other mail doesn't" {
  input = """
    farms alp larch mill
    carriers rosa ida ben
    depots office
    serves rosa alp larch
    serves ida mill
    day 1
    send vet from alp to mill urgent text The brown cow is calving.
    send eggs from alp to larch routine size 150
    round rosa
    pass alp 60s
    pass office 60s
    pass larch 60s
    round ida
    pass office 60s
    pass mill 60s
    pass office 60s
    day 2
    round rosa
    pass office 60s
    pass alp 60s
    """
  expected = """
    Day 1, rosa at alp
      takes vet 0-24
      takes eggs 0-149
      done in 5s

    Day 1, rosa at office
      gives vet 0-24
      done in 3s

    Day 1, rosa at larch
      gives eggs 0-149
      takes the receipt for eggs
      done in 5s

    Day 1, ida at office
      takes vet 0-24
      done in 3s

    Day 1, ida at mill
      gives vet 0-24
      takes the receipt for vet
      done in 4s

    Day 1, ida at office
      gives the receipt for vet
      done in 2s

    Day 2, rosa at office
      gives the receipt for eggs
      takes the receipt for vet
      done in 2s

    Day 2, rosa at alp
      gives the receipt for eggs
      gives the receipt for vet
      done in 2s

    Delivered: 2
      vet: alp to mill, urgent, 25 bytes, posted on day 1
        arrived on day 1; the receipt returned on day 2
        > The brown cow is calving.
      eggs: alp to larch, routine, 150 bytes, posted on day 1
        arrived on day 1; the receipt returned on day 2

    Not delivered: 0

    """
  expect_diary(input, expected)
}

test "a depot gathers parts from two carriers, and is listed with the missing ones" {
  input = """
    farms alp larch mill
    carriers rosa ida ben
    depots office
    serves rosa alp larch
    serves ida mill
    serves ben alp
    day 1
    send photos from alp to mill routine size 1000
    send map from larch to mill routine size 900
    round rosa
    pass alp 6s
    pass office 60s drop 4s
    round ben
    pass alp 60s drop 9s
    pass office 5s
    round ida
    pass office 5s
    pass mill 3s
    round rosa
    pass larch 60s
    pass office 60s
    """
  expected = """
    Day 1, rosa at alp
      takes photos 0-399
      out of range after 6s

    Day 1, rosa at office
      gives photos 0-199
      dropped at 4s, losing photos 200-299

    Day 1, ben at alp
      takes photos 300-999
      dropped at 9s, losing photos 0-99

    Day 1, ben at office
      gives photos 300-599
      out of range after 5s

    Day 1, ida at office
      takes photos 0-199
      takes photos 300-399
      out of range after 5s

    Day 1, ida at mill
      gives photos 0-99
      out of range after 3s

    Day 1, rosa at larch
      takes map 0-899
      done in 11s

    Day 1, rosa at office
      gives map 0-899
      gives photos 200-299
      done in 12s

    Delivered: 0

    Not delivered: 2
      photos: alp to mill, routine, 1,000 bytes, posted on day 1
        missing 900 bytes: 100-999
        rosa is carrying 100-399
        ida is carrying 100-199, 300-399
        ben is carrying 300-999
        office is holding 100-599
      map: larch to mill, routine, 900 bytes, posted on day 1
        missing 900 bytes: 0-899
        rosa is carrying 0-899
        office is holding 0-899

    """
  expect_diary(input, expected)
}

test "a carrier leaves all her mail at depots, until she has a list" {
  input = """
    farms alp mill#2
    carriers rosa ben
    depots office hut
    serves rosa alp
      # Ben has no list.
    day 1
    send vet from mill#2 to alp urgent text # Cow #4 is calving.
    round ben
    pass mill#2 90s
    pass hut 90s
    pass office 90s
    day 2
    round rosa
    pass office 90s
    pass alp 90s
    pass office 90s
    round ben
    serves ben alp mill#2
    send bill from mill#2 to alp routine size 200
    pass mill#2 90s
    pass office 90s
    pass hut 90s
    """
  expected = """
    Day 1, ben at mill#2
      takes vet 0-19
      done in 3s

    Day 1, ben at hut
      gives vet 0-19
      done in 3s

    Day 1, ben at office
      gives vet 0-19
      done in 3s

    Day 2, rosa at office
      takes vet 0-19
      done in 3s

    Day 2, rosa at alp
      gives vet 0-19
      takes the receipt for vet
      done in 4s

    Day 2, rosa at office
      gives the receipt for vet
      done in 2s

    Day 2, ben at mill#2
      takes bill 0-199
      done in 4s

    Day 2, ben at office
      takes the receipt for vet
      done in 2s

    Day 2, ben at hut
      gives the receipt for vet
      done in 2s

    Delivered: 1
      vet: mill#2 to alp, urgent, 20 bytes, posted on day 1
        arrived on day 2; mill#2 keeps it, as the receipt is with rosa, ben, office and hut
        > # Cow #4 is calving.

    Not delivered: 1
      bill: mill#2 to alp, routine, 200 bytes, posted on day 2
        missing 200 bytes: 0-199
        ben is carrying 0-199

    """
  expect_diary(input, expected)
}

// Receipts

test "nothing is learned from a lost report, and a depot's receipt isn't given again" {
  input = """
    farms alp larch mill
    carriers rosa ida ben
    depots office
    serves rosa alp larch
    serves ida mill
    day 1
    send vet from alp to mill urgent size 200
    round rosa
    pass alp 60s
    pass office 60s
    round ida
    pass office 60s
    pass mill 60s
    pass office 60s drop 0s
    pass office 60s drop 1s
    pass office 60s
    day 2
    round rosa
    pass office 60s drop 1s
    pass office 60s
    pass mill 60s
    """
  expected = """
    Day 1, rosa at alp
      takes vet 0-199
      done in 4s

    Day 1, rosa at office
      gives vet 0-199
      done in 4s

    Day 1, ida at office
      takes vet 0-199
      done in 4s

    Day 1, ida at mill
      gives vet 0-199
      takes the receipt for vet
      done in 5s

    Day 1, ida at office
      dropped at 0s, losing the carrier's report

    Day 1, ida at office
      gives the receipt for vet
      dropped at 1s, losing the depot's report

    Day 1, ida at office
      done in 2s

    Day 2, rosa at office
      dropped at 1s, losing the depot's report

    Day 2, rosa at office
      takes the receipt for vet
      done in 2s

    Day 2, rosa at mill
      done in 2s

    Delivered: 1
      vet: alp to mill, urgent, 200 bytes, posted on day 1
        arrived on day 1; alp keeps it, as the receipt is with rosa, ida and office

    Not delivered: 0

    """
  expect_diary(input, expected)
}

test "a depot learns a receipt that has returned, and gives it to whoever has pieces" {
  input = """
    farms alp larch mill
    carriers rosa ida ben
    depots office
    serves rosa alp larch
    serves ida mill
    day 1
    send vet from larch to mill urgent size 200
    round rosa
    pass larch 60s
    pass office 60s
    round ben
    pass larch 60s
    pass mill 60s
    pass larch 60s
    pass office 60s
    day 2
    serves rosa alp
    round rosa
    pass office 60s
    round ida
    pass office 60s
    pass mill 60s
    """
  expected = """
    Day 1, rosa at larch
      takes vet 0-199
      done in 4s

    Day 1, rosa at office
      gives vet 0-199
      done in 4s

    Day 1, ben at larch
      takes vet 100-199
      takes vet 0-99
      done in 4s

    Day 1, ben at mill
      gives vet 0-199
      takes the receipt for vet
      done in 5s

    Day 1, ben at larch
      gives the receipt for vet
      done in 2s

    Day 1, ben at office
      gives the receipt for vet
      done in 2s

    Day 2, rosa at office
      takes the receipt for vet
      done in 2s

    Day 2, ida at office
      done in 2s

    Day 2, ida at mill
      takes the receipt for vet
      done in 2s

    Delivered: 1
      vet: larch to mill, urgent, 200 bytes, posted on day 1
        arrived on day 1; the receipt returned on day 1

    Not delivered: 0

    """
  expect_diary(input, expected)
}

// The order of pieces

test "at a depot urgent bytes go first, in both directions" {
  input = """
    farms alp larch mill
    carriers rosa ida ben
    depots office
    serves rosa alp larch
    serves ida mill
    day 1
    send bill from mill to alp routine size 300
    send help from mill to larch urgent size 500
    send order from alp to mill routine size 200
    send vet from alp to mill urgent size 400
    round ida
    pass mill 60s
    pass office 60s
    round rosa
    pass alp 60s
    pass office 14s
    round ben
    pass office 60s drop 11s
    """
  expected = """
    Day 1, ida at mill
      takes help 0-499
      takes bill 0-299
      done in 10s

    Day 1, ida at office
      gives help 0-499
      gives bill 0-299
      done in 10s

    Day 1, rosa at alp
      takes vet 0-399
      takes order 0-199
      done in 8s

    Day 1, rosa at office
      gives vet 0-399
      takes help 0-499
      gives order 0-199
      takes bill 0-99
      out of range after 14s

    Day 1, ben at office
      takes vet 0-399
      takes help 400-499
      takes help 0-399
      dropped at 11s, losing order 0-99

    Delivered: 0

    Not delivered: 4
      bill: mill to alp, routine, 300 bytes, posted on day 1
        missing 300 bytes: 0-299
        rosa is carrying 0-99
        ida is carrying 0-299
        office is holding 0-299
      help: mill to larch, urgent, 500 bytes, posted on day 1
        missing 500 bytes: 0-499
        rosa is carrying 0-499
        ida is carrying 0-499
        ben is carrying 0-499
        office is holding 0-499
      order: alp to mill, routine, 200 bytes, posted on day 1
        missing 200 bytes: 0-199
        rosa is carrying 0-199
        office is holding 0-199
      vet: alp to mill, urgent, 400 bytes, posted on day 1
        missing 400 bytes: 0-399
        rosa is carrying 0-399
        ben is carrying 0-399
        office is holding 0-399

    """
  expect_diary(input, expected)
}

test "overdue messages have their share at two depots, as a carrier's list changes" {
  input = """
    farms alp mill
    carriers rosa van ida
    depots office hut
    rate 10
    serves rosa alp
    serves ida mill
    day 1
    send deeds from alp to mill routine size 300
    day 8
    send note from alp to mill routine size 150
    round rosa
    pass alp 60s
    pass office 25s
    round van
    serves van mill
    pass office 60s
    serves van alp
    pass hut 17s
    round ida
    pass hut 6s
    """
  expected = """
    Day 8, rosa at alp
      takes note 0-99
      takes deeds 0-99
      takes note 100-149
      takes deeds 100-299
      done in 47s

    Day 8, rosa at office
      gives note 0-99
      gives deeds 0-99
      gives note 100-129
      out of range after 25s

    Day 8, van at office
      takes deeds 0-99
      takes note 0-129
      done in 25s

    Day 8, van at hut
      gives deeds 0-99
      gives note 0-49
      out of range after 17s

    Day 8, ida at hut
      takes note 0-39
      out of range after 6s

    Delivered: 0

    Not delivered: 2
      deeds: alp to mill, routine, 300 bytes, posted on day 1
        missing 300 bytes: 0-299
        rosa is carrying 0-299
        van is carrying 0-99
        office is holding 0-99
        hut is holding 0-99
      note: alp to mill, routine, 150 bytes, posted on day 8
        missing 150 bytes: 0-149
        rosa is carrying 0-149
        van is carrying 0-129
        ida is carrying 0-39
        office is holding 0-129
        hut is holding 0-49

    """
  expect_diary(input, expected)
}

test "one message moves both ways at a depot, and her bytes win a tie" {
  input = """
    farms alp mill
    carriers rosa ida ben
    depots office hut
    serves rosa alp
    serves ida mill
    carriers van
    day 1
    send deeds from alp to mill routine size 4000
    round rosa
    pass alp 15s
    pass office 90s
    round ben
    pass alp 15s
    pass office 90s
    round van
    pass alp 90s drop 16s
    pass hut 90s
    day 8
    round ben
    pass hut 90s
    round ida
    pass hut 90s
    pass mill 90s
    """
  expected = """
    Day 1, rosa at alp
      takes deeds 0-1299
      out of range after 15s

    Day 1, rosa at office
      gives deeds 0-1299
      done in 15s

    Day 1, ben at alp
      takes deeds 1200-2499
      out of range after 15s

    Day 1, ben at office
      gives deeds 1300-2499
      takes deeds 0-1199
      done in 26s

    Day 1, van at alp
      takes deeds 2400-3799
      dropped at 16s, losing deeds 3800-3899

    Day 1, van at hut
      gives deeds 2400-3799
      done in 16s

    Day 8, ben at hut
      takes deeds 2500-3499
      gives deeds 0-999
      takes deeds 3500-3799
      gives deeds 1000-2399
      done in 39s

    Day 8, ida at hut
      takes deeds 3700-3799
      takes deeds 0-3699
      done in 40s

    Day 8, ida at mill
      gives deeds 0-3799
      done in 40s

    Delivered: 0

    Not delivered: 1
      deeds: alp to mill, routine, 4,000 bytes, posted on day 1
        missing 200 bytes: 3800-3999

    """
  expect_diary(input, expected)
}

// The deeds have 200 bytes to go each way. Ben offers the map, which the office can have whole.
test "her bytes don't win a tie while she offers another message" {
  input = """
    farms alp larch mill
    carriers rosa ben
    depots office
    serves rosa alp
    day 1
    send deeds from alp to mill routine size 600
    send map from larch to mill routine size 500
    round rosa
    pass alp 60s drop 4s
    pass office 60s
    round ben
    pass alp 4s
    pass larch 60s
    pass office 60s
    """
  expected = """
    Day 1, rosa at alp
      takes deeds 0-199
      dropped at 4s, losing deeds 200-299

    Day 1, rosa at office
      gives deeds 0-199
      done in 4s

    Day 1, ben at alp
      takes deeds 200-399
      out of range after 4s

    Day 1, ben at larch
      takes map 0-499
      done in 7s

    Day 1, ben at office
      takes deeds 0-199
      gives map 0-499
      gives deeds 200-399
      done in 11s

    Delivered: 0

    Not delivered: 2
      deeds: alp to mill, routine, 600 bytes, posted on day 1
        missing 600 bytes: 0-599
        rosa is carrying 0-199
        ben is carrying 0-399
        office is holding 0-399
      map: larch to mill, routine, 500 bytes, posted on day 1
        missing 500 bytes: 0-499
        ben is carrying 0-499
        office is holding 0-499

    """
  expect_diary(input, expected)
}

// Resuming

test "a substitute resumes a message where a drop at the depot cut it off" {
  input = """
    farms alp mill
    carriers rosa ida ben
    depots office hut
    serves rosa alp
    serves ida mill
    serves ben mill
    day 1
    send xray from alp to mill urgent size 1000
    round rosa
    pass alp 90s
    pass office 90s
    round ida
    pass office 90s drop 7s
    pass mill 90s
    day 2
    round ben
    pass office 90s drop 7s
    pass mill 90s
    """
  expected = """
    Day 1, rosa at alp
      takes xray 0-999
      done in 12s

    Day 1, rosa at office
      gives xray 0-999
      done in 12s

    Day 1, ida at office
      takes xray 0-499
      dropped at 7s, losing xray 500-599

    Day 1, ida at mill
      gives xray 0-499
      done in 7s

    Day 2, ben at office
      takes xray 500-999
      dropped at 7s, losing xray 0-99

    Day 2, ben at mill
      gives xray 500-999
      takes the receipt for xray
      done in 8s

    Delivered: 1
      xray: alp to mill, urgent, 1,000 bytes, posted on day 1
        arrived on day 2; alp keeps it, as the receipt is with ben

    Not delivered: 0

    """
  expect_diary(input, expected)
}

test "each depot keeps its own place, which receiving bytes doesn't move" {
  input = """
    farms alp mill
    carriers rosa ida ben
    depots office hut
    serves rosa alp
    serves ida mill
    serves ben mill
    day 1
    send photos from alp to mill routine size 1000
    round rosa
    pass alp 90s
    pass hut 90s
    pass office 7s
    round ida
    pass office 6s
    round rosa
    pass office 5s
    round ben
    pass hut 3s
    pass office 90s
    round ida
    pass office 4s
    """
  expected = """
    Day 1, rosa at alp
      takes photos 0-999
      done in 12s

    Day 1, rosa at hut
      gives photos 0-999
      done in 12s

    Day 1, rosa at office
      gives photos 0-499
      out of range after 7s

    Day 1, ida at office
      takes photos 0-399
      out of range after 6s

    Day 1, rosa at office
      gives photos 500-799
      out of range after 5s

    Day 1, ben at hut
      takes photos 0-99
      out of range after 3s

    Day 1, ben at office
      takes photos 300-799
      takes photos 100-299
      done in 9s

    Day 1, ida at office
      takes photos 400-599
      out of range after 4s

    Delivered: 0

    Not delivered: 1
      photos: alp to mill, routine, 1,000 bytes, posted on day 1
        missing 1,000 bytes: 0-999
        rosa is carrying 0-999
        ida is carrying 0-599
        ben is carrying 0-799
        office is holding 0-799
        hut is holding 0-999

    """
  expect_diary(input, expected)
}
