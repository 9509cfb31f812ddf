// The order of pieces at a farm: urgency, the two directions and the overdue share.
import server/scenarios
import /src/main { expect_diary, expect_in_summary }

with scenarios

// Neither carrier has the whole message, and the village could use all their time for its own.
test "two carriers' halves of an urgent message don't wait for a long upload" {
  input = """
    farms alp village town
    carriers rosa ben
    day 1
    send vet from alp to village urgent size 1000
    send survey from village to town urgent size 100000
    round rosa
    pass alp 90s drop 7s
    pass village 120s
    day 2
    round ben
    pass alp 90s drop 7s
    pass village 120s
    """
  expect_in_summary(input, "1,000 bytes, posted on day 1\n    arrived on day 2;")
}

test "a long message arrives, though its destination posts a shorter one each day" {
  input = """
    farms alp larch village
    carriers rosa ben
    day 1
    send xray from village to alp urgent size 6000
    round rosa
    pass village 90s
    day 7
    send log7 from alp to larch urgent size 5800
    round rosa
    pass alp 60s
    day 8
    send log8 from alp to larch urgent size 5800
    round rosa
    pass alp 60s
    day 9
    send log9 from alp to larch urgent size 5800
    round rosa
    pass alp 60s
    day 10
    send log10 from alp to larch urgent size 5800
    round rosa
    pass alp 60s
    """
  expected = """
    Day 1, rosa at village
      takes xray 0-5999
      done in 62s

    Day 7, rosa at alp
      takes log7 0-5799
      out of range after 60s

    Day 8, rosa at alp
      takes log8 0-999
      gives xray 0-999
      takes log8 1000-1999
      gives xray 1000-1999
      takes log8 2000-2999
      gives xray 2000-2799
      out of range after 60s

    Day 9, rosa at alp
      takes log8 3000-3999
      gives xray 2800-3799
      takes log8 4000-4999
      gives xray 3800-4799
      takes log8 5000-5799
      gives xray 4800-5799
      out of range after 60s

    Day 10, rosa at alp
      gives xray 5800-5999
      takes the receipt for xray
      takes log9 0-5499
      out of range after 60s

    Delivered: 1
      xray: village to alp, urgent, 6,000 bytes, posted on day 1
        arrived on day 10; village keeps it, as the receipt is with rosa

    Not delivered: 4
      log7: alp to larch, urgent, 5,800 bytes, posted on day 7
        missing 5,800 bytes: 0-5799
        rosa is carrying 0-5799
      log8: alp to larch, urgent, 5,800 bytes, posted on day 8
        missing 5,800 bytes: 0-5799
        rosa is carrying 0-5799
      log9: alp to larch, urgent, 5,800 bytes, posted on day 9
        missing 5,800 bytes: 0-5799
        rosa is carrying 0-5499
      log10: alp to larch, urgent, 5,800 bytes, posted on day 10
        missing 5,800 bytes: 0-5799

    """
  expect_diary(input, expected)
}

test "an overdue routine message waits for urgent bytes, which count as pieces" {
  input = """
    farms alp larch village
    carriers rosa ben
    day 1
    send photos from alp to village routine size 9000
    day 8
    send vet from alp to village urgent size 1500
    send order from alp to larch routine size 2500
    round rosa
    pass alp 60s
    """
  expected = """
    Day 8, rosa at alp
      takes vet 0-1499
      takes photos 0-499
      takes order 0-999
      takes photos 500-1499
      takes order 1000-1999
      takes photos 1500-2299
      out of range after 60s

    Delivered: 0

    Not delivered: 3
      photos: alp to village, routine, 9,000 bytes, posted on day 1
        missing 9,000 bytes: 0-8999
        rosa is carrying 0-2299
      vet: alp to village, urgent, 1,500 bytes, posted on day 8
        missing 1,500 bytes: 0-1499
        rosa is carrying 0-1499
      order: alp to larch, routine, 2,500 bytes, posted on day 8
        missing 2,500 bytes: 0-2499
        rosa is carrying 0-1999

    """
  expect_diary(input, expected)
}

test "the first name is the older, the next takes over, and receipts aren't pieces" {
  input = """
    farms alp larch village
    carriers rosa ben
    rate 10
    day 1
    send maps from village to alp routine size 230
    send forms from village to alp routine size 235
    round ben
    pass village 60s
    day 2
    send bills from alp to larch routine size 400
    day 9
    send note from alp to village routine size 220
    round ben
    pass alp 90s drop 75s
    """
  expected = """
    Day 1, ben at village
      takes maps 0-229
      takes forms 0-234
      done in 49s

    Day 9, ben at alp
      takes note 0-99
      gives forms 0-99
      takes note 100-199
      gives forms 100-199
      takes note 200-219
      gives maps 0-79
      gives forms 200-234
      takes the receipt for forms
      gives maps 80-229
      takes the receipt for maps
      takes bills 0-19
      dropped at 75s, losing bills 20-29

    Delivered: 2
      maps: village to alp, routine, 230 bytes, posted on day 1
        arrived on day 9; village keeps it, as the receipt is with ben
      forms: village to alp, routine, 235 bytes, posted on day 1
        arrived on day 9; village keeps it, as the receipt is with ben

    Not delivered: 2
      bills: alp to larch, routine, 400 bytes, posted on day 2
        missing 400 bytes: 0-399
        ben is carrying 0-19
      note: alp to village, routine, 220 bytes, posted on day 9
        missing 220 bytes: 0-219
        ben is carrying 0-219

    """
  expect_diary(input, expected)
}

test "a substitute resumes each interrupted message at its last piece" {
  input = """
    farms alp larch village
    carriers rosa ben
    day 1
    send film from alp to village urgent size 50000
    day 20
    send vet from alp to village urgent size 1200
    round rosa
    pass alp 90s drop 17s
    day 21
    round ben
    pass alp 30s
    pass village 60s
    """
  expected = """
    Day 20, rosa at alp
      takes vet 0-999
      takes film 0-499
      dropped at 17s, losing film 500-599

    Day 21, ben at alp
      takes vet 900-1199
      takes vet 0-699
      takes film 500-1499
      takes vet 700-899
      takes film 1500-2099
      out of range after 30s

    Day 21, ben at village
      gives vet 0-999
      gives film 500-1499
      gives vet 1000-1199
      takes the receipt for vet
      gives film 1500-2099
      done in 31s

    Delivered: 1
      vet: alp to village, urgent, 1,200 bytes, posted on day 20
        arrived on day 21; alp keeps it, as the receipt is with ben

    Not delivered: 1
      film: alp to village, urgent, 50,000 bytes, posted on day 1
        missing 48,400 bytes: 0-499, 2100-49999
        rosa is carrying 0-499

    """
  expect_diary(input, expected)
}
