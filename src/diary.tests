import ./radio { Window }
import ./samples { sample }

// A wrong join would show bytes that weren't sent, or that were another message's.
test "pieces share a line only if they follow on, in one message and one direction" {
  (a, b) = (sample("a", 50).label, sample("b", 50).label)
  pieces = [(a, 0, 5), (a, 5, 10), (a, 11, 15), (b, 15, 20), (b, 0, 15)]
  ups = pieces.map(((label, start, end)) => Frame.to_carrier(label, Span { start, end }))
  downs = pieces.map(((label, start, end)) => Frame.to_stop(label, Span { start, end }))
  arrived = ups + [Frame.to_stop(b, Span { start: 15, end: 16 })] + downs

  pass = Pass { day: 1, carrier: "rosa", stop: "alp", kind: :farm, window: Window { seconds: 60 } }

  expect entry(pass, Transcript { arrived, ending: :finished }) == """
    Day 1, rosa at alp
      takes a 0-9
      takes a 11-14
      takes b 15-19
      takes b 0-14
      gives b 15
      gives a 0-9
      gives a 11-14
      gives b 15-19
      gives b 0-14
      done in 11s


    """
}
