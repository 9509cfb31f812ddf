// Tells what happened in a contact, from the carrier's side.
import ./radio { Frame, Transcript }
import ./ranges { Span }
import ./scenario { Pass, StopKind }

pub fn entry(pass: Pass, transcript: Transcript) -> Text {
  var out = "Day {pass.day}, {pass.carrier} at {pass.stop}\n"
  for frame in join_pieces(transcript.arrived) {
    match frame {
      :report(receipts) => for label in receipts {
        out.add("  gives {name(:receipt(label), pass.kind)}\n")
      }
      :answer(receipts) => for label in receipts {
        out.add("  takes {name(:receipt(label), pass.kind)}\n")
      }
      :to_carrier(_, _) | :receipt(_) => out.add("  takes {name(frame, pass.kind)}\n")
      :to_stop(_, _) => out.add("  gives {name(frame, pass.kind)}\n")
    }
  }

  seconds = transcript.arrived.size
  out + match transcript.ending {
    :finished => "  done in {seconds}s\n\n"
    :out_of_range => "  out of range after {seconds}s\n\n"
    :dropped(lost) => "  dropped at {seconds}s, losing {name(lost, pass.kind)}\n\n"
  }
}

fn name(frame: Frame, stop: StopKind) -> Text {
  match frame {
    :report(_) => "the carrier's report"
    :answer(_) => "the {stop.name}'s report"
    :to_carrier(label, span) | :to_stop(label, span) => "{label.name} {span}"
    :receipt(label) => "the receipt for {label.name}"
  }
}

// Makes one long piece of each run of pieces that follow on from each other.
fn join_pieces(frames: [Frame]) -> List<Frame> {
  var joined = List<Frame>()
  for frame in frames {
    if joined.last() is some(last) and join(last, frame) is some(longer) {
      joined[joined.size - 1] = longer
    } else {
      joined.push(frame)
    }
  }

  joined
}

fn join(first: Frame, second: Frame) -> Frame? {
  match (first, second) {
    (:to_carrier(label, a), :to_carrier(other, b)) if label == other and a.end == b.start => {
      :to_carrier(label, Span { start: a.start, end: b.end })
    }
    (:to_stop(label, a), :to_stop(other, b)) if label == other and a.end == b.start => {
      :to_stop(label, Span { start: a.start, end: b.end })
    }
    else => none
  }
}
