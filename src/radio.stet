// The simulated radio, which carries one frame a second, in either direction.
import ./message { Label }
import ./ranges { Span }

// How long the two are in range, and when the connection drops, if it does.
pub data Window { seconds: Size, drop_at: Size? = none }

// What a listener would note of each frame. A stop is the farm or the depot. Of the receipts in a
// report at a depot, only those that are new to their receiver are noted.
pub type Frame =
  | report(receipts: List<Label>)
  | answer(receipts: List<Label>)
  | to_carrier(Label, Span)
  | to_stop(Label, Span)
  | receipt(Label)

pub type Ending = finished | out_of_range | dropped(lost: Frame)
pub data Transcript { arrived: List<Frame>, ending: Ending }

pub data Radio { window: Window, arrived: List<Frame> = [] }

// The radio is the reason that a contact ended this way.
pub spec fn Radio.explains(self, ending: Ending) -> Bool {
  match ending {
    :finished => false
    :out_of_range => @arrived.size >= @window.seconds
    :dropped(_) => @window.drop_at == @arrived.size
  }
}

pub fn Radio.check_range(self) {
  if @arrived.size >= @window.seconds { fail Ending.out_of_range }
}

// Returns only if the frame got through.
pub fn Radio.carry(edit self, take frame: Frame) {
  @check_range()
  if @window.drop_at == @arrived.size { fail Ending.dropped(frame) }
  @arrived.push(frame)
}
