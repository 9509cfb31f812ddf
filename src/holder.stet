// Lists the carriers, or the depots, that could fill some of a message's gaps.
import ./message { Label, Parcel }
import ./ranges { Ranges }

// A node that holds pieces of other nodes' messages.
pub trait Holder {
  parcel(self, label: Label) -> read Parcel?
    claim every at: Size {
      @has_part(label, at) == (result is some(kept) and kept.held.has(at))
    }

  spec has_part(self, label: Label, at: Int) -> Bool
}

// Each holder that could fill some of the gaps, by name, and with which bytes.
pub fn who_could_fill<H: Holder>(
  holders: Map<Text, H>,
  label: Label,
  gaps: Ranges,
) -> List<(Text, Ranges)> {
  proved require every at: Size { at < label.size or not gaps.has(at) }
  claim are_listed(holders, result, label, gaps)

  var listed = List<(Text, Ranges)>()
  for name, holder in holders {
    invariant every line in listed { is_true_line(holders, line.0, line.1, label, gaps) }

    parcel = holder.parcel(label) else continue
    useful = gaps.without(parcel.gaps())
    if not useful.is_empty() { listed.push((name, useful)) }
  }

  listed
}

// Each one that holds some of the gaps is listed with just those bytes, and no other is listed.
pub spec fn are_listed<H: Holder>(
  holders: Map<Text, H>,
  listed: [(Text, Ranges)],
  label: Label,
  gaps: Ranges,
) -> Bool {
  every line in listed { is_true_line(holders, line.0, line.1, label, gaps) }
    and every name, holder in holders { has_line(listed, name) or has_none_of(holder, label, gaps) }
}

spec fn is_true_line<H: Holder>(
  holders: Map<Text, H>,
  name: Text,
  bytes: Ranges,
  label: Label,
  gaps: Ranges,
) -> Bool {
  holders.get(name) is some(holder) and not bytes.is_empty() and every at: Size {
    bytes.has(at) == (gaps.has(at) and holder.has_part(label, at))
  }
}

spec fn has_line(listed: [(Text, Ranges)], name: Text) -> Bool {
  any line in listed { line.0 == name }
}

spec fn has_none_of<H: Holder>(holder: H, label: Label, gaps: Ranges) -> Bool {
  every at: Size { not (gaps.has(at) and holder.has_part(label, at)) }
}
