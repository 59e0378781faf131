// A label says where a box lies in its batch. Sheets are numbered from 1 within their batch, and a
// box always holds an unbroken run of them. A label doesn't say where the batch ends, since the
// intake record and the paper may disagree about that.

pub data Label {
  name: Text,   // "12" is a whole batch, "12.1" is its first half, and so on.
  batch: Size,  // The batch's position in the intake record.
  layout: Text,
  first: Size,
  cut: Size? = none,  // The batch was divided after this sheet. With none, the box runs to its end.
} where 1 <= first <= (cut else first)

// Returns how many sheets the box holds, if its batch has this many.
pub fn Label.sheets(self, batch_size: Size) -> Size {
  claim every sheet: Size {
    (@first <= sheet < @first + result) == (@spans(sheet) and sheet <= batch_size)
  }

  max(min(@cut else batch_size, batch_size) - @first + 1, 0)
}

// Says whether this sheet belongs in the box, if the batch has that many.
pub fn Label.spans(self, sheet: Size) -> Bool { @first <= sheet <= (@cut else sheet) }

// Returns the labels of the two boxes that this one is divided into.
pub fn Label.halves(self, batch_size: Size) -> (Label, Label) {
  require @sheets(batch_size) >= 2
  claim is_divided_into(self, result.0, result.1)
  claim result.0.sheets(batch_size) + result.1.sheets(batch_size) == @sheets(batch_size)
  claim result.0.sheets(batch_size) >= 1 and result.1.sheets(batch_size) >= 1

  middle = @first + (@sheets(batch_size) - 1) / 2
  (
    Label { ..self, name: "{@name}.1", cut: middle },
    Label { ..self, name: "{@name}.2", first: middle + 1 },
  )
}

// Each sheet of `whole` is in one of the two parts, which keep its batch and its layout.
pub spec fn is_divided_into(whole: Label, front: Label, back: Label) -> Bool {
  front.batch == whole.batch
    and back.batch == whole.batch
    and front.layout == whole.layout
    and back.layout == whole.layout
    and front.first == whole.first
    and front.cut is some(last)
    and last + 1 == back.first
    and back.cut == whole.cut
}

test "the front half gets the odd sheet" {
  whole = Label { name: "12.2", batch: 0, layout: "town", first: 6 }
  (front, back) = whole.halves(10)
  expect front == Label { ..whole, name: "12.2.1", cut: 8 }
  expect back == Label { ..whole, name: "12.2.2", first: 9 }
  expect (whole.sheets(10), front.sheets(10), back.sheets(10)) == (5, 3, 2)
}

test "a box ends at its cut or at the end of its batch, whichever comes first" {
  label = Label { name: "12.2.1", batch: 0, layout: "town", first: 6, cut: 8 }
  expect [0, 5, 6, 8, 20].map(size => label.sheets(size)) == [0, 0, 1, 3, 3]
  expect Label { ..label, cut: none }.sheets(20) == 15
}
