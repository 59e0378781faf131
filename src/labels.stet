// A label says which sheets a box holds. Sheets are numbered from 1 within their batch, and a box
// always holds an unbroken run of them.

pub data Label {
  name: Text,   // "12" is a whole batch, "12.1" is its first half, and so on.
  batch: Size,  // The batch's position in the intake record.
  layout: Text,
  first: u32,
  last: u32,
} where 1 <= first <= last

pub fn Label.sheets(self) -> Int { Int(@last) - @first + 1 }

pub fn Label.holds(self, sheet: u32) -> Bool { @first <= sheet <= @last }

// Returns the labels of the two boxes that this one is divided into.
pub fn Label.halves(self) -> (Label, Label) {
  require @first < @last
  claim is_divided_into(self, result.0, result.1)
  claim result.0.sheets() + result.1.sheets() == @sheets()

  middle = @first + (@last - @first) / 2
  (
    Label { ..self, name: "{@name}.1", last: middle },
    Label { ..self, name: "{@name}.2", first: middle + 1 },
  )
}

// Each sheet of `whole` is in one of the two parts, which keep its batch and its layout.
pub spec fn is_divided_into(whole: Label, front: Label, back: Label) -> Bool {
  front.batch == whole.batch
    and back.batch == whole.batch
    and front.layout == whole.layout
    and back.layout == whole.layout
    and front.first == whole.first
    and front.last + 1 == back.first
    and back.last == whole.last
}

test "the front half gets the odd sheet" {
  whole = Label { name: "12.2", batch: 0, layout: "town", first: 6, last: 10 }
  (front, back) = whole.halves()
  expect front == Label { ..whole, name: "12.2.1", last: 8 }
  expect back == Label { ..whole, name: "12.2.2", first: 9 }
  expect (whole.sheets(), front.sheets(), back.sheets()) == (5, 3, 2)
}
