// The reasons that a log is refused.

pub type Column = inlet | outlet | flow

// An index counts from 0, as in the caller's arrays.
pub type Problem = time_not_increasing(Size) | wrong_size(Column) | bad_reading(BadReading)

pub data BadReading { column: Column, index: Size }

Problem is Shown {
  fn text(self) -> Text {
    match self {
      :time_not_increasing(index) => "the timestamps fail to increase at index {index}"
      :wrong_size(column) => "the {column.name} readings don't match the timestamps in number"
      :bad_reading(bad) => "the {bad.column.name} reading at index {bad.index} is impossible"
    }
  }
}
