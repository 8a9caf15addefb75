// The reasons that a log is refused.

// The fit's time and memory grow with the bed volumes that flowed after the pour, so they have a
// limit. A real test takes fewer than ten.
export const max_bed_volumes = 1000

pub type Column = inlet | outlet | flow

pub type Setting =
  | bed_volume
  | poured_at
  | early_fraction
  | max_early_share
  | min_recovery
  | max_recovery
  | max_misfit
  | max_gap
  | margin
  | missing_mark

// An index counts from 0, as in the caller's arrays, so it includes any lines that are left out.
pub type Problem =
  // The first timestamp that isn't a finite number later than the one before it.
  | time_not_increasing(Size)
  // An array isn't as long as the timestamps'.
  | wrong_size(Column)
  // A reading isn't finite, or a flow is negative, on a line that isn't left out.
  | bad_reading(BadReading)
  // A setting is outside the range that its comment gives.
  | bad_setting(Setting)
  // Nothing was logged before the pour while water flowed at a twentieth of the mean flow or more.
  | no_background
  // There are under two readings from the pour onward.
  | too_few_readings
  // No water flowed after the pour.
  | no_flow
  // There are no doses, and taken as a whole, the inlet wasn't above its background after the pour.
  | no_salt_at_inlet
  // More than max_bed_volumes flowed after the pour, which suggests a mix-up of units.
  | log_too_long
  // A total is too large or too small for a double.
  | out_of_range
  // Rounding kept the search for the best fit from ending.
  | unsettled
  // The first dose that breaks a rule in Dose's comments. It's named ahead of no_background.
  | bad_dose(Size)
  // The recovery reached min_recovery though under a tenth of a bed volume flowed after the pour,
  // which suggests a mix-up of units. Every other refusal is named ahead of it.
  | out_too_soon

pub data BadReading { column: Column, index: Size }

Problem is Shown {
  fn text(self) -> Text {
    match self {
      :time_not_increasing(index) => "the timestamps fail to increase at index {index}"
      :wrong_size(column) => "the {column.name} readings don't match the timestamps in number"
      :bad_reading(bad) => "the {bad.column.name} reading at index {bad.index} is impossible"
      :bad_setting(setting) => "{setting.name} is out of range"
      :no_background => "no flowing water was logged before the pour, so the background is unknown"
      :too_few_readings => "too few readings were logged after the pour"
      :no_flow => "no water flowed after the pour"
      :no_salt_at_inlet => "the inlet shows no salt above its background"
      :log_too_long => "over {max_bed_volumes} bed volumes flowed: are the units the same?"
      :out_of_range => "the numbers are too large or too small to work with"
      :unsettled => "the search for the best fit didn't settle"
      :bad_dose(index) => "the dose at index {index} is impossible"
      :out_too_soon =>
        "the salt was out before a tenth of a bed volume flowed: are the units the same?"
    }
  }
}
