// Why a call was refused, and the range of numbers that the library can work with.

// Within these limits, nothing that the analysis multiplies or divides can overflow a double.
export const min_magnitude = 1e-30
export const max_magnitude = 1e30

// Positions are doubles, so they can't resolve a length that's a smaller part of the whole than
// this.
export const resolution = 1e-9

// A vehicle has to get across in this many steps, since positions couldn't resolve shorter ones.
export const max_steps = 1_000_000_000

// Returns true if the number can be a length or a stiffness.
pub fn is_magnitude(number: F64) -> Bool { min_magnitude <= number <= max_magnitude }

// Returns true if the number can be a load or a spacing, either of which may be 0.
pub fn is_amount(number: F64) -> Bool { 0.0 <= number <= max_magnitude }

// A case that holds a number gives the index of the first item that has the problem.
pub type Problem =
  | no_spans
  | wrong_support_count
  | unstable
  | bad_span(Int)
  | span_too_short(Int)
  | nearly_hinged(Int)
  | no_vehicles
  | bad_vehicle(Int)
  | bad_step_length
  | step_too_short(Int)
  | bad_cause
  | bad_station(Int)
  | bad_position(Int)
  | wrong_output_size

Problem is Shown {
  fn text(self) -> Text {
    match self {
      :no_spans => "the bridge has no spans"
      :wrong_support_count => "there must be one more support than there are spans"
      :unstable => "the beam is unstable: it needs a fixed support or two pinned ones"
      :bad_span(i) => "spans[{i}] needs a length and a stiffness from 1e-30 to 1e30"
      :span_too_short(i) => "spans[{i}] is under a billionth of the bridge's length"
      :nearly_hinged(i) =>
        "between spans[{i}] and the next support, the beam is too like a hinge to solve accurately"
      :no_vehicles => "there are no vehicles"
      :bad_vehicle(i) =>
        "vehicles[{i}] needs one more weight than spacings, and numbers from 0 to 1e30. "
          + "A gap that varies must exist, with a longest from its spacing to 1e30, or infinity"
      :bad_step_length => "the step length must be from 1e-30 to 1e30"
      :step_too_short(i) => "vehicles[{i}] would need over a billion steps to cross"
      :bad_cause =>
        "the cause names a vehicle, a step, an axle or a gap length that this traffic doesn't have "
          + "(axles count from 1), or a position that isn't on the bridge or within a billionth of "
          + "its length from an end"
      :bad_station(i) => "station {i} needs one of the bridge's spans, and a fraction from 0 to 1"
      :bad_position(i) => "positions[{i}] isn't a number"
      :wrong_output_size => "an output array doesn't have one item for each station or position"
    }
  }
}
