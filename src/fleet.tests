import ./cubic { Cubic }
import ./line { Line, Piece }
import ./traffic { Vehicle }

const weights = [1.0, 10.0, 100.0]
const spacings = [2.0, 3.0]

fn truck() -> Vehicle { Vehicle { weights, spacings } }

fn fleet_of(vehicles: [Vehicle], step_length: F64) -> Fleet {
  Fleet(Traffic { vehicles, step_length }, 8.0)
}

fn effect_at(train: Train, line: Line, is_backward: Bool, step: Int) -> F64 {
  train.axle_effect(line, Cause { vehicle: 0, is_backward, step })
}

test "a vehicle enters front first from either end, and is gone by its last step" {
  // A load's effect on this line is its position plus 1, anywhere from 0 to 8.
  ramp = Piece { curve: Cubic { constant: 1.0, linear: 8.0 }, span_length: 8.0, to: 1.0 }
  line = Line { pieces: [Piece {}, ramp, Piece {}], breaks: [0.0, 8.001] }
  fleet = fleet_of([truck()], 2.0)
  train = fleet.trains[0]
  expect train.last_step == 8

  forward = List.filled_by(9, step => effect_at(train, line, false, step))
  backward = List.filled_by(9, step => effect_at(train, line, true, step))
  expect forward == [1.0, 13.0, 35.0, 257.0, 479.0, 690.0, 800.0, 0.0, 0.0]
  expect backward == [9.0, 97.0, 75.0, 853.0, 631.0, 410.0, 200.0, 0.0, 0.0]
}

test "a vehicle with a bad number or the wrong count is named" {
  bad = each(-1.0, 1e31, F64.infinity(), F64.nan())
  expect fleet_of(
    [truck(), Vehicle { ..truck(), weights: [1.0, bad, 1.0] }],
    1.0,
  ) fails :bad_vehicle(1)
  expect fleet_of([truck(), Vehicle { ..truck(), spacings: [1.0, bad] }], 1.0) fails :bad_vehicle(1)
  expect fleet_of([Vehicle { ..truck(), spread_load: bad }], 1.0) fails :bad_vehicle(0)
  expect fleet_of([Vehicle { ..truck(), spacings: [1.0] }], 1.0) fails :bad_vehicle(0)
  expect fleet_of([Vehicle { ..truck(), weights: [], spacings: [] }], 1.0) fails :bad_vehicle(0)
  expect fleet_of([], 1.0) fails :no_vehicles
}

test "a step has to be positive, and long enough to resolve" {
  expect fleet_of([truck()], each(0.0, -1.0, F64.infinity(), F64.nan())) fails :bad_step_length
  expect fleet_of([truck()], 1.2e-8) fails :step_too_short(0)
  expect fleet_of([truck()], 1.4e-8).trains[0].last_step == 928_571_430
}
