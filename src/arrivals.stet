// Decides when cars come, and what they are.
import random { Rng }
import ./car { Model, Paint }
import ./road
import ./traffic { Traffic, only_arrivals_added }

// The shortest and longest wait between two cars in a lane, in ticks. The longest is about as long
// as a wide picture takes to set, so it's a gamble to tile one without a cone.
pub table Flow | shortest_wait: Int | longest_wait: Int {
  steady       | 50                 | 130
  rush_hour    | 35                 | 85
}

// Each car is drawn from these, so a model that's here twice comes twice as often.
const models: [Model; 8] = [:compact, :compact, :sedan, :sedan, :sedan, :taxi, :taxi, :van]

// What comes in place of each model on a day with trucks.
table with_trucks(model: Model) -> Model {
  :taxi => :short_truck
  :van  => :long_truck
  else  => model
}

// A truck is as long as the car that it replaces, so the traffic moves just as it would have.
claim every model: Model { with_trucks(model).length == model.length }

// `waits` has the ticks until each lane's next car.
pub type Arrivals { rng: Rng, waits: [Int; 3], has_trucks: Bool }

pub fn Arrivals.new(take rng: Rng, has_trucks: Bool) -> Arrivals {
  waits = [rng.below(60), rng.below(60), rng.below(60)]
  Arrivals { rng, waits, has_trucks }
}

pub fn Arrivals.tick(edit self, edit traffic: Traffic, flow: Flow) {
  claim traffic.cones == old traffic.cones
  claim only_arrivals_added(old traffic.cars, traffic.cars)

  for lane in road.lanes {
    if @waits[lane] > 0 {
      @waits[lane] -= 1
    } else if traffic.admit(@next_model(), Paint.all[@rng.below(Paint.all.size)], lane) {
      @waits[lane] = @rng.between(flow.shortest_wait, flow.longest_wait)
    }
  }
}

fn Arrivals.next_model(edit self) -> Model {
  model = models[@rng.below(models.size)]
  if @has_trucks { with_trucks(model) } else { model }
}
