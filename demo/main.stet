// Compresses a weather station's readings, and then spots a broken thermometer.

import pca

const names: List<Text> = ["air", "ground", "humidity", "wind", "gusts", "altitude"]

const readings: List<List<F64>> = [
  [12.1, 10.9, 81.0, 3.2, 5.9, 420.0],
  [15.4, 14.1, 72.0, 7.9, 13.1, 420.0],
  [19.8, 18.9, 61.0, 2.1, 4.0, 420.0],
  [24.3, 22.8, 47.0, 6.4, 11.2, 420.0],
  [27.0, 26.1, 42.0, 3.8, 6.1, 420.0],
  [21.6, 20.2, 58.0, 9.3, 15.8, 420.0],
  [17.2, 16.4, 66.0, 4.6, 8.3, 420.0],
  [9.5, 8.8, 90.0, 6.8, 11.0, 420.0],
]

fn listed(numbers: [F64]) -> Text { numbers.map(number => number.to_fixed(1)).join(", ") }

fn print_components(model: pca.Model) {
  Console.print("Set aside: {model.constant_columns().join(", ")}")
  for index, component in model.components {
    strongest = model.strongest_columns(index, 3)
      .map(loading => "{loading.column} {loading.weight.to_fixed(2)}")
    percent = (100.0 * component.share).to_fixed(1)
    Console.print("Component {index} explains {percent}%: {strongest.join(", ")}")
  }
}

fn print_reading(model: pca.Model, reading: [F64]) {
  coordinates = model.project(reading)
  score = model.score(reading)
  verdict = if score.is_poor() { "described poorly" } else { "described well" }
  Console.print("\nReading:    {listed(reading)}")
  Console.print("Compressed: {listed(coordinates)}")
  Console.print("Rebuilt:    {listed(model.rebuild(coordinates))}")
  Console.print(
    "Distance:   {score.distance.to_fixed(2)} of {score.limit.to_fixed(2)} allowed, so {verdict}"
  )

  if score.is_poor() and model.explain(reading, 1).suspects is [first] {
    Console.print(
      "The first suspect is {first.column}, which should have read {first.expected.to_fixed(2)}"
    )
  }
}

fn main() {
  // The columns are in different units, so they're scaled.
  model = pca.fit(readings, names, 0.95, :unit_variance)
  print_components(model)
  print_reading(model, [20.5, 19.4, 59.0, 5.0, 8.6, 420.0])
  print_reading(model, [10.0, 19.4, 59.0, 5.0, 8.6, 420.0])
}
