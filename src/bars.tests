import ./money { Kind }
import ./samples { in_cents }

// A cent is a pixel, and zero is at 100.
fn plain_scale() -> Scale { Scale.covering([-100, 100], 0.0, 200.0) }

fn drawn(budget: Cents, constant: Cents, actual: Cents, kind: Kind) -> List<Text> {
  row = Figures.of(in_cents(budget, constant, actual), kind, :exact)
  texts(difference(row, plain_scale(), 5.0))
}

fn texts(shapes: [Html]) -> List<Text> { shapes.map(shape => Text(shape.text())) }

fn at(x: F64, width: F64) -> Area { Area { x, y: 0.0, width, height: 10.0 } }

test "a cost that rose for both reasons is one bar, in the color of bad news" {
  expect drawn(-10, -40, -50, :expense) == texts([
    svg.rect(at(100.0, 30.0), :unfavorable),
    svg.hatched_rect(at(130.0, 10.0), :unfavorable),
  ])
}

test "a currency gain doesn't cover up lost sales" {
  expect drawn(50, 20, 60, :income) == texts([
    svg.rect(at(70.0, 30.0), :unfavorable),
    svg.hatched_rect(at(100.0, 40.0), :favorable),
    svg.diamond(110.0, 5.0),
  ])
}

expect drawn(50, 50, 50, :income) == []

test "a loss is drawn to the left of zero, with its budget marked" {
  row = Figures.of(in_cents(20, -30, -30), :income, :exact)
  expect texts(amounts(row, plain_scale(), 5.0)) == texts([
    svg.rect(at(70.0, 30.0), :income),
    svg.rect(Area { x: 119.0, y: -3.0, width: 2.0, height: 16.0 }, :ink),
  ])
}
