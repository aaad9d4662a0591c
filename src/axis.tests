import ./reader { Element }

fn labels_of(amounts: [Cents], unit: Unit) -> List<Text> {
  axis = Axis.of(Scale.covering(amounts, 0.0, 200.0), unit)
  axis.ticks.map(tick => axis.label(tick))
}

test "labels are in the page's unit, and thin out as they get longer" {
  expect labels_of([-120_000_00, 260_000_00], :thousands) == ["−100", "0", "100", "200"]
  expect labels_of([-120_000_00, 260_000_00], :ones) == ["0", "200,000"]
  expect labels_of([1_20], :exact) == ["0", "0.50", "1.00"]
  expect labels_of([12_000_00], :exact) == ["0", "5,000", "10,000"]
}

test "ticks are round, and leave room for their labels" {
  scale = Scale.covering([-130, 270], 0.0, 200.0)
  axis = Axis { scale, unit: :exact, multiple: 1, suffix: "" }
  expect axis.choose_ticks(50.0) == [-100, 0, 100, 200]
  expect axis.choose_ticks(51.0) == [0, 200]
  expect Axis { ..axis, multiple: 1000 }.choose_ticks(10.0) == [0]
  expect labels_of([0, 0], :ones) == ["0"]
}

test "every other label is dropped only if two would be less than a space apart" {
  expect labels_of([-495_000_00, 495_000_00], :ones) == ["−400,000", "0", "400,000"]
  expect labels_of([-400_000_00, 400_000_00], :ones)
    == ["−400,000", "−200,000", "0", "200,000", "400,000"]
}

test "labels lose their cents from 1,000, and get a suffix from 1,000,000" {
  expect labels_of([999_99], :exact) == ["0", "500.00"]
  expect labels_of([1000_00], :exact) == ["0", "500", "1,000"]
  expect labels_of([999_999_99], each(:exact, :ones)) == ["0", "500,000"]
  expect labels_of([1_000_000_00], each(:exact, :ones)) == ["0", "1M"]
}

test "long labels are abbreviated" {
  expect labels_of([2_000_000_000_00], :exact) == ["0", "1B", "2B"]
  expect labels_of([-12_000_000_00], :ones) == ["−10M", "−5M", "0"]
  expect labels_of([2_000_000_000_000_000_00], :ones) == ["0", "1e15", "2e15"]
  expect labels_of([2_000_000_000_000_00], :millions) == ["0", "1T", "2T"]
  expect labels_of([2_000_000_000_000_000_00], :thousands) == ["0", "1e15", "2e15"]
}

test "an axis that reaches one unit has a short label to read it by" (
  low: i32,
  high: i32,
  factor: u32,
  unit: Unit,
) {
  amounts = [i128(low) * factor, i128(high) * factor]
  labels = labels_of(amounts, unit)
  expect labels.has("0") and labels.all(label => label_font.width(label) < 48.0)
  if amounts.any(amount => amount.abs() >= unit.in_cents) { expect labels.size >= 2 }
}

// Generated pages seldom reach a suffix in millions, so this goes through every size of amount.
test "a label means the amount at its mark, at any size and in any unit" (
  low: i8,
  high: i8,
  unit: Unit,
) {
  var factor: i128 = 1
  for _ in 0..=20 {
    axis = Axis.of(Scale.covering([low * factor, high * factor], 0.0, 200.0), unit)
    for drawn in axis.labels(0.0) {
      label = Element { source: drawn.text() }
      expect (axis.scale.x(label.cents(unit.in_cents)) - label.number("x")).abs() < 0.01
    }

    factor *= 10
  }
}

type Percent = Int where 0 <= it <= 100

// Labels are tightest when the axis reaches about as far each way, and just misses a round amount.
test "neighboring labels are at least a space apart, on a column of any width" (
  low: Percent,
  high: Percent,
  extra_width: u8,
  unit: Unit,
) {
  var factor: i128 = 1
  for _ in 0..=20 {
    for amounts in [[-low * factor, high * factor], [-high * factor, high * factor]] {
      axis = Axis.of(Scale.covering(amounts, 0.0, 50.0 + F64(extra_width)), unit)
      expect reader.are_spaced(axis.labels(0.0).map(drawn => Element { source: drawn.text() }))
    }

    factor *= 10
  }
}
