// Writes the bridge as CSV.
import ./bridge { Bridge }
import ./variance { Unit }
import ./wording

pub fn to_csv(bridge: Bridge) -> Text {
  (id, name) = (bridge.bottom_line.id, bridge.bottom_line.name)
  var text = "step,division,account,name,amount\n"
  text.add(line(["budget", "", id, name], bridge.rounded.budget, bridge.unit))
  for step in bridge.steps {
    labels: List<Text> = match step.cause {
      :driver(division, account) => ["driver", division, account.id, account.name]
      :others(_) => ["others", "", "", step.cause.name()]
      :currency => ["currency", "", "", step.cause.name()]
      :rounding => ["rounding", "", "", step.cause.name()]
    }

    text.add(line(labels, step.rounded, bridge.unit))
  }

  text.add(line(["actual", "", id, name], bridge.rounded.actual, bridge.unit))
  text
}

fn line(labels: [Text], figure: i128, unit: Unit) -> Text {
  "{labels.map(label => field(label)).join(",")},{wording.plain(figure, unit)}\n"
}

const needs_quotes = ascii_set(",\"\r\n")

// The csv library would also quote a field that starts with a byte-order mark.
fn field(text: Str) -> Text {
  if text.find_in(needs_quotes) is none { text } else { "\"{text.replace("\"", "\"\"")}\"" }
}
