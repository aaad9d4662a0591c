// Reads the file of planned and actual exchange rates.
import ./input { Record }
import ./money { Rate, RateNumber, Rates }

const par = Rates { planned: 1, actual: 1 }

// The reporting currency is always in the result, whether or not the file lists it.
pub fn parse(text: Str, reporting_currency: Str) -> Map<Text, Rates> {
  var by_currency = Map<Text, Rates>()
  input.each_record(text, ["currency", "planned", "actual"], record => {
    currency = record.required("currency")
    if by_currency.has(currency) { fail record.problem("'{currency}' is listed twice") }
    rates = Rates { planned: rate_in(record, "planned"), actual: rate_in(record, "actual") }
    if currency == reporting_currency and rates != par {
      fail record.problem("'{currency}' is the reporting currency, so its rates have to be 1")
    }

    by_currency[currency] = rates
  })

  by_currency[reporting_currency] = par
  by_currency
}

fn rate_in(record: Record, column: Str) -> Rate {
  number = RateNumber.read(record.required(column)) else fail record.problem(
    "the {column} rate has to be a number such as 1.0825, with at most 12 decimal places, "
      + "and no more than about 9 million"
  )

  Rate.of(number) else fail record.problem("the {column} rate has to be above zero")
}
