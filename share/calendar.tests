import ./helpers { date }

fn moment(text: Str) -> Moment { time.parse(text) else panic("{text} isn't a time") }

test "Friday night becomes last night at 4 am on Saturday in Brisbane" {
  expect last_night(moment("2027-03-06T03:59:59+10:00")) == date("2027-03-04")
  expect last_night(moment("2027-03-06T04:00:00+10:00")) == date("2027-03-05")
}

test "early risers in Perth and in a Sydney summer are asked about the night just gone" {
  expect last_night(moment("2027-01-09T05:00:00{each("+08:00", "+11:00")}")) == date("2027-01-08")
}

test "Friday night can be rated on Saturday, Sunday and Monday" {
  friday = date("2027-03-05")
  expect stage(friday, moment("2027-03-05T23:00:00+10:00")) == :upcoming
  expect stage(friday, moment("2027-03-06T04:00:00+10:00")) == :open
  expect stage(friday, moment("2027-03-09T03:59:59+10:00")) == :open
  expect stage(friday, moment("2027-03-09T04:00:00+10:00")) == :closed
}

test "the nights on offer are exactly those that are open" (seconds: u32) {
  now = Moment.from_ms(Int(seconds) * 1000)
  nearby = nights_back_from(time.date(now + 48h), 10)
  expect open_nights(now) == nearby.filter(night => stage(night, now) == :open)
}

test "a night has begun and isn't over from 9 pm until 4 am in Brisbane" (seconds: u32) {
  now = Moment.from_ms(Int(seconds) * 1000)
  hour = (Int(seconds) / 3600 + 10) % 24
  expect (latest_begun(now) > last_night(now)) == (hour >= 21 or hour < 4)
}
