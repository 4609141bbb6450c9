import ./samples { address, complete, day, numbered, record, today }

fn ann(emails: [Str], jobs: [Str] = ["2015-01-01.."]) -> Record {
  record("E1", "Ann", emails, jobs)
}

fn tenure_in(records: [Record]) -> Tenure {
  Tenures(complete(records), today()).of_holder(numbered("E1"), address("a@x"))
}

const left_in_2020: List<Text> = ["2015-01-01..2020-06-30"]

test "someone's time ends when they give up the address or leave, whichever is earlier" {
  (records, end): (List<Record>, Str) = each(
    ([ann(["a@x 2018-01-01"])], "2018-01-01"),
    ([ann(["a@x 2027-02-28"])], "2027-02-28"),
    ([ann(["a@x 2018-01-01"], left_in_2020)], "2018-01-01"),
    ([ann(["a@x 2022-01-01"], left_in_2020)], "2020-06-30"),
    ([ann(["a@x 9999-12-31"], left_in_2020)], "2020-06-30"),
    ([ann(["a@x"], left_in_2020)], "2020-06-30"),
    ([ann(["a@x 2018-01-01", "b@x", "a@x 2016-01-01"]), ann(["a@x 2017-01-01"])], "2018-01-01"),
    ([ann(["a@x"], left_in_2020), ann([], ["2022-01-01..2023-01-01"])], "2023-01-01"),
  )
  expect tenure_in(each(records, records.reversed())) == :ended(day(end))
}

test "otherwise it's ongoing" {
  records: List<Record> = each(
    [ann(["a@x"])],
    [ann(["a@x 2027-03-01"])],
    [ann(["a@x 9999-12-31"])],
    [ann(["a@x 2018-01-01"]), ann(["a@x"])],
    [ann(["a@x"], ["2015-01-01..2028-01-01"])],
    [ann(["a@x"], left_in_2020), ann([], ["2028-01-01.."])],
    [ann(["a@x"], [])],
    [ann(["a@x"], ["2024-01-01..2020-01-01"])],
  )
  expect tenure_in(each(records, records.reversed())) == :ongoing
}
