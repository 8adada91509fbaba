import tasks

// The clock starts just after 09:00 UTC on 2027-03-01.
test "the day changes at midnight in Iowa, in winter and in summer" {
  _ = tasks.sleep(20h)
  expect "{today()}" == "2027-03-01"
  _ = tasks.sleep(1h)
  expect "{today()}" == "2027-03-02"
  _ = tasks.sleep(24h * 30 - 2h)
  expect "{today()}" == "2027-03-31"
  _ = tasks.sleep(1h)
  expect "{today()}" == "2027-04-01"
}
