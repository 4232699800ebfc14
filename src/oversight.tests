test "a clear's reply that an older build saved is repeated with run 0, and says if it had finished" {
  (deadline, finished) = each(("null", true), (`"2027-01-07T09:00:00Z"`, false))
  fields = `"id":1,"host":"web","name":"backup","stage":"healthy","sequence":7`
  repeated = as_repeated(json.decode<TaskView>("\{{fields},\"deadline\":{deadline}}"))
  expect repeated.run == 0 and repeated.sequence == 7 and repeated.finished == finished
}
