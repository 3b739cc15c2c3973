test "times are written as a stopwatch shows them" {
  expect [0, 7, 60, 1_110, 3_599, 3_727].map(it => clock(it))
    == ["0:00", "0:07", "1:00", "18:30", "59:59", "1:02:07"]
  expect clock_in_tenths(14_715) == "24:31.5"
}

test "an estimate is minutes and seconds, or just minutes" {
  expect CourseTime.read("18:30")?.seconds == 1_110
  expect CourseTime.read("18")?.seconds == 1_080
  expect CourseTime.read(each("62:07", "1:02:07"))?.seconds == 3_727
}

test "an estimate that's unclear or out of range is refused" {
  expect CourseTime.read(
    each("", "0", "0:00", "18:3", "18:60", "18.5", "-5", "10:00:01", ":30", "99999999999999999999")
  ) is none
}

test "a finish may have tenths, and its hundredths are dropped" {
  expect FinishTime.read("24:31")?.tenths == 14_710
  expect FinishTime.read(each("24:31.5", "24:31.59"))?.tenths == 14_715
  expect FinishTime.read("24:31.05")?.tenths == 14_710
}

test "a finish that's unclear is refused" {
  expect FinishTime.read(each("24", "2431", "24.31", "24:31.", "24:31.x", "24:31.123", "24:31.5.5"))
    is none
}

test "every time reads back as it's written" (course: CourseTime, finish: FinishTime) {
  expect CourseTime.read("{course}") == course
  expect FinishTime.read("{finish}") == finish
}
