import system { FakeDisk }

const stat_line =
  "2007 (a) (b 1) R 2000 2000 1522 0 -1 4194304 101 0 0 0 250 7 90 80 25 5 2 0 36663 3133440 382\n"

test "a stat line is read, whatever the process is named" {
  expect parse_stat(stat_line)
    == Stat { niceness: 5, ticks: 257, start_time: 36663, has_exited: false }
  expect parse_stat(stat_line.replace(" R ", each(" Z ", " X ")))?.has_exited == true
  expect parse_stat(each("", "2007 (a) R 1 2 3", stat_line.replace("250", "-9"))) is none
}

test "only a missing file means that the process is gone" with Fs = FakeDisk.new() {
  Fs.files["/proc/2007/stat"] = copy stat_line.bytes
  Fs.files["/proc/8/stat"] = copy "nonsense".bytes
  expect read_stat(2007)?.ticks == 257 and read_stat(9) is none
  expect read_stat(8) fails io.Error { reason: :invalid, .. }
}

test "a read may fail because the process has just gone" with Fs, Disk = FakeDisk.new() {
  Fs.files["/proc/2007/stat"] = copy stat_line.bytes
  Fs.read.answer_next(:failed(:other))
  expect read_stat(9) is none
  Fs.read.answer_next(:failed(:other))
  expect read_stat(2007) fails io.Error { .. }
}
