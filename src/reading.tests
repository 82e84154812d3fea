import ./helpers { sample, second }

test "a time can be written in any zone, or as Unix seconds" {
  stamp = each("2027-01-06T07:00:01Z", "2027-01-06T08:00:01.000+01:00", "1799218801")
  expect parse("{stamp},level,42.5") == Reading { sensor: "level", sample: sample(1, 42.5) }
}

test "a time keeps its microseconds" {
  stamp = each("2027-01-06T07:00:00.000001999Z", "1799218800.000001999")
  expect parse("{stamp},level,1")?.sample.at == second(0) + 1us
}

test "spaces, a carriage return and a byte-order mark are ignored" {
  expect parse("\u{feff}1799218800 , drum level , -1e-9\r")
    == Reading { sensor: "drum level", sample: sample(0, -1e-9) }
}

test "blank lines, comments and headings aren't readings" {
  expect parse(each("", " \r", "# night shift", "Time,Sensor,Value")) is none
}

test "a damaged line says what's wrong with it" {
  expect parse([0xff]) fails :not_text
  expect parse("1799218800 level 1") fails :wrong_shape
  expect parse("2027-01-06T07:00:01,level,1") fails :bad_time
  expect parse("1799218800000,level,1") fails :bad_time
  expect parse("1799218800,level,{each("", "nan", "inf", "1e999", "ERR", "1,5")}") fails :bad_value
}

test "any bytes are read or refused" (line: List<u8>) {
  _ = parse(line) catch _ {}
}
