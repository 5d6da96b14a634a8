fn summary(text: Str) -> List<Text> {
  records = read_records(text)
  fixes = records.logbooks.flat_map(logbook => {
    logbook.readings.map(it => "{logbook.name} {it.time} {it.place.latitude} {it.place.longitude}")
  })

  fixes + records.bad_lines.map(line => "line {line.number}: {line.flaw.name}")
}

test "the same fix is read from each kind of export" {
  text = each(
    "Vosje,00:01:40,50.5,3.25",
    "\u{feff}bird,time,lat,lon\r\n\r\n\"Vosje\", 00:01:40, 50.5, 3.25\r\n",
    "Ring;Duif;Datum;Tijd;Lengte;Breedte;Hoogte\n123;Vosje;01/01/1970;00:01:40;3,25;50,5;80",
    "Pigeon\tDate (UTC)\tLatitude\tLongitude\nVosje\t1970-01-01T00:01:40Z\t50.5\t3.25",
    "# Vosje\ntime,lat,lon\n0:01:40,50.5,3.25",
  )

  expect summary(text) == ["Vosje 100 50.5 3.25"]
}

test "files with different layouts and time zones can follow each other" {
  text = """
    # A
    time,lat,lon
    1970-01-01T02:00:00+02:00,50.5,3.5
    # B
    lon;lat;time
    4,5;51,5;1970-01-01T00:00:10Z
    """

  expect summary(text) == ["A 7200 50.5 3.5", "B 7210 51.5 4.5"]
}

test "birds that share a name are told apart by their rings, and a ring will do for a name" {
  text = "naam,ring,tijd,lat,lon\nBlauwe,17,00:01,50,4\nBlauwe,18,00:01,51,4\n,19,00:01,52,4"
  expect summary(text) == ["Blauwe (17) 60 50 4", "Blauwe (18) 60 51 4", "19 60 52 4"]
}

test "files that open with the same comment, or have the same name, are still different birds" {
  (first, second) = ("time,lat,lon\n00:01,50,4\n", "time,lat,lon\n00:01,51,4\n")
  expect summary("# Vosje\n# GPS log\n{first}# Witpen\n# GPS log\n{second}")
    == ["GPS log (Vosje) 60 50 4", "GPS log (Witpen) 60 51 4"]
  expect summary("# export\n{first}# export\n{second}")
    == ["export (1) 60 50 4", "export (2) 60 51 4"]
}

test "a row with no satellite fix is no position at all" {
  expect summary("A,08:00,,\nA,08:01,0,0.0").is_empty()
}

test "bad lines are reported, and the rest are kept" {
  text = "A,00:01,50.5,3.5\nA,soon,50,3\nA,08:00,95,3\n,08:00,50,3\nA,08:00,50,5,3,5\nA,08:00"
  expect summary(text) == [
    "A 60 50.5 3.5", "line 2: time", "line 3: place", "line 4: bird", "line 5: cells",
    "line 6: cells",
  ]
}

test "no text makes the reader panic" (text: Text) { _ = read_records(text) }
